// Something that's wrong in a file that a person wrote. Lines count from 1.
pub data Mistake { line: Int, message: Text }
