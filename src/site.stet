// What a scout found out about one site.
import unicode
import zone { Zone }
import ./angles { Bearing }
import ./skyline { Skyline }
import ./sun { Place }

pub data Camera { name: Text, facing: Bearing }

// The bearings of its cameras and its skyline are true ones.
pub data Site {
  name: Text,
  place: Place,
  zone: Zone,
  declination: Int,  // What was added to the scout's compass bearings to make them true.
  cameras: List<Camera>,
  skyline: Skyline,
}

pub fn is_same_name(a: Str, b: Str) -> Bool { unicode.name_key(a) == unicode.name_key(b) }
