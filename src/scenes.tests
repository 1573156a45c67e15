import csv
import ./samples { LineEnd, first_date, header }
import ./survey

fn sites() -> List<Site> {
  text = """
    site: Mill Yard
    position: 51.5, -0.12
    time zone: Europe/London
    camera: Gate, 250
    camera: Door, 10
    site: Pier
    position: 50.8, -0.14
    time zone: Europe/London
    """
  survey.read(text, first_date).map(((_, site)) => site) catch _ { panic("that's a survey") }
}

fn shot(scene: Str, camera: Str, light: Light, facing: Int, minutes: Int) -> Shot {
  Shot { scene, site: "Mill Yard", camera, request: Request { light, facing, minutes } }
}

fn read_shots(text: Str) -> List<Shot> { shots_of(read(text, sites())) }

test "a scene uses the camera that it names, or else each one" {
  expect read_shots(header + "1,Mill Yard,Door,behind,45\n2,Mill Yard,,side,5\n") == [
    shot("1", "Door", :behind, 10_00, 45),
    shot("2", "Gate", :side, 250_00, 5),
    shot("2", "Door", :side, 10_00, 5),
  ]
  expect read_shots(header).is_empty()
}

test "each name for a light means that light" {
  (word, light) = each<(Str, Light)>(
    ("behind", :behind),
    ("back", :behind),
    ("Backlight", :behind),
    ("side", :side),
    ("sidelight", :side),
    ("SHADE", :shade),
    ("open shade", :shade),
  )
  expect read_shots("{header}1,Mill Yard,Door,{word},5") == [shot("1", "Door", light, 10_00, 5)]
}

test "a spreadsheet's export is read as it is" {
  text = "\u{feff}Minutes;Scene;Cast;Light; Site ;Camera\r\n;;;;;\r\n"
    + "30;\"4; the row\";Ann;Open Shade; mill yard ;GATE\r\n"
  expect read_shots(text) == [shot("4; the row", "Gate", :shade, 250_00, 30)]
}

test "other columns are ignored, whatever they're called, and so is an empty first row" {
  text = each(
    "scene,site,camera,light,minutes,Notes,notes\n1,Mill Yard,Door,side,5,a,b",
    "scene,site,camera,light,minutes, , \n1,Mill Yard,Door,side,5,,",
    "scene;site;camera;light;minutes;a, b, c, d, e, f, g\n1;Mill Yard;Door;side;5;a, b",
    ",,,,\nscene,site,camera,light,minutes\n1,Mill Yard,Door,side,5",
  )
  expect read_shots(text) == [shot("1", "Door", :side, 10_00, 5)]
}

// Few values, so that headings are often the same.
table Remark | cell: Str {
  empty      | ""
  space      | " "
  notes      | "Notes"
  lower      | "notes"
  commas     | "a, b, c, d, e, f, g, h, i, j, k, l"
  semicolons | "a; b; c; d; e; f; g; h; i; j; k; l"
  quoted     | "6\" heels\nand a hat"
}

type Remarks = List<(u8, Remark, Remark)> where it.size <= 5
type EmptyRows = List<u8> where it.size <= 3

test "no other column or empty row changes what's read" (remarks: Remarks, empty_rows: EmptyRows) {
  var rows: List<List<Text>> = [
    ["scene", "site", "camera", "light", "minutes"],
    ["1", "Mill Yard", "Door", "side", "5"],
    ["2", "Mill Yard", "Gate", "shade", "10"],
  ]
  for (position, heading, value) in remarks {
    at = Int(position) % (rows[0].size + 1)
    for index in 0..rows.size {
      rows[index].insert(at, if index == 0 { heading.cell } else { value.cell })
    }
  }

  for position in empty_rows {
    rows.insert(Int(position) % (rows.size + 1), List.filled(rows[0].size, Text("")))
  }

  var writer = csv.Writer.for_programs(each<csv.Separator>(',', ';', '\t', '|'))
  for row in rows { writer.write_row(row) }
  expect read_shots(writer.take_text())
    == [shot("1", "Door", :side, 10_00, 5), shot("2", "Gate", :shade, 250_00, 10)]
}

fn complaint(text: Str, wants_prep: Bool = false) -> Text {
  _ = read(text, sites(), wants_prep) catch e { return "{e.line}: {e.message}" }
  "accepted"
}

test "a mistake is reported with its line" {
  (text, expected) = each<(Text, Str)>(
    ("", "1: no `scene` column"),
    ("scene,site,camrea,light,minutes", "1: no `camera` column"),
    ("\n\r\nscene,site,camrea,light,minutes", "3: no `camera` column"),
    ("\nscene,site,camera,light,minutes,Light", "2: two columns have the same name"),
    (header + "\"1\nagain\",Mill Yard,,side,5\n\n2,Mill,,side,5", "5: no survey has a site"),
    (header + "\n,Mill Yard,,side,5", "3: the scene needs a name"),
    (header + "1,Mill,,side,5", "2: no survey has a site called `Mill`"),
    (header + "1,Pier,,shade,5", "2: Pier has no cameras"),
    (header + "1,Mill Yard,Roof,side,5", "2: Mill Yard has no camera called `Roof` (it has Gate, "),
    (header + "1,Mill Yard,,front,5", "2: the light has to be behind, side or shade"),
    (header + "1,Mill Yard,,side,0", "2: minutes has to be"),
    (header + "1,Mill Yard,,side,1.5", "2: minutes has to be"),
    (header + "1,Mill Yard,,side", "2: a row has a different number of cells"),
    (header + "1,Mill Yard,,side,1,5", "2: a row has a different number of cells"),
    (";;;;\nscene;site;camrea;light;minutes", "2: no `camera` column"),
    (header + "1,Mill Yard,,side,5\n\"2,Mill Yard,,side,5", "3: "),
  )
  expect complaint(text).first_bytes(expected.size) == expected
}

test "a damaged list is read or refused, and never crashes" (position: u8, damage: Text) {
  whole = header + "1,Mill Yard,Door,behind,45\n\"2\",Mill Yard,,side,5\n"
  at = Int(position) % whole.size
  _ = complaint("{whole[..at]}{damage}{whole[at + 1..]}")
}

const capital_header = "scene,site,camera,light,minutes,Prep\n"

test "each row has its own prep, which is 0 if it's blank, missing or not wanted" {
  text = capital_header + "1,Mill Yard,,side,5, 30\n1,Mill Yard,,side,5,\n2,Mill Yard,,side,5,0"
  expect read(text, sites(), wants_prep: true).map(scene => scene.prep) == [30, 0, 0]
  expect read(text, sites()).map(scene => scene.prep) == [0, 0, 0]
  expect read(header + "1,Mill Yard,,side,5", sites(), wants_prep: true)[0].prep == 0
}

test "bad prep is a mistake only when prep is wanted" {
  (text, expected) = each<(Text, Str)>(
    (
      capital_header + "1,Mill Yard,,side,5,-1",
      "2: prep has to be a whole number of minutes, 0 or",
    ),
    (capital_header + "\n1,Mill Yard,,side,5,1.5", "3: prep has to be"),
    (capital_header + "1,Mill Yard,,side,5,dolly", "2: prep has to be"),
    ("\nprep;scene;site;camera;light;minutes;PREP", "2: two columns have the same name, `prep`"),
  )
  expect complaint(text, wants_prep: true).first_bytes(expected.size) == expected
  expect complaint(text) == "accepted"
}

type LineEnds = List<LineEnd> where 1 <= it.size <= 4

test "however its lines end, a list keeps every scene or is refused" (ends: LineEnds) {
  (heading, row) = each(
    ("scene,site,camera,light,minutes,notes", "1,Mill Yard,Door,side,5,wet"),
    ("notes,scene,site,camera,light,minutes,cast", ",1,Mill Yard,Door,side,5,"),
  )
  text = heading + ends.map(end => Text(end.chars)).join(row)
  found = read(text, sites()) catch _ {
    expect not ends.all(end => end.is_usual)
    return
  }

  expect found.size == ends.size - 1
}

test "an unusual line break that joins no rows is ignored with its column" {
  text = each(
    "scene,site,camera,light,minutes,a\u{b}b,c\n1,Mill Yard,Door,side,5,wet\u{2028}street,",
    "a\u{b}b,scene,site,camera,light,minutes\n,1,Mill Yard,Door,side,5",
  )
  expect read_shots(text) == [shot("1", "Door", :side, 10_00, 5)]
}

// A cell as it's typed, where , stands for the list's separator.
table Note      | typed: Str           | is_ditto: Bool {
  empty         | ""                   | false
  plain         | "wet"                | false
  quoted_empty  | "\"\""               | false
  quoted_spaces | "\" , \""            | false
  inches        | "\"12\"\",\ntrack\"" | false
  quote_first   | "\"\"\"\nsaid\""     | false
  two_lines     | "\"wet,\n\""         | false
  ditto         | "\""                 | true
  spaced_ditto  | "\"  "               | true
}

type Words = Note where not it.is_ditto
type Notes = List<(Words, Note)> where 1 <= it.size <= 5
type Column = Int where 1 <= it <= 6

test "whatever its notes, a list keeps every scene, or its first ditto mark is refused" (
  notes: Notes,
  column: Column,
  has_last_line_end: Bool,
) {
  (separator, line_end) = (each(",", ";", "\t", "|"), each("\n", "\r\n"))
  var text = "", first_ditto: Int? = none
  for row, (words, note) in notes {
    if row > 0 { text.add("\n") }
    if note.is_ditto and first_ditto is none {
      first_ditto = 1 + text.count("\n") + words.typed.count("\n")
    }

    var cells: List<Text> = if row == 0 {
      [words.typed, "scene", "site", "camera", "light", "minutes"]
    } else {
      [words.typed, "{row}", "Mill Yard", "Door", "side", "{row}"]
    }

    cells.insert(column, note.typed)
    text.add(cells.join(","))
  }

  if has_last_line_end { text.add("\n") }
  text = text.replace(",", separator).replace("\n", line_end)
  if first_ditto is some(line) {
    expect complaint(text) == "{line}: a cell has a ditto mark (write the words out)"
  } else {
    expect read_shots(text)
      == List.filled_by(notes.size - 1, at => shot("{at + 1}", "Door", :side, 10_00, at + 1))
  }
}

test "a ditto mark is refused in any column, unless there's a mistake above it" {
  (text, expected) = each<(Text, Str)>(
    (header + "1,Mill Yard,,side,5\n2,\",,side,5\n3,\",,side,5\n", "3: a cell has a ditto mark"),
    (header + "\",Mill Yard,,side,5\n\"2\",Mill Yard,,side,5\n", "2: a cell has a ditto mark"),
    (
      header + "1,Mill Yard,,side,\"\u{a0}\u{2028}2,Mill Yard,,side,\"",
      "2: a cell has a ditto mark",
    ),
    (header + "1,\" ,,side,\"\"\n2,\",,side,5", "2: a cell has a ditto mark"),
    (
      "\u{feff}\";scene;site;camera;light;minutes\na;1;Mill Yard;;side;5",
      "1: a cell has a ditto mark",
    ),
    (header + "1,Mill,,side,5\n2,\",,side,5\n3,\",,side,5\n", "2: no survey has a site"),
    (header + "\"1\nagain\",Mill,\",side,5\n2,\",,side,5", "3: a cell has a ditto mark"),
    (header + "\"1\nagain\",Mill,,side,5\n\",Mill Yard,,side,5", "2: no survey has a site"),
    (header + "1,Mill Yard,,side,5\n\n,,\",,\n", "4: a cell has a ditto mark"),
    (header + "6\",Mill Yard,,side,5\n\",Mill Yard,,side,5", "2: an unquoted cell"),
    (header + "\";\n1\",Mill Yard,,side,5", "accepted"),
  )
  expect complaint(text).first_bytes(expected.size) == expected
}

table Heading | name: Str     | is_prep: Bool | looks_like_prep: Bool {
  exact       | " PREP"       | true          | true
  unit        | "Prep (min)"  | false         | true
  longer      | "preparation" | false         | true
  spaced      | " PREP TIME " | false         | true
  later       | "Set prep"    | false         | false
  shorter     | "Pre"         | false         | false
}

type Headings = List<(Column, Heading)> where it.size <= 3

test "prep that's wanted is read or refused, under any name that begins with prep" (
  headings: Headings,
) {
  var names: List<Text> = ["notes", "scene", "site", "camera", "light", "minutes"]
  var cells: List<Text> = ["", "1", "Mill Yard", "Door", "side", "5"]
  for (at, heading) in headings {
    names.insert(at, heading.name)
    cells.insert(at, if heading.is_prep { "45" } else { "30" })
  }

  text = "\n{names.join(",")}\n{cells.join(",")}"
  expect read(text, sites())[0].prep == 0

  near = headings.map(((_, heading)) => heading).filter(heading => heading.looks_like_prep)
  said = complaint(text, wants_prep: true)
  match near.count(heading => heading.is_prep) {
    0 if near.is_empty() => expect read(text, sites(), wants_prep: true)[0].prep == 0
    0 => expect near.any(heading => said.starts_with("2: the column `{heading.name.trim()}` "))
    1 => expect read(text, sites(), wants_prep: true)[0].prep == 45
    else => expect said.starts_with("2: two columns have the same name")
  }
}
