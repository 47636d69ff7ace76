// The photographs, and the CSV list that describes them.
import csv
import time

// The largest side that a TIFF can have.
pub type Pixels = Int where 1 <= it <= 4_294_967_295
pub type PixelOffset = Int where 0 <= it <= 4_294_967_295

// The box around a face, in pixels from the picture's top left corner.
pub data Face { x: PixelOffset, y: PixelOffset, width: Pixels, height: Pixels }

pub data Picture {
  // Its place in the order of the day, from 1. It's a label for the screen, and is never saved.
  number: Size,
  name: Text,
  width: Pixels,
  height: Pixels,
  // The camera's clock, read as if it were UTC.
  taken: Moment,
  faces: List<Face>,
}

// A picture as layouts and the undo history hold it, without copying it.
pub type Shared = Frozen<Picture>

pub data BadRow { line: Size, problem: Problem }

pub table Problem | message: LogLine {
  bad_name        | "a name can't be blank or contain a control character"
  repeated_name   | "an earlier picture has the same name"
  bad_time        | "the time should look like 2026-06-20 14:03:22"
  bad_face        | "a face should be four whole numbers: x y width height"
  face_outside    | "a face reaches outside the picture"
}

BadRow is Shown {
  fn text(self) -> LogLine { "line {@line}: {@problem.message}" }
}

// The column is missing or repeated.
pub data BadHeadings { column: Text }

BadHeadings is Shown {
  fn text(self) -> LogLine { "its first row should have just one column headed {@column}" }
}

data Row { name: Text, width: Pixels, height: Pixels, time: Text, faces: Text? }
Row is csv.Csv

// Returns the pictures in the order they were taken. Those with the same time keep the list's
// order.
pub fn parse(list: Str) -> List<Shared> {
  // An album tells pictures apart by their numbers, and a saved one by their names.
  claim if succeeds {
    every index, picture in result { picture.number == index + 1 }
  }

  claim if succeeds { result.all_distinct(picture => picture.name) }

  checked = with_checked_headings(list)
  var reader = csv.named_reader(checked, ','), pictures = List<Picture>(), names = Set<Text>()
  reader.rename_columns(heading => column_name(heading))
  while reader.next() {
    invariant pictures.all_distinct(picture => picture.name)
    invariant every picture in pictures { names.has(picture.name) }

    row = reader.decode<Row>(csv.RecordOptions { trim_cells: true })
    if names.has(row.name) { fail BadRow { line: reader.line, problem: :repeated_name } }
    names.add(row.name)
    pictures.push(parse_row(row) catch problem { fail BadRow { line: reader.line, problem } })
  }

  pictures.sort_by(picture => picture.taken)
  spec by_time = pictures
  var numbered = List<Shared>()
  for index, picture in take pictures {
    invariant numbered.size == index
      and every at, each in numbered { each.name == by_time[at].name and each.number == at + 1 }

    numbered.push(Frozen.of(Picture { ..picture, number: index + 1 }))
  }

  numbered
}

fn column_name(heading: Str) -> Text { heading.trim().lower_ascii() }

// A named reader refuses any heading that's repeated, so this blanks those of extra columns.
fn with_checked_headings(list: Str) -> Text {
  var reader = csv.reader(list, ',')
  names = if reader.next() { reader.row.map(heading => column_name(heading)) } else { [] }
  for column in csv.column_names<Row>() {
    if names.count(name => name == column) != 1 { fail BadHeadings { column } }
  }

  var changes = List<csv.Change>()
  for index, name in names {
    if names[..index].has(name) { changes.push(:set(reader.row_number, index, "")) }
  }

  csv.with_changes(list, csv.Writer.for_programs(','), changes) catch csv.MissingRow(_) {
    panic("the row of headings was just read")
  }
}

fn parse_row(row: Row) -> Picture {
  if row.name.is_blank() or row.name.chars.any(char => char.is_unsafe_to_print()) {
    fail Problem.bad_name
  }

  taken = parse_time(row.time) else fail Problem.bad_time
  var faces = List<Face>()
  for box in (row.faces else "").split(';') {
    if box.is_blank() { continue }
    face = parse_face(box) else fail Problem.bad_face
    if face.x + face.width > row.width or face.y + face.height > row.height {
      fail Problem.face_outside
    }

    faces.push(face)
  }

  Picture { number: 0, name: row.name, width: row.width, height: row.height, taken, faces }
}

// Cameras write the date with colons, and most other tools with dashes.
fn parse_time(text: Str) -> Moment? {
  (day, clock) = text.cut(if text.has('T') { 'T' } else { ' ' })
  date = try time.Date.parse(day.replace(":", "-"))
  date.at(try time.TimeOfDay.parse(try clock))
}

fn parse_face(box: Str) -> Face? {
  [x, y, width, height] = box.words().list() else return none
  Face {
    x: try PixelOffset.of(try x.to_int()),
    y: try PixelOffset.of(try y.to_int()),
    width: try Pixels.of(try width.to_int()),
    height: try Pixels.of(try height.to_int()),
  }
}

// The hour and minute at which it was taken, such as 14:03.
pub fn Picture.clock_time(self) -> Text {
  clock = time.time_of_day(@taken)
  "{clock.hour.zero_pad(2)}:{clock.minute.zero_pad(2)}"
}
