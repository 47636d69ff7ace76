const header = "name,width,height,time,faces\n"

fn problem_in(row: Str) -> Problem? {
  _ = parse(header + row) catch BadRow(bad) { return bad.problem }
  none
}

test "a row gives a picture's size, time and faces" {
  pictures = parse(header + "vows.jpg,6000,4000,2026-06-20 14:03:22,10 20 30 40; 5900 3900 100 100")
  [vows] = pictures else panic("there's one row")
  expect vows.name == "vows.jpg" and vows.width == 6000 and vows.height == 4000
  expect vows.taken == time.parse("2026-06-20T14:03:22Z") and vows.clock_time() == "14:03"
  expect vows.faces == [
    Face { x: 10, y: 20, width: 30, height: 40 },
    Face { x: 5900, y: 3900, width: 100, height: 100 },
  ]
}

test "pictures are numbered by time, and a tie keeps the list's order" {
  rows = """
    late,3,2,2026-06-21 00:10,
    z,3,2,2026:06:20 09:00:00,
    a,3,2,2026-06-20T09:00:00.000,
    """
  expect parse(header + rows).map(picture => "{picture.number} {picture.name}")
    == ["1 z", "2 a", "3 late"]
}

test "columns may come in any order and case, with others among them" {
  list = "Faces, Time ,Rating,Height,Width,Name\r\n,2026-06-20 09:00,5, 2 ,3,\"Ann, Bo\"\r\n"
  expect parse(list).map(picture => (picture.name, picture.width)) == [("Ann, Bo", 3)]
}

test "other columns are ignored even if they share a heading" {
  list = "name,Tag,width,height,time,faces,{each("Tag", "tag")}\na,x,3,2,2026-06-20 09:00,,y"
  expect parse(list).map(picture => (picture.name, picture.width)) == [("a", 3)]
}

test "a mistake keeps its line number when headings are repeated" {
  list = "\u{feff}\r\ntag,tag,name,width,height,time,faces\r\n\r\nx,y,a,3,2,noon,\r\n"
  expect parse(list) fails BadRow { line: 4, problem: :bad_time }
}

test "a file with no headings isn't taken for an empty list" {
  expect parse(each("", "vows.jpg,6000,4000,2026-06-20 14:03,")) fails BadHeadings {
    column: "name",
  }
}

type Heading = Int where 0 <= it < 8

test "a list loads just if it has each of the five columns once" (
  before: List<Heading>,
  dropped: Heading?,
  after: List<Heading>,
  has_row: Bool,
) {
  headings = ["name", "Width", "height", "time", "faces", "tag", " Tag", ""]
  cells = ["a", "3", "2", "2026-06-20 09:00", "0 0 1 1", "x", "y", "z"]
  needed: List<Heading> = [0, 1, 2, 3, 4]
  columns = before.first_items(2) + needed.filter(each => each != dropped) + after.first_items(2)
  var list = columns.map(column => headings[column]).join(",") + "\n"
  if has_row { list.add(columns.map(column => cells[column]).join(",")) }

  if needed.all(column => columns.count(each => each == column) == 1) {
    read_back = parse(list).map(each => (each.name, each.width, each.height, each.faces.size))
    expect read_back == if has_row { [("a", 3, 2, 1)] } else { [] }
  } else {
    expect parse(list) fails BadHeadings { .. }
  }
}

test "a list without a column of faces is refused, since none would be found in the fold" {
  expect parse("name,width,height,time,face\na,3,2,2026-06-20 09:00,0 0 1 1") fails BadHeadings {
    column: "faces",
  }
}

test "a picture can't have a side of no pixels" {
  expect parse(header + "a,0,2,2026-06-20 09:00,") fails csv.RecordError { column: "width", .. }
}

test "a repeated name is reported with its line" {
  expect parse(header + "a,3,2,2026-06-20 09:00,\n".repeat(2)) fails BadRow {
    line: 3,
    problem: :repeated_name,
  }
}

test "bad names, times and faces are refused" {
  expect problem_in(each(" ", "\"a\nb\"") + ",3,2,2026-06-20 09:00,") == :bad_name
  expect problem_in("a,3,2,{each("noon", "2026-06-20", "2026-02-30 09:00")},") == :bad_time
}

test "a face has to be a box inside its picture" {
  row = "a,30,20,2026-06-20 09:00,"
  expect problem_in(row + each("1 2 3", "1 2 3 4 5", "-1 0 1 1", "0 0 0 1", "0.5 0 1 1"))
    == :bad_face
  expect problem_in(row + each("21 0 10 1", "0 11 1 10")) == :face_outside
  expect problem_in(row + "0 0 30 20;") is none
}
