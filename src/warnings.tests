// Each flawed picture is pointed out on the screen, however crowded or small that is.
import io
import system
import server/scenarios { HostProcess, wait }
import ./album { Album }
import ./album_file
import ./app { App }
import ./arrangement { Arrangement }
import ./driver { Driver, screen_after, text_after }
import ./failure { Failure }
import ./fake_machine { last_screen, run_sample }
import ./keys { clear, down, left }
import ./last_export { Files, LastExport }
import ./pictures { Face }
import ./samples { face_at, landscape, over, picture, solved, terminal_text }
import ./scenes { launch, press, tamper, with_list }
import ./screen_loop { State }
import ./setup { Setup }
import ./view { Status }

// The pictures that a part of the screen names, as in #12.
fn numbers_in(text: Str) -> List<Int> {
  text.words().filter_map(word => (try word.trim_suffix(".").strip_prefix("#")).to_int())
}

// Which pictures are pointed out

test "a face in the fold and a low-resolution picture are pointed out" {
  expect screen_after("{down}r").contains("Face in the fold")
  expect not screen_after("{down}rr").contains("Face in the fold")
  expect screen_after("{down.repeat(4)}r").contains("Below 300 dpi: #5")
}

// Pictures 1, 3 and 4 are one above another with a face in the middle, and 2, 3 and 5 are small.
fn flawed_column() -> Driver {
  small_face = Face { x: 250, y: 100, width: 100, height: 100 }
  album = Album.new([
    picture(1, 6000, 4000, [face_at(2800)]),
    picture(2, 600, 400),
    picture(3, 600, 400, [small_face]),
    picture(4, 6000, 4000, [face_at(2800)]),
    picture(5, 600, 400),
  ])
  Driver(album, (120, 50))
}

test "the warnings name every picture that they're about, and no other" {
  var driver = flawed_column()
  screen = driver.press("rbbbb")
  expect text_after(screen, "Face in the fold:") == "#1 #3 #4. Press s for swaps."
  expect text_after(screen, "Below 300 dpi:") == "#2 #3 #5"
}

test "every warning covers both pages" {
  listed = [picture(1, 2600, 100), picture(2, 2600, 100)]
  var driver = Driver(Album.new(listed))
  screen = driver.press("rrt")
  expect text_after(screen, "Below 300 dpi:") == "#1 #2"
  expect text_after(screen, "Under 20 mm:") == "#1 #2"
  expect text_after(driver.press("{left}x"), "Spreads to check:") == "1"
}

test "the warnings, the marks and the swaps all follow the album's own setup" {
  setup = Setup { page_width: 2500, page_height: 2000, fold: 400, dpi: 500 }
  listed = [
    picture(1, 4500, 3000, [face_at(1300)]),
    picture(2, 6000, 4000, [face_at(3500)]),
    landscape(3),
  ]
  var driver = Driver(Album.new(listed, setup))
  screen = driver.press("r")
  expect text_after(screen, "Face in the fold:") == "#1. Press s for swaps."
  expect text_after(screen, "Below 500 dpi:") == "#1"
  expect screen.contains("!1 p1") and screen.contains("✗") and screen.contains("╚448 dpi")

  // Picture 2's face would be clear of a narrower fold.
  offered = driver.press("s")
  expect offered.contains("Swaps: 2") and offered.contains("Split into two pages")
  expect offered.contains("Use #3 for #1")
}

test "specks are pointed out and counted, and are exported as they are" with fake_machine {
  run_as_written()
  expect run_sample("rrbrbrbrbe") == 0
  screen = last_screen()
  expect screen.lines().any(line => line.ends_with(" Under 20 mm: #7 #8 #9"))
  expect screen.contains("Spreads to check: 1") and screen.contains("┌!7┐!")
  expect screen.contains("Exported 9 frames, 3 under 20 mm. 8 unused.")
  expect io.read_text("album/frames.csv").lines()[7..] == [
    "1,church.jpg,439.2,271.3,41.2,13.7,600.0,300.0,5548,false,false",
    "1,aisle.jpg,484.4,271.3,4.4,6.7,600.0,300.0,22746,false,false",
    "1,vows.jpg,484.4,282.0,4.4,3.0,600.0,300.0,33866,false,false",
  ]
}

test "a side of exactly 20 mm is fine, and one of 19.9 mm isn't" with fake_machine {
  run_as_written()
  (width, size, is_small) = each(("45", "60 × 20 mm", false), ("44.9", "59.8 × 19.9 mm", true))
  expect run_sample("{down.repeat(6)}rp{clear}{width}\r") == 0
  screen = last_screen()
  expect screen.contains("#7: {size}") and screen.contains("!7") == is_small
  expect screen.contains("Under 20 mm: #7") == is_small
  expect screen.contains("Spreads to check: 1") == is_small
}

test "after any dockings, just the pictures under 20 mm are called too small" (choices: List<u8>) {
  shapes = [(6000, 4000), (4000, 6000), (9000, 3000), (3000, 9000)]
  listed = List.filled_by(20, index => picture(index + 1, shapes[index % 4].0, shapes[index % 4].1))
  var driver = Driver(Album.new(listed, Setup { dpi: 1 }))
  for choice in choices.first_items(20) {
    screen = driver.press(["l", "r", "a", "b", "g"][choice % 5])
    small = driver.app.spread().frames
      .filter(frame => frame.rect.width < 200 or frame.rect.height < 200)
      .map(frame => Int(frame.picture.number))

    // A docking that's refused is named below the warnings.
    warnings = screen.cut_text("There's no room").0
    expect numbers_in(warnings.cut_text("Under 20 mm:").1 else "") == small
    expect screen.contains("Spreads to check: 1") == not small.is_empty()

    marked = screen.split('!').list()[1..].filter_map(rest => (try rest.words().first()).to_int())
    expect marked.all(number => small.has(number))
  }
}

test "a preview warns of a picture that the swap would shrink, and the swap keeps its place" {
  album =
    Album.new([picture(1, 6000, 4000, [face_at(2800)]), picture(2, 30_000, 1000), landscape(3)])
  var driver = Driver(album)
  expect not driver.press("r").contains("Under 20 mm")
  expect text_after(driver.press("s{down}"), "Under 20 mm:") == "#2"
  expect not driver.press(down).contains("Under 20 mm")
}

// The header's list of spreads to check

test "the header lists the spreads that have a warning" {
  expect screen_after("rnrn{down}{down}rn").contains("Spreads to check: 2 3")
}

test "the header lists a spread however many of its pictures have a warning" {
  is_low_resolution = each(true, false)
  album = Album.new(List.filled_by(15, index => if is_low_resolution {
    picture(index + 1, 60, 40)
  } else {
    picture(index + 1, 6000, 4000, [face_at(2800)])
  }))

  var driver = Driver(album)
  expect text_after(driver.press("rnrbnrbbnrbbbnrbbbbn"), "Spreads to check:") == "1 2 3 4 5"
}

// A crowded spread

test "each picture is still marked when there are too many to name on one line" {
  album = Album.new(List.filled_by(12, index => picture(index + 1001, 600, 400)))
  var driver = Driver(album)
  screen = driver.press("rrrrgggbrrrggggbrrr")
  expect numbers_in(screen.cut_text("Below 300 dpi:").1 else "")
    == List.filled_by(12, index => 1001 + index)
  for number in 1001..=1012 { expect screen.contains("!{number}") }
}

test "a face in the fold is pointed out even if its picture is too small to label" {
  album = Album.new(List.filled_by(14, index => picture(index + 101, 6000, 4000, [face_at(2800)])))
  var driver = Driver(album)
  screen = driver.press("r" + "b".repeat(13))
  for number in 101..=114 {
    expect screen.contains("#{number}") or screen.contains("!{number}")
  }
}

test "however long the warnings are, none pushes another off the screen" {
  count = each(40, 50, 60, 90)
  (is_folded, is_low_resolution) = (each(true, false), each(true, false))
  (width, height) = if is_low_resolution { (3, 2) } else { (6000, 4000) }
  faces = List.filled(Int(is_folded), Face { x: 0, y: 0, width, height })
  listed = List.filled_by(count, index => picture(index + 1001, width, height, faces))
  album = Album.new(listed, Setup { gap: 0 })
  var driver = Driver(album)

  screen = driver.press("r" + "b".repeat(count - 1))
  expect screen.contains("Face in the fold: #1001") == is_folded
  expect screen.contains("Below 300 dpi: #1001") == is_low_resolution
  (_, small) = screen.cut_text("Under 20 mm: #1001")
  expect small is some(rest) and (rest.contains("#{1000 + count}") or rest.contains("…"))
  expect screen.contains("q quit")
}

type Crowd = Int where 1 <= it <= 40

test "the warnings name just the flawed pictures, however crowded the spread" (
  count: Crowd,
  faceless: u64,
  sharp: u64,
  extra_columns: u8,
) {
  numbers = List.filled_by(count, index => 1001 + index)
  folded = numbers.filter(number => (faceless >> (number - 1001)) & 1 == 0)
  low_resolution = numbers.filter(number => (sharp >> (number - 1001)) & 1 == 0)
  listed = numbers.map(number => {
    (width, height) = if low_resolution.has(number) { (3, 2) } else { (6000, 4000) }
    faces = List.filled(Int(folded.has(number)), Face { x: 0, y: 0, width, height })
    picture(number, width, height, faces)
  })

  var column = Arrangement.single(listed[0])
  for next in listed[1..] { column = over(column, :single(next)) }
  album = Album.new(listed).spliced(0, 1, [solved(column)])
  var driver = Driver(album, (80 + Int(extra_columns), 24))
  small = album.spreads[0].frames.filter(frame => frame.rect.height < 200)

  (before, under) = driver.press("").cut_text("Under 20 mm:")
  (above, below) = before.cut_text("Below 300 dpi:")
  expect numbers_in(above.cut_text("Face in the fold:").1 else "") == folded
  expect numbers_in(below else "") == low_resolution
  expect numbers_in(under else "") == small.map(frame => Int(frame.picture.number))
}

// A small screen

test "on a small screen, all three warnings are shown, and say that they're cut short" {
  face = Face { x: 0, y: 0, width: 3, height: 2 }
  album = Album.new(List.filled_by(14, index => picture(index + 101, 3, 2, [face])))
  var driver = Driver(album, (40, 12))
  lines = driver.press("r" + "b".repeat(13)).lines()
  expect lines[2].contains("Face in the fold: #101") and lines[2].ends_with("…")
  expect lines[3].contains("Below 300 dpi: #101") and lines[3].ends_with("…")
  expect lines[4].contains("Under 20 mm: #101") and lines[4].ends_with("…")
}

test "with no room for the hints, the keys still work, and a preview keeps its own warning" {
  album =
    Album.new([picture(1, 6000, 4000, [face_at(2800)]), picture(2, 30_000, 1000), landscape(3)])
  status = Status { export: "The export failed: {"deep/".repeat(100)}", save: "Not saved" }
  var driver = Driver { ..Driver(album, (40, 12)), status }
  screen = driver.press("r")
  expect screen.contains("Face in the fold: #1") and not screen.contains("choose")

  preview = driver.press("s{down}")
  expect preview.contains("Under 20 mm: #2") and preview.contains("Not saved")
  expect driver.press("\rp").contains("Page setup") and driver.sketches() == ["2"]
}

// Types the keys on a screen of 40 × 12, and expects it to show all of these.
fn press_on_small_screen(program: HostProcess, keys: Str, expected: [Str]) {
  program.resize(40, 12)
  wait(300ms)
  program.type_text(keys)
  wait(300ms)
  for text in expected {
    expect terminal_text(program.terminal_output(), (40, 12)).contains(text)
  }
}

test "on a small screen, an export that's out of date doesn't hide Under 20 mm" with scenarios {
  list = "name,width,height,time,faces\nstrip.jpg,40000,1000,2026-06-20 14:18:22,"
  with_list(list, () => {
    program = launch()
    press(program, "", "Unused: 1")
    press_on_small_screen(program, "er", ["Under 20 mm: #1", "The export is out of date."])
  })
}

test "on a small screen, a failed save and a failed export hide no warning" with scenarios {
  list = "name,width,height,time,faces\nstrip.jpg,4000,100,2026-06-20 14:18:22,1980 10 40 40"
  with_list(list, () => {
    program = launch()
    press(program, "", "Unused: 1")
    warnings = ["Face in the fold: #1", "Below 300 dpi: #1", "Under 20 mm: #1"]
    press_on_small_screen(program, "er", warnings + ["The export is out of date."])
    _ = tamper()
    press_on_small_screen(program, "n[e", warnings + ["Not saved", "The export failed"])
  })
}

type Extra = Int where 0 <= it <= 15

type ExportNews = nothing | out_of_date | failed(words: u8)

fn message(first: Str, words: u8, last: Str) -> Text { "{first} {"word ".repeat(words)}{last}" }

// An album whose one picture has just these flaws.
fn flawed_album(is_folded: Bool, is_low_resolution: Bool, is_small: Bool) -> Album {
  width = if is_low_resolution { 4000 } else { 40_000 }
  height = if is_small { width / 40 } else { width / 4 }
  faces = List.filled(Int(is_folded), pictures.Face { x: 0, y: 0, width, height })
  only = samples.picture(100_000, width, height, faces)
  Album.new([only]).spliced(0, 1, [samples.solved(:single(only))])
}

test "from 40 × 12 up, no message hides a warning, and the key hints give way first" (
  extra_columns: Extra,
  extra_rows: Extra,
  flaws: (Bool, Bool, Bool),
  notice_words: u8?,
  export: ExportNews,
  is_unsaved: Bool,
) with fake_machine {
  run_as_written()
  album = flawed_album(flaws.0, flaws.1, flaws.2)
  stale = Frozen.of(Files { frames: none, unused: none })
  var state = State {
    app: App.new(album),
    album_file: album_file.with_saved(if is_unsaved { none } else { album }),
    save_failure: if is_unsaved {
      Failure { message: "Not saved: the disk is full" }
    } else {
      none
    },
    last_export: LastExport.new(if export is :nothing { none } else { stale }, album),
  }

  if notice_words is some(words) { state.app.tell(message("Exported", words, "unused.")) }
  if export is :failed(words) {
    reason = system.unquoted_line(message("failed:", words, "away."))
    state.export_failure = Failure { message: "The export {reason}" }
  }

  screen = screen_loop.drawn(edit state, (40 + 3 * extra_columns, 12 + extra_rows))
  expect screen.contains("Face in the fold: #100000") == flaws.0
  expect screen.contains("Below 300 dpi: #100000") == flaws.1
  expect screen.contains("Under 20 mm: #100000") == flaws.2

  // Each message at least begins, and it's whole if there's room for any hint.
  expect screen.contains("Not saved: the disk is full") == is_unsaved
  expect screen.contains("The export is out of date. Press e.") == (export is :out_of_date)
  expect screen.contains("The export failed:") == (export is :failed(_))
  expect screen.contains("Exported") == (notice_words is not none)
  if screen.contains("choose") {
    expect screen.contains("away.") == (export is :failed(_))
    expect screen.contains("unused.") == (notice_words is not none)
  }
}
