import system
import ./album { Album }
import ./fake_machine { last_screen, run_sample }
import ./keys { clear, down }
import ./last_export { Files, LastExport }
import ./samples

with fake_machine

test "it says so if there's no terminal" {
  Terminal.attached = false
  expect main() == 1 and Log.lines.any(line => line.contains("can't use the terminal"))
}

test "a mistake in the list is reported with its line" {
  run_as_written()
  Fs.files["pictures.csv"] = copy "name,width,height,time,faces\nvows,3,2,noon,".bytes
  expect main() == 1 and Log.lines.any(line => line.contains("line 2: the time should look like"))
}

test "specks are pointed out and counted, and are exported as they are" {
  run_as_written()
  expect run_sample("rrbrbrbrbe") == 0
  screen = last_screen()
  expect screen.lines().any(line => line.ends_with(" Under 20 mm: #7 #8 #9"))
  expect screen.contains("Spreads to check: 1") and screen.contains("┌!7┐!")
  expect screen.contains("Exported 9 frames, 3 under 20 mm. 8 unused.")
  expect io.read_text("album/frames.csv").lines()[7..] == [
    "1,church.jpg,439.2,271.3,41.2,13.7,600.0,300.0,5548,false,false",
    "1,aisle.jpg,484.4,271.3,4.4,6.7,600.0,300.0,22746,false,false",
    "1,vows.jpg,484.4,282.0,4.4,3.0,600.0,300.0,33866,false,false",
  ]
}

test "a side of exactly 20 mm is fine, and one of 19.9 mm isn't" {
  run_as_written()
  (width, size, is_small) = each(("45", "60 × 20 mm", false), ("44.9", "59.8 × 19.9 mm", true))
  expect run_sample("{down.repeat(6)}rp{clear}{width}\r") == 0
  screen = last_screen()
  expect screen.contains("#7: {size}") and screen.contains("!7") == is_small
  expect screen.contains("Under 20 mm: #7") == is_small
  expect screen.contains("Spreads to check: 1") == is_small
}

type Extra = Int where 0 <= it <= 15

type ExportNews = nothing | out_of_date | failed(words: u8)

fn message(first: Str, words: u8, last: Str) -> Text { "{first} {"word ".repeat(words)}{last}" }

// An album whose one picture has just these flaws.
fn flawed_album(is_folded: Bool, is_coarse: Bool, is_small: Bool) -> Album {
  width = if is_coarse { 4000 } else { 40_000 }
  height = if is_small { width / 40 } else { width / 4 }
  faces = List.filled(Int(is_folded), pictures.Face { x: 0, y: 0, width, height })
  only = samples.picture(100_000, width, height, faces)
  Album.new([only]).spliced(0, 1, [samples.solved(:single(only))])
}

test "from 40 × 12 up, no message hides a warning, and the key hints give way first" (
  extra_columns: Extra,
  extra_rows: Extra,
  flaws: (Bool, Bool, Bool),
  notice_words: u8?,
  export: ExportNews,
  is_unsaved: Bool,
) {
  run_as_written()
  album = flawed_album(flaws.0, flaws.1, flaws.2)
  stale = Frozen.of(Files { frames: none, unused: none })
  var state = State {
    app: App.new(album),
    album_file: album_file.with_saved(if is_unsaved { none } else { album }),
    save_failure: if is_unsaved {
      Failure { message: "Not saved: the disk is full" }
    } else {
      none
    },
    last_export: LastExport.new(if export is :nothing { none } else { stale }, album),
  }

  if notice_words is some(words) { state.app.tell(message("Exported", words, "unused.")) }
  if export is :failed(words) {
    reason = system.unquoted_line(message("failed:", words, "away."))
    state.export_failure = Failure { message: "The export {reason}" }
  }

  screen = screen_loop.drawn(edit state, (40 + 3 * extra_columns, 12 + extra_rows))
  expect screen.contains("Face in the fold: #100000") == flaws.0
  expect screen.contains("Below 300 dpi: #100000") == flaws.1
  expect screen.contains("Under 20 mm: #100000") == flaws.2

  // Each message at least begins, and it's whole if there's room for any hint.
  expect screen.contains("Not saved: the disk is full") == is_unsaved
  expect screen.contains("The export is out of date. Press e.") == (export is :out_of_date)
  expect screen.contains("The export failed:") == (export is :failed(_))
  expect screen.contains("Exported") == (notice_words is not none)
  if screen.contains("choose") {
    expect screen.contains("away.") == (export is :failed(_))
    expect screen.contains("unused.") == (notice_words is not none)
  }
}
