import system
import ./album { Album }
import ./exporting { export_unchecked, read_export }
import ./fake_machine { last_screen, run_sample, saved_album }
import ./keys { clear, ctrl_c, down }
import ./last_export { Files, LastExport }
import ./samples

with fake_machine

test "it says so if there's no terminal" {
  Terminal.attached = false
  expect main() == 1 and Log.lines.any(line => line.contains("can't use the terminal"))
}

test "a mistake in the list is reported with its line" {
  run_as_written()
  Fs.files["pictures.csv"] = copy "name,width,height,time,faces\nvows,3,2,noon,".bytes
  expect main() == 1 and Log.lines.any(line => line.contains("line 2: the time should look like"))
}

test "e exports the album as it is at that key" {
  run_as_written()
  Stdin.after(1s, "rexq")
  expect main() == 0
  expect io.read_text("album/frames.csv").contains("1,vows,97.5,15.0,405.0,270.0,")
  expect io.read_text("album/unused.txt") == ""
}

test "specks are pointed out and counted, and are exported as they are" {
  run_as_written()
  expect run_sample("rrbrbrbrbe") == 0
  screen = last_screen()
  expect screen.lines().any(line => line.ends_with(" Under 20 mm: #7 #8 #9"))
  expect screen.contains("Spreads to check: 1") and screen.contains("┌!7┐!")
  expect screen.contains("Exported 9 frames, 3 under 20 mm. 8 unused.")
  expect io.read_text("album/frames.csv").lines()[7..] == [
    "1,church.jpg,439.2,271.3,41.2,13.7,600.0,300.0,5548,false,false",
    "1,aisle.jpg,484.4,271.3,4.4,6.7,600.0,300.0,22746,false,false",
    "1,vows.jpg,484.4,282.0,4.4,3.0,600.0,300.0,33866,false,false",
  ]
}

test "a side of exactly 20 mm is fine, and one of 19.9 mm isn't" {
  run_as_written()
  (width, size, is_small) = each(("45", "60 × 20 mm", false), ("44.9", "59.8 × 19.9 mm", true))
  expect run_sample("{down.repeat(6)}rp{clear}{width}\r") == 0
  screen = last_screen()
  expect screen.contains("#7: {size}") and screen.contains("!7") == is_small
  expect screen.contains("Under 20 mm: #7") == is_small
  expect screen.contains("Spreads to check: 1") == is_small
}

test "e lists the unused pictures, and says what it exported" {
  run_as_written()
  Stdin.after(1s, "e")
  Stdin.after(2s, "q")
  expect main() == 0 and last_screen().contains("Exported 0 frames, 1 blank spread. 1 unused.")
  expect io.read_text("album/unused.txt") == "vows\n"
}

test "an export outlasts a power failure" {
  run_as_written()
  Stdin.after(1s, "r")
  Stdin.after(2s, "eq")
  expect main() == 0
  Disk.restart(each(0..10))
  expect io.read_text("album/frames.csv").contains("vows")
    and io.read_text("album/unused.txt") == ""
}

test "an export that's cut short doesn't leave files from two different exports" {
  run_as_written()
  blank = saved_album()
  placed = blank.spliced(0, 1, [samples.solved(:single(blank.unused()[0]))])
  io.make_folders("album")
  export_unchecked(blank)

  Disk.power_loss_after = each(0..14)
  export_unchecked(placed) catch _ {}
  Disk.restart(each(0..4))

  is_printed = io.read_text("album/frames.csv").contains("vows")
  if io.exists("album/unused.txt") {
    expect io.read_text("album/unused.txt").contains("vows") != is_printed
  }
}

const out_of_date = "spreads: the export is out of date"

test "a failed export is reported in place of being out of date" {
  run_as_written()
  io.make_folders("album")
  export_unchecked(saved_album())
  Fs.denied = ["album/unused.txt"]
  Stdin.after(1s, "re")
  Stdin.after(2s, "q")
  expect main() == 1 and last_screen().contains("The export failed")
  expect Log.lines.size == 1 and Log.lines[0].contains("The export failed")
  expect not last_screen().contains("out of date")
}

test "an export that's incomplete or can't be read is out of date, and the album still opens" {
  run_as_written()
  io.make_folders("album")
  export_unchecked(saved_album())
  name = each("frames.csv", "unused.txt")
  match each(0..4) {
    0 => Fs.denied = ["album/{name}"]
    1 => Fs.files["album/{name}"] = [0xff]
    2 => io.remove("album/unused.txt")
    else => {
      io.remove("album/{name}")
      io.make_folders("album/{name}")
    }
  }

  Stdin.after(1s, "q")
  expect main() == 0 and last_screen().contains("The export is out of date. Press e.")
  expect Log.lines == [out_of_date]
}

test "a missing unused.txt counts even if it would be empty" {
  run_as_written()
  Stdin.after(1s, "req")
  expect main() == 0 and Log.lines.is_empty()
  io.remove("album/unused.txt")
  expect read_export("album", saved_album()).is_out_of_date
}

test "an edit just before the end makes the export out of date, however the program is ended" {
  run_as_written()
  Stdin.after(1s, "e")
  Stdin.after(2s, "r" + each("q", ctrl_c, ""))
  Signals.after(2010ms, each(:term, :hup))
  _ = main()
  expect Log.lines == [out_of_date] and io.read_text("album/unused.txt") == "vows\n"
}

test "a failed save doesn't hide an export that's out of date" {
  run_as_written()
  io.make_folders("album")
  export_unchecked(saved_album())
  Fs.free_bytes = 0
  Stdin.after(1s, "rq")
  expect main() == 1 and Log.lines.has(out_of_date)
}

test "an export that fails says so, whatever keys follow" {
  run_as_written()
  Fs.free_bytes = 0
  Stdin.after(1s, each("e", "eg"))
  Stdin.after(2s, "q")
  expect main() == 1 and last_screen().contains("The export failed")
}

test "a failed export is forgotten once another succeeds" {
  run_as_written()
  io.make_folders("album")
  Fs.failing_changes = [2]
  Stdin.after(1s, "e")
  Stdin.after(2s, "e")
  Stdin.after(3s, "q")
  expect main() == 0 and io.read_text("album/unused.txt") == "vows\n"
  expect Stdout.out.contains("The export failed") and not last_screen().contains("failed")
}

test "a failed save doesn't hide a failed export" {
  run_as_written()
  Fs.free_bytes = 0
  Stdin.after(1s, "req")
  expect main() == 1 and Log.lines.any(line => line.contains("can't save the album"))
  expect Log.lines.any(line => line.contains("The export failed"))
}

test "an export that fails just before quitting isn't taken for a success" {
  run_as_written()
  Fs.free_bytes = 0
  Stdin.after(1s, "eq")
  expect main() == 1 and Log.lines.any(line => line.contains("The export failed"))
}

test "the printer's files are those last asked for, or else the program ends by saying so" {
  run_as_written()
  io.make_folders("album")
  export_unchecked(saved_album())

  Fs.failing_changes = [each(1..=20)]  // This reaches every step of the save and the export.
  Stdin.after(1s, "r")
  Stdin.after(2s, "e")
  Stdin.after(each(2s, 3s), each("q", "gq", ctrl_c))
  exit_code = main()

  if Log.lines.any(line => line.contains("The export failed")) {
    expect exit_code == 1
  } else {
    expect exit_code is 0 | 130 and io.read_text("album/frames.csv").contains("vows")
    expect io.exists("album/unused.txt") and io.read_text("album/unused.txt") == ""
  }
}

test "an export doesn't overwrite the list of pictures" {
  run_as_written()
  list = io.read_text("pictures.csv")
  io.make_folders("album")
  name = each("frames.csv", "unused.txt")
  io.save("album/{name}", list)
  Env.arguments = ["album/{name}", "album"]
  Stdin.after(1s, "e")
  Stdin.after(2s, "q")
  expect main() == 1 and last_screen().contains("Not exported")
  expect io.read_text("album/{name}") == list
}

type Extra = Int where 0 <= it <= 15

type ExportNews = nothing | out_of_date | failed(words: u8)

fn message(first: Str, words: u8, last: Str) -> Text { "{first} {"word ".repeat(words)}{last}" }

// An album whose one picture has just these flaws.
fn flawed_album(is_folded: Bool, is_coarse: Bool, is_small: Bool) -> Album {
  width = if is_coarse { 4000 } else { 40_000 }
  height = if is_small { width / 40 } else { width / 4 }
  faces = List.filled(Int(is_folded), pictures.Face { x: 0, y: 0, width, height })
  only = samples.picture(100_000, width, height, faces)
  Album.new([only]).spliced(0, 1, [samples.solved(:single(only))])
}

test "from 40 × 12 up, no message hides a warning, and the key hints give way first" (
  extra_columns: Extra,
  extra_rows: Extra,
  flaws: (Bool, Bool, Bool),
  notice_words: u8?,
  export: ExportNews,
  is_unsaved: Bool,
) {
  run_as_written()
  album = flawed_album(flaws.0, flaws.1, flaws.2)
  stale = Frozen.of(Files { frames: none, unused: none })
  var state = State {
    app: App.new(album),
    album_file: album_file.with_saved(if is_unsaved { none } else { album }),
    save_failure: if is_unsaved {
      Failure { message: "Not saved: the disk is full" }
    } else {
      none
    },
    last_export: LastExport.new(if export is :nothing { none } else { stale }, album),
  }

  if notice_words is some(words) { state.app.tell(message("Exported", words, "unused.")) }
  if export is :failed(words) {
    reason = system.unquoted_line(message("failed:", words, "away."))
    state.export_failure = Failure { message: "The export {reason}" }
  }

  screen = screen_loop.drawn(edit state, (40 + 3 * extra_columns, 12 + extra_rows))
  expect screen.contains("Face in the fold: #100000") == flaws.0
  expect screen.contains("Below 300 dpi: #100000") == flaws.1
  expect screen.contains("Under 20 mm: #100000") == flaws.2

  // Each message at least begins, and it's whole if there's room for any hint.
  expect screen.contains("Not saved: the disk is full") == is_unsaved
  expect screen.contains("The export is out of date. Press e.") == (export is :out_of_date)
  expect screen.contains("The export failed:") == (export is :failed(_))
  expect screen.contains("Exported") == (notice_words is not none)
  if screen.contains("choose") {
    expect screen.contains("away.") == (export is :failed(_))
    expect screen.contains("unused.") == (notice_words is not none)
  }
}
