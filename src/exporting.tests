// What e writes, and what's said if it can't. printer.tests has the files' text.
import server/scenarios { read_file, remove_file, write_file }
import ./fake_machine { last_screen, saved_album }
import ./keys { ctrl_c, down }
import ./main
import ./samples
import ./scenes {
  exported_frames, launch, press, printed, quit, rename, save_after, screen, tamper,
  warns_on_quitting, with_wedding,
}

// Writes the export's two files, with no look at album.json.
pub fn export_unchecked(album: Album) { write_files(album, "pictures.csv", "album") }

// An export that succeeds

test "e exports the album as it is at that key" with fake_machine {
  run_as_written()
  Stdin.after(1s, "rexq")
  expect main.main() == 0
  expect io.read_text("album/frames.csv").contains("1,vows,97.5,15.0,405.0,270.0,")
  expect io.read_text("album/unused.txt") == ""
}

test "e lists the unused pictures, and says what it exported" with fake_machine {
  run_as_written()
  Stdin.after(1s, "e")
  Stdin.after(2s, "q")
  expect main.main() == 0 and last_screen().contains("Exported 0 frames, 1 blank spread. 1 unused.")
  expect io.read_text("album/unused.txt") == "vows\n"
}

test "an export outlasts a power failure" with fake_machine {
  run_as_written()
  Stdin.after(1s, "r")
  Stdin.after(2s, "eq")
  expect main.main() == 0
  Disk.restart(each(0..10))
  expect io.read_text("album/frames.csv").contains("vows")
    and io.read_text("album/unused.txt") == ""
}

// An export that fails

test "an export that fails says so, whatever keys follow" with fake_machine {
  run_as_written()
  Fs.free_bytes = 0
  Stdin.after(1s, each("e", "eg"))
  Stdin.after(2s, "q")
  expect main.main() == 1 and last_screen().contains("The export failed")
}

test "an export that fails just before quitting isn't taken for a success" with fake_machine {
  run_as_written()
  Fs.free_bytes = 0
  Stdin.after(1s, "eq")
  expect main.main() == 1 and Log.lines.any(line => line.contains("The export failed"))
}

test "a failed export is forgotten once another succeeds" with fake_machine {
  run_as_written()
  io.make_folders("album")
  Fs.failing_changes = [2]
  Stdin.after(1s, "e")
  Stdin.after(2s, "e")
  Stdin.after(3s, "q")
  expect main.main() == 0 and io.read_text("album/unused.txt") == "vows\n"
  expect Stdout.out.contains("The export failed") and not last_screen().contains("failed")
}

test "a failed export is reported in place of being out of date" with fake_machine {
  run_as_written()
  io.make_folders("album")
  export_unchecked(saved_album())
  Fs.denied = ["album/unused.txt"]
  Stdin.after(1s, "re")
  Stdin.after(2s, "q")
  expect main.main() == 1 and last_screen().contains("The export failed")
  expect Log.lines.size == 1 and Log.lines[0].contains("The export failed")
  expect not last_screen().contains("out of date")
}

test "a failed save doesn't hide a failed export" with fake_machine {
  run_as_written()
  Fs.free_bytes = 0
  Stdin.after(1s, "req")
  expect main.main() == 1 and Log.lines.any(line => line.contains("can't save the album"))
  expect Log.lines.any(line => line.contains("The export failed"))
}

test "an export that's cut short doesn't leave files from two different exports" with fake_machine {
  run_as_written()
  blank = saved_album()
  placed = blank.spliced(0, 1, [samples.solved(:single(blank.unused()[0]))])
  io.make_folders("album")
  export_unchecked(blank)

  Disk.power_loss_after = each(0..14)
  export_unchecked(placed) catch _ {}
  Disk.restart(each(0..4))

  is_printed = io.read_text("album/frames.csv").contains("vows")
  if io.exists("album/unused.txt") {
    expect io.read_text("album/unused.txt").contains("vows") != is_printed
  }
}

test "the printer's files are those last asked for, or else the program ends by saying so"
    with fake_machine {
  run_as_written()
  io.make_folders("album")
  export_unchecked(saved_album())

  Fs.failing_changes = [each(1..=20)]  // This reaches every step of the save and the export.
  Stdin.after(1s, "r")
  Stdin.after(2s, "e")
  Stdin.after(each(2s, 3s), each("q", "gq", ctrl_c))
  exit_code = main.main()

  if Log.lines.any(line => line.contains("The export failed")) {
    expect exit_code == 1
  } else {
    expect exit_code is 0 | 130 and io.read_text("album/frames.csv").contains("vows")
    expect io.exists("album/unused.txt") and io.read_text("album/unused.txt") == ""
  }
}

// Files that an export leaves alone

test "an export doesn't overwrite the list of pictures" with fake_machine {
  run_as_written()
  list = io.read_text("pictures.csv")
  io.make_folders("album")
  name = each("frames.csv", "unused.txt")
  io.save("album/{name}", list)
  Env.arguments = ["album/{name}", "album"]
  Stdin.after(1s, "e")
  Stdin.after(2s, "q")
  expect main.main() == 1 and last_screen().contains("Not exported")
  expect io.read_text("album/{name}") == list
}

fn export_files() -> List<Text?> {
  [read_file("album/frames.csv"), read_file("album/unused.txt")]
}

const refused_export = "The export failed: something else changed album.json"

test "e leaves alone the export of another album that has taken the folder's name" with scenarios {
  with_wedding(() => {
    first = launch()
    _ = save_after(first, "r", "Unused: 16")
    rename("album", "smith")

    second = launch()
    _ = save_after(second, "{down.repeat(8)}rrrte", "Exported 3 frames")
    theirs = export_files()
    press(first, "e", refused_export)
    expect export_files() == theirs
    expect exported_frames().map(frame => copy frame.cut(' ').0)
      == ["vows.jpg", "kiss.jpg", "confetti.jpg"]
    expect not warns_on_quitting(second)
  })
}

test "an export fails while album.json is someone else's, until that's moved away" with scenarios {
  with_wedding(() => {
    program = launch()
    press(program, "re", "Exported 1 frame.")
    _ = tamper()
    press(program, "re", refused_export)
    expect exported_frames().size == 1

    rename("album/album.json", "album/other.json")
    press(program, "e", "Exported 2 frames. 15 unused.")
    expect quit(program) == 0
  })
}

test "an export fails for the save's reason, even with no edit to save" with scenarios {
  (is_folder, reason) = each((false, "something else changed album.json"), (true, "it's a folder"))
  with_wedding(() => {
    program = launch()
    _ = save_after(program, "rer", "out of date")
    before = export_files()
    remove_file("album/album.json")
    write_file(if is_folder { "album/album.json/inside" } else { "album/album.json" }, "")

    press(program, "e", "The export failed: ")
    expect screen(program).contains(reason) and export_files() == before
    expect quit(program) == 1
    expect (printed(program) + program.stderr()).contains("spreads: The export failed: ")
  })
}
