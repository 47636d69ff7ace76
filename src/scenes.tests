// These tests run the real main on a simulated machine, where it can run twice or lose its power.
import io
import server/scenarios {
  HostProcess, becomes_true, read_file, run_command, start_command, wait, write_file,
}
import ./keys { down, escape, left, page_down, page_up }
import ./main
import ./pictures
import ./samples { placed_names, terminal_text, three_pictures, wedding }
import ./saved

// Runs a scene on a machine that has this list of pictures.
pub fn with_list(list: [u8], scene: fn()) {
  scenarios.run(main.main, autostart: false, files: [("pictures.csv", list)], scene)
}

pub fn with_wedding(scene: fn()) { with_list(wedding, scene) }

pub fn launch() -> HostProcess { start_command("pictures.csv album", has_terminal: true) }

pub fn screen(program: HostProcess) -> Text { terminal_text(program.terminal_output()) }

// Types the keys, and waits for the screen to show the text.
pub fn press(program: HostProcess, keys: Str, expected: Str) {
  program.type_text(keys)
  expect becomes_true(1s, () => screen(program).contains(expected))
}

// Types the keys, waits for the save, and returns what was saved.
pub fn save_after(program: HostProcess, keys: Str, expected: Str) -> Text {
  press(program, keys, expected)
  wait(300ms)
  read_file("album/album.json") else panic("it was saved")
}

// Types the keys, and returns whether the screen then says that the export is out of date.
pub fn warns_after(program: HostProcess, keys: Str) -> Bool {
  program.type_text(keys)
  wait(300ms)
  expect screen(program).contains("Spread")
  screen(program).contains("The export is out of date. Press e.")
}

// Types the keys and exports. Returns each frame's name, x, y, width and height.
pub fn frames_after(program: HostProcess, keys: Str) -> List<Text> {
  expect not warns_after(program, "{keys}e")
  exported_frames()
}

// Returns the exit code.
pub fn quit(program: HostProcess) -> Int? {
  program.type_text("q")
  program.wait_for_exit(1s)
}

// The same for what's said on quitting, which has to succeed either way.
pub fn warns_on_quitting(program: HostProcess) -> Bool {
  expect quit(program) == 0
  (printed(program) + program.stderr()).contains("spreads: the export is out of date")
}

pub fn printed(program: HostProcess) -> Text { program.terminal_output() + program.stdout() }

pub fn printed_album(program: HostProcess) -> Text? {
  output = printed(program).replace("\r", "")
  inside = try output.cut_text("\{\n").1
  "\{\n{inside.cut_text("\n}").0}\n}\n"
}

// The names of the pictures that this file's album uses, in a scene that has the sample list.
pub fn placed_in(name: Str) -> Text? {
  placed_names(saved.decode(try read_file("album/{name}"), pictures.parse(wedding.utf8_lossy())))
}

pub fn exported_frames() -> List<Text> {
  rows = (read_file("album/frames.csv") else panic("it was exported")).lines()
  rows[1..].map(row => row.split(',').list()[1..6].join(" "))
}

pub fn names_in_folder() -> List<Text> {
  scenarios.main_host().run_function(() => {
    io.list_names("album") catch _ { panic("the folder is there") }
  })
}

// Waits for the save, and then adds a newline to album.json. Returns what it then holds.
pub fn tamper() -> Text {
  wait(300ms)
  contents = (read_file("album/album.json") else panic("it was saved")) + "\n"
  write_file("album/album.json", contents)
  contents
}

pub fn rename(from: Path, to: Path) {
  scenarios.main_host().run_function(() => {
    io.rename(from, to) catch _ { panic("it can be renamed") }
  })
}

test "a second copy can't open the album until the first has quit" with scenarios {
  with_list(three_pictures, () => {
    first = launch()
    press(first, "r", "Unused: 2")
    second = launch()
    expect second.wait_for_exit(1s) == 1
    expect (second.terminal_output() + second.stderr()).contains("already open")

    first.type_text("bq")
    expect first.wait_for_exit(1s) == 0
    press(launch(), "", "Unused: 1")
  })
}

test "a split is offered after the swaps that keep the same pictures" with scenarios {
  with_wedding(() => {
    program = launch()
    press(program, "{down.repeat(8)}rrrs", "Swaps:")
    expected = [
      "Swap #10 and #9",
      "Swap #10 and #11",
      "Flip #9 #10 #11",
      "Split into two pages",
      "Use #13 for #10",
    ]
    for row, title in expected {
      expect screen(program).lines()[row + 2].starts_with("│{title}")
    }
  })
}

test "a lone portrait's first suggestion puts it on the right page" with scenarios {
  with_wedding(() => {
    program = launch()
    expect frames_after(program, "{down}{down}rs\r") == ["bride-mirror.jpg 365.0 15.0 180.0 270.0"]
    press(program, "\t", "The left page is blank.")
  })
}

// The numbers of the pictures that the unused list shows, in order.
fn listed_unused(program: HostProcess) -> List<Int> {
  screen(program).lines().filter_map(line => (try line.trim_prefix("│").words().first()).to_int())
}

test "c compares two pictures in one frame, whether or not a face is in the fold" with scenarios {
  with_wedding(() => {
    program = launch()
    with_kiss = frames_after(program, "{down.repeat(8)}rrr")
    press(program, "", "Face in the fold: #10")

    expect frames_after(program, "{left}{down}c")
      == [with_kiss[0], "family.jpg 206.4 87.5 187.3 124.9", with_kiss[2]]
    expect with_kiss[0].starts_with("vows.jpg 15.0 ")
    expect with_kiss[2].starts_with("confetti.jpg 397.7 ")
    press(program, "", "#13: 187.3 × 124.9 mm")
    expect not screen(program).contains("in the fold")
    expect listed_unused(program)[7..10] == [8, 10, 12]  // aisle, kiss and grandma-phone
    press(program, "", "2026-06-20 14:31")  // This is when the chosen picture was taken.

    expect frames_after(program, "c") == with_kiss
    press(program, "", "Face in the fold: #10")
    press(program, "", "2026-06-20 15:25")
  })
}

test "a change on one page leaves the other as it was" with scenarios {
  with_wedding(() => {
    program = launch()
    expect frames_after(program, "tr\tr\tc")
      == ["bride-mirror.jpg 55.0 15.0 180.0 270.0", "rings.jpg 325.0 63.3 260.0 173.4"]
    press(program, "", "Spread 1 of 1, split")
    press(program, "", "Exported 2 frames. 15 unused.")
    expect (read_file("album/unused.txt") else "").starts_with("dress.jpg\nbridesmaids.jpg\n")
  })
}

test "a change is one step to undo, puts the export out of date, and is saved" with scenarios {
  with_wedding(() => {
    program = launch()
    before = frames_after(program, "rr{down}b")
    expect warns_after(program, "{left}{down.repeat(4)}c")
    press(program, "", "#9: 199.5 × 133 mm")
    expect not warns_after(program, "u") and screen(program).contains("#2 rings")
    expect warns_after(program, "U") and warns_on_quitting(program)

    reopened = launch()
    press(reopened, "", "#9 vows")
    expect frames_after(reopened, "") == [before[0], "vows.jpg 292.2 15.0 199.5 133.0", before[2]]
    expect before[0].starts_with("dress.jpg 108.2 ")
    expect before[2].starts_with("bridesmaids.jpg 292.2 152.0 ")
  })
}

test "a change to a coarse picture is made, and flagged until it's changed back" with scenarios {
  list = """
    name,width,height,time,faces
    full.jpg,6000,4000,2026-06-20 14:03:00,
    proof.jpg,1500,1000,2026-06-20 14:03:01,
    """
  with_list(list, () => {
    program = launch()
    expect frames_after(program, "trc") == ["proof.jpg 15.0 63.3 260.0 173.4"]
    expect (read_file("album/frames.csv") else "").ends_with(",146,true,false\r\n")
    press(program, "", "146 dpi, proof.jpg")
    press(program, "", "Below 300 dpi: #2")
    press(program, "", "Exported 1 frame, 1 below 300 dpi. 1 unused.")
    expect warns_after(program, "c") and not screen(program).contains("Below 300 dpi")
  })
}

test "Page Down and Page Up choose a screenful further on or back" with scenarios {
  (keys, caption, name) = each(
    (copy page_down, "#14: 405 × 270 mm", "orchard.jpg"),
    (page_down.repeat(2), "#17: ", "sparklers.jpg"),
    (page_down.repeat(2) + page_up, "#4: ", "bridesmaids.jpg"),
  )

  with_wedding(() => {
    _ = save_after(launch(), "{keys}r", caption)
    expect placed_in("album.json") == name
  })
}

test "the choice stops at the end of the list" with scenarios {
  with_wedding(() => {
    caption = "#16: 259 × 172.7 mm, 588 dpi, first-dance.jpg"
    _ = save_after(launch(), "{down.repeat(20)}rr", caption)
    expect placed_in("album.json") == "sparklers.jpg first-dance.jpg"
  })
}

test "both arguments are needed, and --help names them" with scenarios {
  with_wedding(() => {
    for arguments in ["", "pictures.csv"] {
      refused = run_command(arguments)
      expect refused.exit_code == 2 and refused.stderr.contains("too few arguments")
    }

    help = run_command("--help")
    expect help.exit_code == 0 and help.stdout.contains("usage: spreads PICTURES FOLDER")
  })
}

test "a list that doesn't exist is reported, and the folder isn't made" with scenarios {
  with_wedding(() => {
    refused = run_command("missing.csv album")
    expect refused.exit_code == 1 and refused.stderr.contains("can't read the list of pictures")
    expect not scenarios.main_host().run_function(() => io.exists("album"))
  })
}

test "a plain file can't be the album's folder" with scenarios {
  with_wedding(() => {
    write_file("album", "")
    refused = run_command("pictures.csv album")
    expect refused.exit_code == 1 and refused.stderr.contains("can't use the album's folder")
  })
}

test "the album's folder is made, along with those above it" with scenarios {
  with_wedding(() => {
    program = start_command("pictures.csv deep/er/a", has_terminal: true)
    program.type_text("r")
    expect quit(program) == 0
    expect (read_file("deep/er/a/album.json") else "").contains("dress.jpg")
  })
}

test "in the setup, q is typed into the field and doesn't quit" with scenarios {
  with_wedding(() => {
    program = launch()
    press(program, "rpq", "300q")
    expect program.wait_for_exit(1s) is none
    expect screen(program).cut_text("Width of one page (mm)").1?.words().first() == "300q"

    press(program, "\r", "The page width must be from 0.1 to 2000 mm")
    expect screen(program).contains("Page setup")
    program.type_text(escape)
    expect quit(program) == 0
  })
}

test "redo stops at the last edit" with scenarios {
  with_wedding(() => press(launch(), "ruUU", "There's nothing to redo."))
}

test "undo doesn't reach back past opening the album" with scenarios {
  with_wedding(() => {
    program = launch()
    program.type_text("rr")
    expect quit(program) == 0

    reopened = launch()
    _ = save_after(reopened, "u", "There's nothing to undo.")
    for label in ["#1 dress", "#2 rings"] { press(reopened, "", label) }
    expect placed_in("album.json") == "dress.jpg rings.jpg"
  })
}
