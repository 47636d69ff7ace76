// Helpers for a test that says `with scenarios`. It runs the real main on a simulated machine,
// where it can run twice or lose its power, and can look at the screen and the files between keys.
import io
import server/scenarios { HostProcess, becomes_true, read_file, start_command, wait, write_file }
import ./main
import ./pictures
import ./samples { placed_names, terminal_text, wedding }
import ./saved

// Runs a scene on a machine that has this list of pictures.
pub fn with_list(list: [u8], scene: fn()) {
  scenarios.run(main.main, autostart: false, files: [("pictures.csv", list)], scene)
}

pub fn with_wedding(scene: fn()) { with_list(wedding, scene) }

pub fn launch() -> HostProcess { start_command("pictures.csv album", has_terminal: true) }

pub fn screen(program: HostProcess) -> Text { terminal_text(program.terminal_output()) }

// Types the keys, and waits for the screen to show the text.
pub fn press(program: HostProcess, keys: Str, expected: Str) {
  program.type_text(keys)
  expect becomes_true(1s, () => screen(program).contains(expected))
}

// Types the keys, waits for the save, and returns what was saved.
pub fn save_after(program: HostProcess, keys: Str, expected: Str) -> Text {
  press(program, keys, expected)
  wait(300ms)
  read_file("album/album.json") else panic("it was saved")
}

// Types the keys, and returns whether the screen then says that the export is out of date.
pub fn warns_after(program: HostProcess, keys: Str) -> Bool {
  program.type_text(keys)
  wait(300ms)
  expect screen(program).contains("Spread")
  screen(program).contains("The export is out of date. Press e.")
}

// Types the keys and exports. Returns each frame's name, x, y, width and height.
pub fn frames_after(program: HostProcess, keys: Str) -> List<Text> {
  expect not warns_after(program, "{keys}e")
  exported_frames()
}

// Returns the exit code.
pub fn quit(program: HostProcess) -> Int? {
  program.type_text("q")
  program.wait_for_exit(1s)
}

// Quits, which has to succeed, and returns whether it then says that the export is out of date.
pub fn warns_on_quitting(program: HostProcess) -> Bool {
  expect quit(program) == 0
  (printed(program) + program.stderr()).contains("spreads: the export is out of date")
}

pub fn printed(program: HostProcess) -> Text { program.terminal_output() + program.stdout() }

pub fn printed_album(program: HostProcess) -> Text? {
  output = printed(program).replace("\r", "")
  inside = try output.cut_text("\{\n").1
  "\{\n{inside.cut_text("\n}").0}\n}\n"
}

// The names of the pictures that this file's album uses, in a scene that has the sample list.
pub fn placed_in(name: Str) -> Text? {
  placed_names(saved.decode(try read_file("album/{name}"), pictures.parse(wedding.utf8_lossy())))
}

pub fn exported_frames() -> List<Text> {
  rows = (read_file("album/frames.csv") else panic("it was exported")).lines()
  rows[1..].map(row => row.split(',').list()[1..6].join(" "))
}

pub fn names_in_folder() -> List<Text> {
  scenarios.main_host().run_function(() => {
    io.list_names("album") catch _ { panic("the folder is there") }
  })
}

// Waits for the save, and then adds a newline to album.json. Returns what it then holds.
pub fn tamper() -> Text {
  wait(300ms)
  contents = (read_file("album/album.json") else panic("it was saved")) + "\n"
  write_file("album/album.json", contents)
  contents
}

pub fn rename(from: Path, to: Path) {
  scenarios.main_host().run_function(() => {
    io.rename(from, to) catch _ { panic("it can be renamed") }
  })
}
