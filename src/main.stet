// spreads PICTURES FOLDER
//
// Lays out a wedding album on the terminal. The album is saved in FOLDER as it changes, and if one
// is already there, the work carries on from it.
import cli
import io
import screen_io { ScreenIo }
import terminal
import extra/term_ui as ui
import ./album_file { AlbumFile }
import ./app { App }
import ./closing
import ./exporting { read_export }
import ./failure { Failure }
import ./last_export { LastExport }
import ./pictures
import ./printer
import ./unsaved
import ./view

// Lays out the pictures in the CSV file PICTURES on facing pages, and keeps the album in FOLDER.
// The file's columns are name, width, height, time and faces, as in
// vows.jpg,6000,4000,2026-06-20 14:03:22,2100 900 500 600; 3300 950 480 580
// where each face is its x, y, width and height in pixels.
// An export writes frames.csv and unused.txt in FOLDER.
data Options { list: cli.File, folder: cli.File }

Options is cli.Cli { list as "PICTURES", folder as "FOLDER" }

// How long the program has to finish after a signal such as SIGTERM. The album is saved last, so
// with any limit, a slow edit or a stalled terminal could lose it.
const time_to_stop = forever
const save_interval = 200ms

// The folder's name may have passed to another album. So nothing there is replaced or removed
// without a fresh look at whose album.json it has, and there's no other way to change a file.
claim before io.save(_, _) inside AlbumFile.save, exporting.export { AlbumFile.read_own returned _ }
claim before io.remove(_, _) inside exporting.export { AlbumFile.read_own returned _ }

claim never uses files except [
  files.read,
  io.save,
  io.remove,
  io.save_new,
  io.make_folders,
  io.lock,
]

type State {
  app: App,
  album_file: AlbumFile,
  last_export: LastExport,
  // Each of these lasts until another try succeeds.
  save_failure: Failure? = none,
  export_failure: Failure? = none,
}

fn State.open(folder: Path, listed: [pictures.Shared]) -> State {
  (album, file) = album_file.open(folder, listed)
  var app = App.new(album)
  if unsaved.find_highest(folder) is some(name) { app.tell("Unsaved work was kept in {name}.") }
  State { app, album_file: file, last_export: read_export(folder, album) }
}

fn State.is_saved(self) -> Bool { @album_file.has_saved(@app.album) }

// The work goes on after a failure, and the save is tried again.
fn autosave(edit state: State, folder: Path) {
  if not state.is_saved() and ui.every("save", save_interval) {
    state.album_file.save(state.app.album, folder) catch e {
      state.save_failure = Failure { message: "Not saved: {e}" }
    }
  }

  if state.is_saved() { state.save_failure = none }
}

fn State.export(edit self, list: Path, folder: Path) {
  exporting.export(@app.album, edit @album_file, list, folder) catch refusal {
    @export_failure = refusal
    return
  }

  @export_failure = none
  @app.tell(printer.summary(@app.album))
  @last_export = read_export(folder, @app.album)
}

fn export_if_asked(edit state: State, list: Path, folder: Path) {
  if replace(edit state.app.wants_export, false) { state.export(list, folder) }
  state.last_export.compare_with(state.app.album)
}

fn State.status(self) -> view.Status {
  var status = view.Status {}
  if @last_export.is_out_of_date { status.export = "The export is out of date. Press e." }
  if @export_failure is some(failed) { status.export = "{failed.message}" }
  if @save_failure is some(failed) { status.save = "{failed.message}" }
  status
}

// Draws the whole screen, and handles any key or timer.
fn run_pass(edit state: State, list: Path, folder: Path) {
  view.show(edit state.app, state.status())
  export_if_asked(edit state, list, folder)
  autosave(edit state, folder)
}

fn run_on_screen(edit state: State, list: Path, folder: Path) -> ui.Ending {
  // Without the mouse, the terminal can select a picture's name as usual.
  options = ui.Options { uses_mouse: false, uses_alt: false }
  (ending, received) = terminal.full_screen(time_to_stop, screen => with ScreenIo = screen.io() {
    ui.run(edit state, options, (edit draft, edit provider) => with ui.View = edit provider {
      run_pass(edit draft, list, folder)
    })
  })

  // If a signal stopped the program, it exits by that signal once main has returned.
  if received is some(signal) { Signals.exit_with_signal(signal) }
  ending
}

// Two copies of the program would save over each other's work.
fn lock_folder(folder: Path) -> io.Lock {
  {
    io.make_folders(folder)
    io.lock("{folder}/", 0s)
  } catch e {
    if e.reason is :busy {
      fail Failure { message: "that album is already open somewhere else" }
    }

    fail Failure { message: "can't use the album's folder: {e}" }
  }
}

// Returns the exit code.
fn run(list: Path, folder: Path) -> u8 {
  // However the screen's loop ends, the album is saved or else kept, and its export is checked.
  claim after run_on_screen(left, _, _) returned _ { is_closed(left) }
  claim after run_on_screen(left, _, _) failed _ { is_closed(left) }

  listed = pictures.parse(io.read_text(list)) catch e {
    fail Failure { message: "can't read the list of pictures: {e}" }
  }

  _lock = lock_folder(folder)
  var state = State.open(folder, listed) catch e {
    fail Failure { message: "can't open the saved album: {e}" }
  }

  var failures = List<Failure>()
  ending = run_on_screen(edit state, list, folder) catch e {
    failures.push(Failure { message: "can't use the terminal: {e}" })
    :interrupted
  }

  closing.keep_album(state.app, edit state.album_file, folder) catch failure {
    failures.push(failure)
  }

  closing.check_export(state.app.album, state.export_failure, folder) catch failure {
    failures.push(failure)
  }

  for failure in failures { _ = report(failure) }
  if not failures.is_empty() { return 1 }

  match ending {
    :quit => 0
    :interrupted => 130  // as a shell reports Ctrl-C
  }
}

spec fn is_closed(state: State) -> Bool {
  closing.keep_album(state.app, _, _) called
    and closing.check_export(state.app.album, state.export_failure, _) called
}

fn report(failure: Failure) -> u8 { io.report(1, "spreads: {failure.message}") }

fn main() -> u8 {
  options = cli.read<Options>("spreads") catch e { return cli.report(e) }
  run(options.list.path(), options.folder.path()) catch failure { report(failure) }
}
