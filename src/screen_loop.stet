// Runs the screen until it's closed, saving the album as it changes and exporting it when asked.
import screen_io { ScreenIo }
import terminal
import extra/term_ui as ui
import ./album_file { AlbumFile }
import ./app { App }
import ./exporting
import ./failure { Failure }
import ./last_export { LastExport }
import ./printer
import ./view

// How long the program has to finish after a signal such as SIGTERM. The album is saved last, so
// with any limit, a slow edit or a stalled terminal could lose it.
const time_to_stop = forever
const save_interval = 200ms

pub data State {
  app: App,
  album_file: AlbumFile,
  last_export: LastExport,
  // Each of these lasts until another try succeeds.
  save_failure: Failure? = none,
  export_failure: Failure? = none,
}

pub fn run(edit state: State, list: Path, folder: Path) -> ui.Ending {
  // Without the mouse, the terminal can select a picture's name as usual.
  options = ui.Options { uses_mouse: false, uses_alt: false }
  (ending, received) = terminal.full_screen(time_to_stop, screen => with ScreenIo = screen.io() {
    ui.run(edit state, options, (edit draft, edit provider) => with ui.View = edit provider {
      draft.run_pass(list, folder)
    })
  })

  // If a signal stopped the program, it exits by that signal once main has returned.
  if received is some(signal) { Signals.exit_with_signal(signal) }
  ending
}

// Draws the whole screen, and handles any key or timer.
fn State.run_pass(edit self, list: Path, folder: Path) {
  view.show(edit @app, @status())
  if replace(edit @app.wants_export, false) { @export(list, folder) }
  @last_export.compare_with(@app.album)
  @autosave(folder)
}

fn State.status(self) -> view.Status {
  var status = view.Status {}
  if @last_export.is_out_of_date { status.export = "The export is out of date. Press e." }
  if @export_failure is some(failed) { status.export = "{failed.message}" }
  if @save_failure is some(failed) { status.save = "{failed.message}" }
  status
}

fn State.export(edit self, list: Path, folder: Path) {
  exporting.export(@app.album, edit @album_file, list, folder) catch failed {
    @export_failure = failed
    return
  }

  @export_failure = none
  @app.tell(printer.summary(@app.album))
  @last_export = exporting.read_export(folder, @app.album)
}

// The work goes on after a failure, and the save is tried again.
fn State.autosave(edit self, folder: Path) {
  if @album_file.has_saved(@app.album) or not ui.every("save", save_interval) { return }

  @album_file.save(@app.album, folder) catch e {
    @save_failure = Failure { message: "Not saved: {e}" }
    return
  }

  @save_failure = none
}
