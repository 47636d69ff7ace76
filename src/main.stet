// spreads PICTURES
//
// Lays out a wedding album on the terminal.
import cli
import io
import screen_io { ScreenIo }
import terminal
import extra/term_ui as ui
import ./album { Album }
import ./app { App }
import ./pictures
import ./view

// Lays out the pictures that are listed in the CSV file PICTURES on facing pages.
data Options { list: cli.File }

Options is cli.Cli { list as "PICTURES" }

// How long the program has to finish after a signal such as SIGTERM.
const time_to_stop = 5s

// Takes over the terminal, runs the view until it ends, and then puts the terminal back.
fn run_on_screen(edit app: App) -> ui.Ending {
  (ending, received) = terminal.full_screen(time_to_stop, screen => with ScreenIo = screen.io() {
    ui.run(edit app, (edit draft, edit provider) => with ui.View = edit provider {
      view.show(edit draft)
    })
  })

  // If a signal stopped the program, it exits by that signal once main has returned.
  if received is some(signal) { Signals.exit_with_signal(signal) }
  ending
}

fn main() -> u8 {
  options = cli.read<Options>("spreads") catch e { return cli.report(e) }
  listed = pictures.parse(io.read_text(options.list.path())) catch e {
    return io.report(1, "spreads: can't read the list of pictures: {e}")
  }

  var app = App.new(Album.new(listed))
  ending = run_on_screen(edit app) catch e {
    return io.report(1, "spreads: can't use the terminal: {e}")
  }

  match ending {
    :quit => 0
    :interrupted => 130  // as a shell reports Ctrl-C
  }
}
