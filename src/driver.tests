// Presses keys and reads the screen, with no terminal and no files.
import extra/term_ui as ui
import ./album { Album }
import ./app { App }
import ./samples { face_at, landscape, outline, picture, portrait }
import ./view { Status }

pub data Driver { app: App, session: ui.Session, status: Status = Status {} }

pub fn Driver.new(album: Album, size: (Int, Int) = (80, 24)) -> Driver {
  Driver { app: App.new(album), session: ui.Session.new(size) }
}

// Returns the text on the screen after these keys.
pub fn Driver.press(edit self, keys: Str) -> Text {
  @session.send_keys(keys, uses_alt: false)
  @session
    .render((edit provider) => with ui.View = edit provider { view.show(edit @app, @status) })
    .text()
}

pub fn Driver.sketches(self) -> List<Text> {
  @app.album.spreads.map(spread => outline(spread.grouping))
}

pub fn Driver.selected_numbers(self) -> List<Size> {
  part = @app.selected_on_spread() else return []
  @app.spread().frames[part.start..part.end].map(frame => frame.picture.number)
}

// Picture 2 has a face in its middle, 5 is small, and 6 is too thin to print.
pub fn six_pictures() -> Album {
  Album.new([
    portrait(1),
    picture(2, 6000, 4000, [face_at(2800)]),
    landscape(3),
    landscape(4),
    picture(5, 1200, 800),
    picture(6, 1, 100_000),
  ])
}

pub fn screen_after(keys: Str) -> Text {
  var driver = Driver(six_pictures())
  driver.press(keys)
}

pub fn spreads_after(keys: Str) -> List<Text> {
  var driver = Driver(six_pictures())
  _ = driver.press(keys)
  driver.sketches()
}

// What follows this title on its line of the screen.
pub fn text_after(screen: Str, title: Str) -> Text {
  rest = screen.cut_text(title).1 else panic("the screen doesn't have that title")
  rest.cut('\n').0.trim()
}
