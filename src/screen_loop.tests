// Returns the text on a screen of this size.
pub fn drawn(edit state: State, size: (Int, Int)) -> Text {
  var session = ui.Session.new(size)
  session
    .render((edit provider) => with ui.View = edit provider {
      state.run_pass("pictures.csv", "album")
    })
    .text()
}
