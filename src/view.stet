// What the screen shows, and what each key does.
import extra/term_ui as ui
import ./app { App }

// This runs again after every key or timer, so change the state only inside a handler.
pub fn show(edit app: App) {
  ui.panel("Unused: {app.pictures.size}", height: :fill, () => {
    app.cursor = ui.list("unused", app.pictures.size, app.cursor, row => {
      picture = app.pictures[row]
      ui.label("{picture.number} {picture.clock_time()} {picture.name}")
    })
  })

  if ui.is_pressed(:char('q'), help: "quit") { ui.quit() }
  ui.key_help()
}
