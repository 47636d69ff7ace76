// The form that p opens. It's drawn over the rest of the screen, and takes every key.
import extra/term_ui as ui
import ./app { App }
import ./controls { key_hints }

pub fn show(edit app: App) {
  ui.dialog("setup", "Page setup", width: :fixed(56), () => {
    :setting_up(form) = edit app.mode else return
    entered = [
      field("Width of one page (mm)", edit form.page_width),
      field("Height (mm)", edit form.page_height),
      field("Outer margin (mm)", edit form.margin),
      field("Gap between pictures (mm)", edit form.gap),
      field("Lost in the fold, per page (mm)", edit form.fold),
      field("Print resolution (dpi)", edit form.dpi),
    ]

    ui.separator()
    if not app.notice.is_empty() { ui.text(app.notice, style: ui.theme().error) }
    key_hints([("↑↓", "move"), ("Enter", "apply to every spread"), ("Esc", "cancel")])
    if entered.has(true) { app.accept_setup() }
    if ui.is_pressed(:escape) { app.mode = :arranging }
  })
}

// Returns true at Enter.
fn field(title: Str, edit value: Text) -> Bool {
  var is_entered = false
  ui.row(() => {
    ui.label(title, width: :fixed(34))
    is_entered = ui.text_input(title, edit value)
  })

  is_entered
}
