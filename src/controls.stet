// What each key does, and the hints that say so. Each handler runs once for each key.
import cores
import extra/term_ui as ui
import extra/tui { Run }
import ./app { App, Mode }
import ./drawing { bold, faint }

pub fn show_hints(mode: Mode) {
  match mode {
    // These are grouped so that they take three rows at 80 columns, and few more when they wrap.
    :arranging => {
      key_hints([("↑↓", "choose"), ("l r a b", "dock left/right/above/below")])
      key_hints([
        ("←→", "select"),
        ("g", "group"),
        ("x", "remove"),
        ("c", "change"),
        ("t", "split/join"),
        ("Tab", "other page"),
        ("m", "move"),
      ])
      key_hints([
        ("[ ]", "turn"),
        ("n D", "new/delete"),
        ("u U", "undo/redo"),
        ("s", "swaps"),
        ("p", "setup"),
        ("e", "export"),
        ("q", "quit"),
      ])
    }
    // These take three rows too, so that a preview keeps the drawing's scale.
    :swapping(_) => {
      key_hints([("↑↓", "preview")])
      key_hints([("Enter", "swap")])
      key_hints([("Esc", "leave it as it is")])
    }
    :setting_up(_) => {}  // The dialog has its own.
  }
}

pub fn key_hints(hints: [(Str, Str)]) {
  runs = hints.flat_map(((keys, action)) => [
    Run { text: keys, style: bold },
    Run { text: " {action}  ", style: faint },
  ])
  ui.styled_text(runs)
}

// The list at the side handles ↑ and ↓ itself, both here and in a preview.
pub fn handle_arranging(edit app: App) {
  if ui.is_pressed(:char('l')) { app.dock(:left) }
  if ui.is_pressed(:char('r')) or ui.is_pressed(:enter) { app.dock(:right) }
  if ui.is_pressed(:char('a')) { app.dock(:above) }
  if ui.is_pressed(:char('b')) { app.dock(:below) }

  if ui.is_pressed(:left) { app.move_selection(-1) }
  if ui.is_pressed(:right) { app.move_selection(1) }
  if ui.is_pressed(:char('g')) { app.widen_selection() }
  if ui.is_pressed(:char('x')) { app.remove() }
  if ui.is_pressed(:char('c')) { app.change_picture() }
  if ui.is_pressed(:char('t')) { app.split_or_join() }
  if ui.is_pressed(:tab) { app.select_other_page() }
  if ui.is_pressed(:char('m')) { app.move_to_other_page() }

  if ui.is_pressed(:char('[')) { app.turn_page(-1) }
  if ui.is_pressed(:char(']')) { app.turn_page(1) }
  if ui.is_pressed(:char('n')) { app.add_spread() }
  if ui.is_pressed(:char('D')) { app.delete_spread() }
  if ui.is_pressed(:char('u')) { app.undo() }
  if ui.is_pressed(:char('U')) { app.redo() }
  if ui.is_pressed(:char('s')) { search_for_swaps(edit app) }
  if ui.is_pressed(:char('p')) { app.open_setup() }
  if ui.is_pressed(:char('e')) { app.wants_export = true }
  if ui.is_pressed(:char('q')) { ui.quit() }
}

// A search can take minutes, so it runs on another thread, where closing the program can stop it.
// The view waits for it, which keeps any keys that follow in order.
fn search_for_swaps(edit app: App) {
  searched = cores.compute(() => {
    var draft = copy app
    draft.offer_swaps()
    draft
  })

  // Quitting drops those keys, so that an Enter that was meant for a swap can't dock a picture.
  app = searched else return ui.quit()
}

pub fn handle_swapping(edit app: App) {
  if ui.is_pressed(:enter) { app.accept_swap() }
  if ui.is_pressed(:escape) or ui.is_pressed(:char('q')) { app.mode = :arranging }
}
