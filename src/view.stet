// What the screen shows, and how its rows are shared out.
//
// The view runs again after every key or timer, so change the state only inside a handler.
import time
import unicode
import extra/term_ui as ui
import extra/tui { Run, Style }
import ./album { Album }
import ./app { App, Offer }
import ./arrangement { Part }
import ./controls
import ./drawing { bold, faint, fold_style }
import ./flaws { Flaw, print_dpi }
import ./layout { millimeters }
import ./pictures { Picture }
import ./setup_dialog
import ./spread { Spread }

const side_width = ui.Length.percent(30)
const header_rows = 1
const caption_rows = 1  // It's a label, which never wraps.

// A line of text that may end with a picture's name.
type Caption { words: Text, name: Text = "" }

// A long name loses its beginning, since it's the end that tells one shot from the next.
fn Caption.fitted(self, columns: Size) -> Text {
  room = max(columns - tui.display_width(@words), 1)  // There's always at least the ellipsis.
  @words + unicode.truncate_start(@name, room)
}

// A warning, a notice or a problem. One that doesn't wrap has a single row.
type Message { text: Text, style: Style, wraps: Bool = true }

// Even an empty message takes a row, so that the drawing keeps its scale as they come and go.
fn Message.height(self, columns: Size) -> Size {
  if not @wraps { return 1 }
  max(tui.wrap([Run { text: @text }], columns).size, 1)
}

fn Message.draw(self, max_rows: Size) {
  if not @wraps { return ui.label(@text, style: @style) }
  ui.column(height: :at_most(max_rows), () => {
    ui.text(if @text.is_empty() { " " } else { @text }, style: @style)
  })
}

// What's wrong with the export and with saving, if anything is.
pub data Status { export: Text? = none, save: Text? = none }

fn Status.messages(self) -> List<Message> {
  style = ui.theme().error
  var messages = List<Message>()
  if @export is some(text) { messages.push(Message { text, style }) }
  if @save is some(text) { messages.push(Message { text, style, wraps: false }) }
  messages
}

// From the top, the screen has the header, the drawing, its caption, the warnings and the footer.
// The list is beside the middle three. The footer takes its rows first, but leaves those that the
// warnings can't do without. The warnings take theirs next, and the drawing gets what's left.
pub fn show(edit app: App, status: Status = Status {}) {
  // A notice lasts until the next key.
  ui.intercept_keys(_ => {
    app.notice.clear()
    false
  })

  ui.with_size((columns, rows) => {
    warnings = warnings_for(app.displayed())
    header(app)
    ui.row(height: :fill, gap: 1, () => {
      if edit app.mode is :swapping(offer) { swap_list(edit offer) } else { unused_list(edit app) }
      pages(app, warnings)
    })

    footer(app, status, columns, rows - header_rows - least_rows_of_pages(warnings))
  })

  match app.mode {
    :arranging => controls.handle_arranging(edit app)
    :swapping(_) => controls.handle_swapping(edit app)
    :setting_up(_) => setup_dialog.show(edit app)
  }
}

fn header(app: App) {
  setup = app.album.setup
  ui.row(height: :fixed(header_rows), gap: 2, () => {
    kind = if app.spread().grouping.is_split() { "split" } else { "whole" }
    ui.label("Spread {app.current + 1} of {app.album.spreads.size}, {kind}", style: bold)
    page = "{millimeters(setup.page_width)} × {millimeters(setup.page_height)} mm pages"
    ui.label("{page}, {setup.dpi} dpi", style: faint)
    ui.label(spreads_to_check(app.album), style: fold_style, align: :right, width: :fill)
  })
}

fn spreads_to_check(album: Album) -> Text {
  var numbers = List<Text>()
  for index, spread in album.spreads {
    if Flaw.all.any(flaw => spread.value.has(flaw)) { numbers.push("{index + 1}") }
  }

  if numbers.is_empty() { "" } else { "Spreads to check: {numbers.join(" ")}" }
}

fn unused_list(edit app: App) {
  unused = app.album.unused()
  digits = "{app.album.pictures.value.size}".size
  ui.panel("Unused: {unused.size}", width: side_width, height: :fill, () => {
    app.cursor = ui.list("unused", unused.size, app.cursor, row => {
      picture = unused[row]
      number = "{picture.number}".pad_start(digits)
      caption = Caption { words: "{number} {shape_mark(picture.value)} ", name: picture.name }
      ui.with_size(height: :fixed(1), (columns, _) => ui.label(caption.fitted(columns)))
    })

    if unused.get(app.cursor) is some(picture) {
      ui.separator()
      ui.label("{time.date(picture.taken)} {picture.clock_time()}", style: faint)
      faces = picture.faces.size.with_noun("face", "faces")
      ui.label("{picture.width}×{picture.height}, {faces}", style: faint)
    }
  })
}

fn swap_list(edit offer: Offer) {
  suggestions = offer.suggestions.value
  ui.panel("Swaps: {suggestions.size}", width: side_width, height: :fill, () => {
    offer.choice = ui.list("swaps", suggestions.size, offer.choice, row => {
      ui.text(suggestions[row].swaps.map(swap => swap.description()).join(" + "))
    })
  })
}

fn shape_mark(picture: Picture) -> Str {
  if picture.width > picture.height {
    "▬"
  } else if picture.width < picture.height {
    "▮"
  } else {
    "■"
  }
}

// The drawing, its caption and the warnings.
fn pages(app: App, warnings: [Message]) {
  is_preview = app.mode is :swapping(_)
  selection = if is_preview { none } else { app.selected_on_spread() }
  selected_page = if is_preview { none } else { app.selected_page() }
  caption = if is_preview {
    Caption { words: "This is how it would look." }
  } else {
    describe_selection(app)
  }

  ui.with_size((columns, rows) => {
    ui.canvas((edit screen) => drawing.draw(edit screen, app.displayed(), selection, selected_page))
    ui.label(caption.fitted(columns))

    // These wrap, since a small picture may have no room for its own mark. But one long warning
    // mustn't take the whole drawing's place.
    room = rows - caption_rows
    max_rows = row_limit(warnings.map(warning => warning.height(columns)), room, most: room / 2)
    for warning in warnings { warning.draw(max_rows) }
  })
}

// The caption, and a row for each warning down to the last that applies, or else for the first.
fn least_rows_of_pages(warnings: [Message]) -> Size {
  last = warnings.find_last_where(warning => not warning.text.is_empty()) else 0
  caption_rows + last + 1
}

// The notice, the key hints and any problems with the files, in no more rows than `room`.
fn footer(app: App, status: Status, columns: Size, room: Int) {
  // The setup dialog shows the notice itself.
  notice = Message { text: if app.mode is :setting_up(_) { "" } else { app.notice }, style: bold }
  problems = status.messages()
  heights = ([notice] + problems).map(message => message.height(columns))

  // The hints only get the rows that the messages leave, so one message may take all the room.
  max_rows = row_limit(heights, room, most: room)
  hint_rows = max(room - heights.sum(), 0)

  notice.draw(max_rows)
  ui.column(height: :at_most(hint_rows), () => controls.show_hints(app.mode))
  for problem in problems { problem.draw(max_rows) }
}

// The most rows that one message may take: `most`, or less if it would push another off.
fn row_limit(heights: [Size], room: Int, most: Int) -> Size {
  claim result >= 1
  claim if heights.size <= room { heights.sum(height => min(height, result)) <= room }

  var limit = max(most, 1)
  while limit > 1 and heights.sum(height => min(height, limit)) > room { limit -= 1 }
  limit
}

fn describe_selection(app: App) -> Caption {
  if app.selected_page() is some(page) {
    return Caption { words: "The {page.name} page is blank. Dock a picture on it." }
  }

  app.selected_on_spread().map(part => describe(app.spread(), part)) else Caption { words: "" }
}

fn describe(spread: Spread, part: Part) -> Caption {
  first = spread.frames[part.start]
  last = spread.frames[part.end - 1]
  width = millimeters(last.rect.right() - first.rect.x)
  height = millimeters(last.rect.bottom() - first.rect.y)
  if part.size() > 1 {
    return Caption { words: "Group of {part.size()}: {width} × {height} mm" }
  }

  words = "#{first.picture.number}: {width} × {height} mm, {print_dpi(first)} dpi, "
  Caption { words, name: first.picture.name }
}

// Each flaw has its own place, which is empty if no picture has it.
fn warnings_for(spread: Spread) -> List<Message> {
  Flaw.all.map(flaw => {
    labels = spread.positions_with(flaw).map(at => "#{spread.frames[at].picture.number}")
    text = if labels.is_empty() { "" } else { flaw.warning(labels.join(" "), spread.setup) }
    Message { text, style: drawing.style_of(flaw) }
  })
}
