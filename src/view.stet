// What the screen shows, and how its rows are shared out.
//
// The view runs again after every key or timer, so change the state only inside a handler.
import time
import unicode
import extra/term_ui as ui
import extra/tui { Run, Style }
import ./album { Album }
import ./app { App, Offer }
import ./arrangement { Part }
import ./controls
import ./drawing { bold, faint, fold_style, size_style }
import ./grouping { Page }
import ./layout { millimeters }
import ./pictures { Picture }
import ./setup_dialog
import ./spread { Spread, is_low_resolution, is_too_small, least_side, print_dpi }

const side_width = ui.Length.percent(30)

// A line of text that may end with a picture's name.
type Caption { words: Text, name: Text = "" }

// A long name loses its beginning, since it's the end that tells one shot from the next.
fn Caption.fitted(self, columns: Size) -> Text {
  room = max(columns - tui.display_width(@words), 1)  // There's always at least the ellipsis.
  @words + unicode.truncate_start(@name, room)
}

// What's wrong with the export and with saving, if anything is.
pub data Status { export: Text? = none, save: Text? = none }

pub fn show(edit app: App, status: Status = Status {}) {
  // A notice lasts until the next key.
  ui.intercept_keys(_ => {
    app.notice.clear()
    false
  })

  ui.with_size((columns, rows) => {
    header(app)
    ui.row(height: :fill, gap: 1, () => if edit app.mode is :swapping(offer) {
      swap_list(edit offer)
      pages(offer.previewed(), none, none, Caption { words: "This is how it would look." })
    } else {
      unused_list(edit app)
      pages(app.spread(), app.selected(), app.selected_page(), describe_selection(app))
    })

    shown = if app.mode is :swapping(offer) { offer.previewed() } else { app.spread() }
    footer(app, status, columns, rows - rows_to_keep(shown))
  })

  match app.mode {
    :arranging => controls.handle_arranging(edit app)
    :swapping(_) => controls.handle_swapping(edit app)
    :setting_up(_) => setup_dialog.show(edit app)
  }
}

// One for the header, one for the caption, and one for each warning down to the last that applies.
fn rows_to_keep(spread: Spread) -> Size {
  3 + (warnings_for(spread).find_last_where(run => not run.text.is_empty()) else 0)
}

// The messages and the key hints, in no more rows than `room`. The hints give way first.
fn footer(app: App, status: Status, columns: Size, room: Int) {
  notice = Run { text: if app.mode is :setting_up(_) { "" } else { app.notice }, style: bold }
  export = Run { text: status.export else "", style: ui.theme().error }
  heights: List<Size> = [
    rows_of(notice, columns),
    if status.export is none { 0 } else { rows_of(export, columns) },
    if status.save is none { 0 } else { 1 },
  ]
  max_rows = row_limit(heights, room, room)
  spare_rows = max(room - heights.sum(), 0)

  paragraph(notice, max_rows)
  ui.column(height: :at_most(spare_rows), () => controls.show_hints(app.mode))

  if status.export is not none { paragraph(export, max_rows) }
  if status.save is some(problem) { ui.label(problem, style: ui.theme().error) }
}

fn header(app: App) {
  setup = app.album.setup
  ui.row(gap: 2, () => {
    kind = if app.spread().grouping.is_split() { "split" } else { "whole" }
    ui.label("Spread {app.current + 1} of {app.album.spreads.size}, {kind}", style: bold)
    page = "{millimeters(setup.page_width)} × {millimeters(setup.page_height)} mm pages"
    ui.label("{page}, {setup.dpi} dpi", style: faint)
    ui.label(spreads_to_check(app.album), style: fold_style, align: :right, width: :fill)
  })
}

fn spreads_to_check(album: Album) -> Text {
  var numbers = List<Text>()
  for index, spread in album.spreads {
    is_sound = spread.value.folded().is_empty()
      and spread.value.low_resolution_count() == 0
      and spread.value.too_small_count() == 0
    if not is_sound { numbers.push("{index + 1}") }
  }

  if numbers.is_empty() { "" } else { "Spreads to check: {numbers.join(" ")}" }
}

fn unused_list(edit app: App) {
  unused = app.album.unused()
  digits = "{app.album.pictures.value.size}".size
  ui.panel("Unused: {unused.size}", width: side_width, height: :fill, () => {
    app.cursor = ui.list("unused", unused.size, app.cursor, row => {
      picture = unused[row]
      number = "{picture.number}".pad_start(digits)
      caption = Caption { words: "{number} {shape_mark(picture.value)} ", name: picture.name }
      ui.with_size(height: :fixed(1), (columns, _) => ui.label(caption.fitted(columns)))
    })

    if unused.get(app.cursor) is some(picture) {
      ui.separator()
      ui.label("{time.date(picture.taken)} {picture.clock_time()}", style: faint)
      faces = picture.faces.size.with_noun("face", "faces")
      ui.label("{picture.width}×{picture.height}, {faces}", style: faint)
    }
  })
}

fn swap_list(edit offer: Offer) {
  suggestions = offer.suggestions.value
  ui.panel("Swaps: {suggestions.size}", width: side_width, height: :fill, () => {
    offer.choice = ui.list("swaps", suggestions.size, offer.choice, row => {
      ui.text(suggestions[row].swaps.map(swap => swap.description()).join(" + "))
    })
  })
}

fn shape_mark(picture: Picture) -> Str {
  if picture.width > picture.height {
    "▬"
  } else if picture.width < picture.height {
    "▮"
  } else {
    "■"
  }
}

// The lines under the drawing are there even when they're empty, so that it keeps its scale.
fn pages(spread: Spread, selection: Part?, selected_page: Page?, caption: Caption) {
  warnings = warnings_for(spread)
  ui.with_size((columns, rows) => {
    ui.canvas((edit screen) => drawing.draw(edit screen, spread, selection, selected_page))
    ui.label(caption.fitted(columns))

    // These wrap, since a small picture may have no room for its own mark.
    room = rows - 1
    max_rows = row_limit(warnings.map(run => rows_of(run, columns)), room, room / 2)
    for run in warnings { paragraph(run, max_rows) }
  })
}

fn warnings_for(spread: Spread) -> List<Run> {
  [
    Run { text: fold_warning(spread), style: fold_style },
    Run { text: resolution_warning(spread), style: size_style },
    Run { text: too_small_warning(spread), style: size_style },
  ]
}

// The most rows that one paragraph may take: `most`, or less if it would push another off.
fn row_limit(heights: [Size], room: Int, most: Int) -> Size {
  claim result >= 1
  claim if heights.size <= room { heights.sum(height => min(height, result)) <= room }

  var limit = max(most, 1)
  while limit > 1 and heights.sum(height => min(height, limit)) > room { limit -= 1 }
  limit
}

// Even an empty paragraph takes a row.
fn rows_of(run: Run, columns: Size) -> Size { max(tui.wrap([run], columns).size, 1) }

fn paragraph(run: Run, max_rows: Size) {
  ui.column(height: :at_most(max_rows), () => {
    ui.text(if run.text.is_empty() { " " } else { run.text }, style: run.style)
  })
}

fn describe_selection(app: App) -> Caption {
  if app.selected_page() is some(page) {
    return Caption { words: "The {page.name} page is blank. Dock a picture on it." }
  }

  app.selected().map(part => describe(app.spread(), part)) else Caption { words: "" }
}

fn describe(spread: Spread, part: Part) -> Caption {
  first = spread.frames[part.start]
  last = spread.frames[part.end - 1]
  width = millimeters(last.rect.right() - first.rect.x)
  height = millimeters(last.rect.bottom() - first.rect.y)
  if part.size() > 1 {
    return Caption { words: "Group of {part.size()}: {width} × {height} mm" }
  }

  words = "#{first.picture.number}: {width} × {height} mm, {print_dpi(first)} dpi, "
  Caption { words, name: first.picture.name }
}

fn fold_warning(spread: Spread) -> Text {
  labels = spread.folded().map(position => "#{spread.frames[position].picture.number}")
  if labels.is_empty() { "" } else { "Face in the fold: {labels.join(" ")}. Press s for swaps." }
}

fn resolution_warning(spread: Spread) -> Text {
  coarse = spread.frames.filter(frame => is_low_resolution(frame, spread.setup))
  labels = coarse.map(frame => "#{frame.picture.number}")
  if labels.is_empty() { "" } else { "Below {spread.setup.dpi} dpi: {labels.join(" ")}" }
}

fn too_small_warning(spread: Spread) -> Text {
  small = spread.frames.filter(frame => is_too_small(frame))
  labels = small.map(frame => "#{frame.picture.number}")
  if labels.is_empty() { "" } else { "Under {millimeters(least_side)} mm: {labels.join(" ")}" }
}
