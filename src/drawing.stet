// Draws a spread to scale in a terminal's cells. Nothing depends on color alone.
import extra/tui { Style }
import ./arrangement { Part }
import ./flaws { Flaw, has_flaw, is_in_fold, print_dpi }
import ./grouping { Page }
import ./layout { Frame, Rect }
import ./setup { Setup }
import ./spread { Spread }

const selected_style = Style { color: :cyan, bold: true }
pub const fold_style = Style { color: :red, bold: true }
const size_style = Style { color: :yellow, bold: true }
pub const bold = Style { bold: true }
pub const faint = Style { dim: true }

pub fn style_of(flaw: Flaw) -> Style {
  match flaw {
    :face_in_fold => fold_style
    :low_resolution | :too_small => size_style
  }
}

// A cell is about twice as tall as it is wide.
const cell_aspect = 2

// A box of cells. `right` and `bottom` are just outside it.
type Cells { left: Int, top: Int, right: Int, bottom: Int }

fn Cells.width(self) -> Int { @right - @left }
fn Cells.height(self) -> Int { @bottom - @top }

fn Cells.inset(self, by: Int) -> Cells {
  Cells { left: @left + by, top: @top + by, right: @right - by, bottom: @bottom - by }
}

table Border | top: [Str; 3]   | side: Str | bottom: [Str; 3] {
  page       | ["╭", "─", "╮"] | "│"       | ["╰", "─", "╯"]
  picture    | ["┌", "─", "┐"] | "│"       | ["└", "─", "┘"]
  selected   | ["╔", "═", "╗"] | "║"       | ["╚", "═", "╝"]
}

pub fn draw(edit screen: tui.Frame, spread: Spread, selection: Part?, selected_page: Page?) {
  pages = page_cells(screen.columns, screen.rows, spread.setup)
  draw_pages(edit screen, pages, spread.setup)
  if selected_page is some(page) { draw_selected_page(edit screen, pages, page) }
  for position, frame in spread.frames {
    is_selected = selection is some(part) and part.has(position)
    cells = frame_cells(frame.rect, pages, spread.setup)
    draw_picture(edit screen, cells, frame, spread.setup, is_selected)
  }
}

// As large as fits inside an outline. The width is odd, so that the crease has a column.
fn page_cells(columns: Int, rows: Int, setup: Setup) -> Cells {
  widest = min(columns - 2, (rows - 2) * cell_aspect * setup.spread_width() / setup.page_height)
  width = max(widest - 1, 0) / 2 * 2 + 1
  height = max(scaled(setup.page_height, width, cell_aspect * setup.spread_width()), 1)
  left = (columns - width) / 2
  top = (rows - height) / 2
  Cells { left, top, right: left + width, bottom: top + height }
}

// Rounds `length * cells / whole` to the nearest cell.
fn scaled(length: Int, cells: Int, whole: Int) -> Int { (2 * length * cells + whole) / (2 * whole) }

fn frame_cells(rect: Rect, pages: Cells, setup: Setup) -> Cells {
  (left, right) = cell_span(rect.x, rect.right(), setup.gap, pages.width(), setup.spread_width())
  (top, bottom) = cell_span(rect.y, rect.bottom(), setup.gap, pages.height(), setup.page_height)
  Cells {
    left: pages.left + left,
    top: pages.top + top,
    right: pages.left + right,
    bottom: pages.top + bottom,
  }
}

// Rounding both edges would make equal gaps look unequal. So this rounds the middle of each gap,
// and takes the same number of cells from around it.
fn cell_span(start: Int, end: Int, gap: Int, cells: Int, whole: Int) -> (Int, Int) {
  gap_cells = gap * cells / whole
  first = max(scaled(2 * start - gap, cells, 2 * whole) + gap_cells / 2, 0)
  last = min(scaled(2 * end + gap, cells, 2 * whole) - (gap_cells - gap_cells / 2), cells)
  (first, max(last, first + 1))
}

fn draw_pages(edit screen: tui.Frame, pages: Cells, setup: Setup) {
  draw_box(edit screen, pages.inset(-1), :page, faint)
  crease = pages.left + pages.width() / 2
  screen.put(crease, pages.top - 1, "┬", faint)
  screen.put(crease, pages.bottom, "┴", faint)

  reach = setup.fold * pages.width() / setup.spread_width()
  for row in pages.top..pages.bottom {
    screen.put(crease - reach, row, "░".repeat(2 * reach + 1), faint)
  }
}

// This outlines the whole page, since the setup may leave a blank one no area.
fn draw_selected_page(edit screen: tui.Frame, pages: Cells, page: Page) {
  half = pages.width() / 2
  left = if page == :left { pages.left } else { pages.right - half }
  draw_box(edit screen, Cells { ..pages, left, right: left + half }, :selected, selected_style)

  label = tui.truncate("Blank page", max(half - 2, 0))
  screen.put(left + 1, pages.top, label, Style { reverse: true })
}

fn draw_picture(
  edit screen: tui.Frame,
  cells: Cells,
  frame: Frame,
  setup: Setup,
  is_selected: Bool,
) {
  found = Flaw.all.filter(flaw => has_flaw(frame, setup, flaw))
  is_flawed = not found.is_empty()
  warning = if is_flawed { style_of(found[0]) } else { Style {} }
  outline = if is_selected { selected_style } else { warning }
  draw_box(edit screen, cells, if is_selected { :selected } else { :picture }, outline)

  // The label goes in the top border, and covers the corners if its number needs the room.
  number = "{if is_flawed { "!" } else { "#" }}{frame.picture.number}"
  label_cells = if cells.width() >= number.size + 2 { cells.inset(1) } else { cells }
  width = label_cells.width()
  label = if width > number.size + 3 { "{number} {frame.picture.name}" } else { number }
  label_style = Style { ..warning, reverse: is_selected }

  // In a single cell, the ellipsis would take the place of the mark.
  shown = if is_flawed and width == 1 { "!" } else { tui.truncate(label, width) }
  screen.put(label_cells.left, cells.top, shown, label_style)

  note = "{print_dpi(frame)} dpi"
  if found.has(:low_resolution) and cells.height() > 1 and cells.width() >= note.size + 2 {
    screen.put(cells.left + 1, cells.bottom - 1, note, size_style)
  }

  if cells.width() > 2 and cells.height() > 2 { draw_faces(edit screen, cells, frame, setup) }
}

fn draw_faces(edit screen: tui.Frame, cells: Cells, frame: Frame, setup: Setup) {
  inside = cells.inset(1)

  // Those in the fold go last, so that no other face covers them.
  for face in frame.picture.faces.sorted_by(face => is_in_fold(face, frame, setup)) {
    x = (2 * face.x + face.width) * cells.width() / (2 * frame.picture.width)
    y = (2 * face.y + face.height) * cells.height() / (2 * frame.picture.height)
    column = (cells.left + x).clamp(inside.left, inside.right - 1)
    row = (cells.top + y).clamp(inside.top, inside.bottom - 1)
    is_folded = is_in_fold(face, frame, setup)
    style = if is_folded { fold_style } else { Style { color: :green } }
    screen.put(column, row, if is_folded { "✗" } else { "☺" }, style)

    // Brackets show how wide a large face is.
    reach = face.width * cells.width() / (2 * frame.picture.width)
    if reach > 0 {
      if column - reach >= inside.left { screen.put(column - reach, row, "(", style) }
      if column + reach < inside.right { screen.put(column + reach, row, ")", style) }
    }
  }
}

fn draw_box(edit screen: tui.Frame, cells: Cells, border: Border, style: Style) {
  for row in cells.top..cells.bottom {
    screen.put(cells.left, row, border.side, style)
    screen.put(cells.right - 1, row, border.side, style)
  }

  if cells.width() < 2 { return }
  for (row, [start, middle, end]) in [(cells.bottom - 1, border.bottom), (cells.top, border.top)] {
    screen.put(cells.left, row, "{start}{middle.repeat(cells.width() - 2)}{end}", style)
  }
}
