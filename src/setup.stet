// The size of the pages and what the printer needs, which are the same for the whole album.
import ./grouping { Page }
import ./layout { Rect, Units, max_units }

pub const max_page_side = max_units / 2
pub const max_dpi = 100_000

pub type PageSide = Int where 1 <= it <= max_page_side
pub type Gap = Int where 0 <= it <= max_page_side
pub type Dpi = Int where 1 <= it <= max_dpi

pub data Setup {
  page_width: PageSide = 3000,
  page_height: PageSide = 3000,
  // The blank border around the pair of pages.
  margin: Units = 150,
  gap: Gap = 40,
  // How much of each page disappears into the binding.
  fold: Units = 100,
  dpi: Dpi = 300,
} where margin < page_width and 2 * margin < page_height and fold < page_width

pub fn Setup.spread_width(self) -> Units { 2 * @page_width }

// Where a whole spread's pictures may go, which runs across the fold.
pub fn Setup.area(self) -> Rect {
  claim result.x == @margin and result.right() == 2 * @page_width - @margin
  claim result.y == @margin and result.bottom() == @page_height - @margin

  Rect {
    x: @margin,
    y: @margin,
    width: @spread_width() - 2 * @margin,
    height: @page_height - 2 * @margin,
  }
}

// Where one page's pictures may go on a split spread, or none if the margins and the fold leave no
// room.
pub fn Setup.page_area(self, page: Page) -> Rect? {
  spec start = if page == :left { 0 } else { @page_width + @fold }
  spec end = if page == :left { @page_width - @fold } else { 2 * @page_width }
  claim (result is none) == (start + @margin >= end - @margin)
  claim if result is some(area) {
    area.x == start + @margin
      and area.right() == end - @margin
      and area.y == @margin
      and area.bottom() == @page_height - @margin
  }

  width = @page_width - @fold - 2 * @margin
  if width <= 0 { return none }

  x = if page == :left { @margin } else { @page_width + @fold + @margin }
  Rect { ..@area(), x, width }
}
