// A pair of facing pages with its pictures laid out, and what's wrong with them for printing.
import ./arrangement { Arrangement, pictures_on }
import ./grouping { Grouping, Page, pictures_in }
import ./layout {
  Frame, Rect, Units, are_apart, has_room, is_inside, is_solution, keeps_proportions,
  units_per_inch,
}
import ./pictures { Face }
import ./setup { Setup }

// A frame with a shorter side than this is too small to be worth printing.
pub const least_side: Units = 200

pub type Spread {
  pub readonly setup: Setup,
  pub readonly grouping: Grouping,
  // The left page's come first.
  pub readonly frames: List<Frame>,
}
  claim every frame in @frames {
    keeps_proportions(frame) and is_inside(frame.rect, @setup.area())
  }
  claim @frames.map(frame => frame.picture) == pictures_in(@grouping)
  claim match @grouping {
    :whole(group) => is_laid_out(group, @frames, @setup.area(), @setup.gap)
    :split(left, right) => {
      count = pictures_on(left).size
      is_laid_out(left, @frames[..count], @setup.page_area(:left), @setup.gap)
        and is_laid_out(right, @frames[count..], @setup.page_area(:right), @setup.gap)
    }
  }

  // The frames are the solver's, so they don't depend on the edits that led to this grouping.
  claim match @grouping {
    :whole(group) => frames_of(group, @setup.area(), @setup.gap) == @frames
    :split(left, right) => {
      count = pictures_on(left).size
      frames_of(left, @setup.page_area(:left), @setup.gap) == @frames[..count]
        and frames_of(right, @setup.page_area(:right), @setup.gap) == @frames[count..]
    }
  }

  // On a split spread, no part of any picture is in the fold.
  claim if @grouping.is_split() {
    every frame in @frames {
      frame.rect.right() <= @setup.page_width - @setup.fold
        or frame.rect.x >= @setup.page_width + @setup.fold
    }
  }

spec fn is_laid_out(group: Arrangement?, frames: [Frame], room: Rect?, gap: Int) -> Bool {
  docked = group else return frames.size == 0
  area = room else return false
  is_solution(docked, frames, area, gap)
    and are_apart(frames, gap)
    and every frame in frames { is_inside(frame.rect, area) }
}

// A blank page always fits.
spec fn can_fit(group: Arrangement?, room: Rect?, gap: Int) -> Bool {
  docked = group else return true
  room is some(area) and has_room(docked, area, gap)
}

pub fn Spread.blank(setup: Setup, is_split: Bool = false) -> Spread {
  Spread { setup, grouping: if is_split { :split(none, none) } else { :whole(none) }, frames: [] }
}

// Returns none if a group's pictures and their gaps don't fit in its area.
pub fn Spread.solve(setup: Setup, take grouping: Grouping) -> Spread? {
  claim if result is some(spread) { spread.setup == setup and spread.grouping == old grouping }
  claim if result is none {
    match old grouping {
      :whole(group) => not can_fit(group, setup.area(), setup.gap)
      :split(left, right) => not can_fit(left, setup.page_area(:left), setup.gap)
        or not can_fit(right, setup.page_area(:right), setup.gap)
    }
  }

  frames = match grouping {
    :whole(group) => try frames_of(group, setup.area(), setup.gap)
    :split(left, right) => (try frames_of(left, setup.page_area(:left), setup.gap))
      + (try frames_of(right, setup.page_area(:right), setup.gap))
  }

  Spread { setup, grouping, frames }
}

// Lays out another group in the place of this page's. Returns none if it doesn't fit.
pub fn Spread.with_group(self, page: Page, group: Arrangement?) -> Spread? {
  claim if result is some(spread) {
    spread.setup == @setup
      and spread.grouping == @grouping.with_group(page, group)
      and keeps_other_page(self, page, spread)
  }

  claim if result is none {
    not can_fit(
      group,
      if @grouping.is_split() { @setup.page_area(page) } else { @setup.area() },
      @setup.gap,
    )
  }

  // Putting a page's group back gives the spread that it came from.
  claim every earlier: Spread {
    if earlier.setup == @setup and earlier.grouping == @grouping.with_group(page, group) {
      result == earlier
    }
  }

  grouping = @grouping.with_group(page, group)
  if not grouping.is_split() { return Spread.solve(@setup, grouping) }

  solved = try frames_of(group, @setup.page_area(page), @setup.gap)
  middle = @grouping.start_of(:right)
  frames = if page == :left { solved + @frames[middle..] } else { @frames[..middle] + solved }
  Spread { setup: @setup, grouping, frames }
}

// If the spread was split, it still is, and the page that faces this one has just the same frames.
pub spec fn keeps_other_page(before: Spread, page: Page, after: Spread) -> Bool {
  :split(left, _) = before.grouping else return true
  :split(new_left, _) = after.grouping else return false
  (middle, new_middle) = (pictures_on(left).size, pictures_on(new_left).size)
  match page {
    :left => after.frames[new_middle..] == before.frames[middle..]
    :right => after.frames[..new_middle] == before.frames[..middle]
  }
}

fn frames_of(group: Arrangement?, area: Rect?, gap: Units) -> List<Frame>? {
  docked = group else return List<Frame>()
  layout.solve(docked, try area, gap)
}

// The positions of the pictures that have a face in the fold.
pub fn Spread.folded(self) -> List<Size> {
  claim result == range_list(0, @frames.size).filter(at => loses_a_face(@frames[at], @setup))
  claim result.is_empty() == is_fold_clear(self)

  var positions = List<Size>()
  for position, frame in @frames {
    if has_face_in_fold(frame, @setup) { positions.push(position) }
  }

  positions
}

pub fn has_face_in_fold(frame: Frame, setup: Setup) -> Bool {
  claim result == loses_a_face(frame, setup)

  frame.picture.faces.any(face => is_in_fold(face, frame, setup))
}

// Any overlap counts. The test is made in the picture's pixels, times the frame's width so that
// nothing is rounded.
pub fn is_in_fold(face: Face, frame: Frame, setup: Setup) -> Bool {
  claim result == not is_clear(face, frame, setup)

  fold_start = (setup.page_width - setup.fold - frame.rect.x) * frame.picture.width
  fold_end = (setup.page_width + setup.fold - frame.rect.x) * frame.picture.width
  face.x * frame.rect.width < fold_end and (face.x + face.width) * frame.rect.width > fold_start
}

// The whole face is printed on the visible part of one page.
pub spec fn is_clear(face: Face, frame: Frame, setup: Setup) -> Bool {
  scale = frame.picture.width
  left = frame.rect.x * scale + face.x * frame.rect.width
  right = left + face.width * frame.rect.width
  right <= (setup.page_width - setup.fold) * scale
    or left >= (setup.page_width + setup.fold) * scale
}

pub spec fn loses_a_face(frame: Frame, setup: Setup) -> Bool {
  any face in frame.picture.faces { not is_clear(face, frame, setup) }
}

pub spec fn is_fold_clear(spread: Spread) -> Bool {
  every frame in spread.frames {
    every face in frame.picture.faces { is_clear(face, frame, spread.setup) }
  }
}

// The pixels per inch at which a frame prints, in its coarser direction and rounded down.
pub fn print_dpi(frame: Frame) -> Int {
  require frame.rect.width > 0 and frame.rect.height > 0
  claim not lacks_pixels(frame, result) and lacks_pixels(frame, result + 1)

  min(
    frame.picture.width * units_per_inch / frame.rect.width,
    frame.picture.height * units_per_inch / frame.rect.height,
  )
}

pub fn is_low_resolution(frame: Frame, setup: Setup) -> Bool {
  claim result == lacks_pixels(frame, setup.dpi)

  print_dpi(frame) < setup.dpi
}

// At this resolution, a side needs more pixels than it has. An inch is 25.4 mm.
pub spec fn lacks_pixels(frame: Frame, dpi: Int) -> Bool {
  frame.rect.width * dpi > frame.picture.width * 254
    or frame.rect.height * dpi > frame.picture.height * 254
}

pub fn Spread.low_resolution_count(self) -> Size {
  claim result == @frames.count(frame => lacks_pixels(frame, @setup.dpi))

  @frames.count(frame => is_low_resolution(frame, @setup))
}

pub fn is_too_small(frame: Frame) -> Bool {
  claim result == not covers_20_mm(frame)

  min(frame.rect.width, frame.rect.height) < least_side
}

// A square of 20 mm, at ten units to a millimeter, would fit inside it.
spec fn covers_20_mm(frame: Frame) -> Bool {
  frame.rect.width >= 20 * 10 and frame.rect.height >= 20 * 10
}

pub fn Spread.too_small_count(self) -> Size {
  claim result == @frames.count(frame => not covers_20_mm(frame))

  @frames.count(frame => is_too_small(frame))
}
