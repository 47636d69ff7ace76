// A pair of facing pages with its pictures laid out, and what's wrong with them for printing.
import ./arrangement { Arrangement, pictures_on }
import ./flaws { Flaw, has_flaw, is_clear, is_flawed_by }
import ./grouping { Grouping, Page, pictures_in }
import ./layout {
  Frame, Rect, Units, are_apart, has_room, is_inside, is_solution, keeps_proportions,
}
import ./setup { Setup }

pub type Spread {
  pub readonly setup: Setup,
  pub readonly grouping: Grouping,
  // The left page's come first.
  pub readonly frames: List<Frame>,
}
  claim every frame in @frames {
    keeps_proportions(frame) and is_inside(frame.rect, @setup.area())
  }
  claim @frames.map(frame => frame.picture) == pictures_in(@grouping)
  claim match @grouping {
    :whole(group) => is_laid_out(group, @frames, @setup.area(), @setup.gap)
    :split(left, right) => {
      count = pictures_on(left).size
      is_laid_out(left, @frames[..count], @setup.page_area(:left), @setup.gap)
        and is_laid_out(right, @frames[count..], @setup.page_area(:right), @setup.gap)
    }
  }

  // The frames are the solver's, so they don't depend on the edits that led to this grouping.
  claim match @grouping {
    :whole(group) => frames_of(group, @setup.area(), @setup.gap) == @frames
    :split(left, right) => {
      count = pictures_on(left).size
      frames_of(left, @setup.page_area(:left), @setup.gap) == @frames[..count]
        and frames_of(right, @setup.page_area(:right), @setup.gap) == @frames[count..]
    }
  }

  // On a split spread, no part of any picture is in the fold.
  claim if @grouping.is_split() {
    every frame in @frames {
      frame.rect.right() <= @setup.page_width - @setup.fold
        or frame.rect.x >= @setup.page_width + @setup.fold
    }
  }

spec fn is_laid_out(group: Arrangement?, frames: [Frame], room: Rect?, gap: Int) -> Bool {
  docked = group else return frames.size == 0
  area = room else return false
  is_solution(docked, frames, area, gap)
    and are_apart(frames, gap)
    and every frame in frames { is_inside(frame.rect, area) }
}

// A blank page always fits.
spec fn can_fit(group: Arrangement?, room: Rect?, gap: Int) -> Bool {
  docked = group else return true
  room is some(area) and has_room(docked, area, gap)
}

pub fn Spread.blank(setup: Setup, is_split: Bool = false) -> Spread {
  Spread { setup, grouping: if is_split { :split(none, none) } else { :whole(none) }, frames: [] }
}

// Returns none if a group's pictures and their gaps don't fit in its area.
pub fn Spread.solve(setup: Setup, take grouping: Grouping) -> Spread? {
  claim if result is some(spread) { spread.setup == setup and spread.grouping == old grouping }
  claim if result is none {
    match old grouping {
      :whole(group) => not can_fit(group, setup.area(), setup.gap)
      :split(left, right) => not can_fit(left, setup.page_area(:left), setup.gap)
        or not can_fit(right, setup.page_area(:right), setup.gap)
    }
  }

  frames = match grouping {
    :whole(group) => try frames_of(group, setup.area(), setup.gap)
    :split(left, right) => (try frames_of(left, setup.page_area(:left), setup.gap))
      + (try frames_of(right, setup.page_area(:right), setup.gap))
  }

  Spread { setup, grouping, frames }
}

// Lays out another group in the place of this page's. Returns none if it doesn't fit.
pub fn Spread.with_group(self, page: Page, group: Arrangement?) -> Spread? {
  claim if result is some(spread) {
    spread.setup == @setup
      and spread.grouping == @grouping.with_group(page, group)
      and keeps_other_page(self, page, spread)
  }

  claim if result is none {
    not can_fit(
      group,
      if @grouping.is_split() { @setup.page_area(page) } else { @setup.area() },
      @setup.gap,
    )
  }

  // Putting a page's group back gives the spread that it came from.
  claim every earlier: Spread {
    if earlier.setup == @setup and earlier.grouping == @grouping.with_group(page, group) {
      result == earlier
    }
  }

  grouping = @grouping.with_group(page, group)
  if not grouping.is_split() { return Spread.solve(@setup, grouping) }

  solved = try frames_of(group, @setup.page_area(page), @setup.gap)
  middle = @grouping.start_of(:right)
  frames = if page == :left { solved + @frames[middle..] } else { @frames[..middle] + solved }
  Spread { setup: @setup, grouping, frames }
}

// If the spread was split, it still is, and the page that faces this one has just the same frames.
pub spec fn keeps_other_page(before: Spread, page: Page, after: Spread) -> Bool {
  :split(left, _) = before.grouping else return true
  :split(new_left, _) = after.grouping else return false
  (middle, new_middle) = (pictures_on(left).size, pictures_on(new_left).size)
  match page {
    :left => after.frames[new_middle..] == before.frames[middle..]
    :right => after.frames[..new_middle] == before.frames[..middle]
  }
}

fn frames_of(group: Arrangement?, area: Rect?, gap: Units) -> List<Frame>? {
  docked = group else return List<Frame>()
  layout.solve(docked, try area, gap)
}

pub fn Spread.has(self, flaw: Flaw) -> Bool {
  claim result == any frame in @frames { is_flawed_by(frame, @setup, flaw) }
  claim if flaw == :face_in_fold { result != is_fold_clear(self) }

  @frames.any(frame => has_flaw(frame, @setup, flaw))
}

// The positions of the pictures that have this flaw.
pub fn Spread.positions_with(self, flaw: Flaw) -> List<Size> {
  claim result == range_list(0, @frames.size).filter(at => is_flawed_by(@frames[at], @setup, flaw))
  claim result.size == @frames.count(frame => is_flawed_by(frame, @setup, flaw))

  var positions = List<Size>()
  for position, frame in @frames {
    if has_flaw(frame, @setup, flaw) { positions.push(position) }
  }

  positions
}

pub spec fn is_fold_clear(spread: Spread) -> Bool {
  every frame in spread.frames {
    every face in frame.picture.faces { is_clear(face, frame, spread.setup) }
  }
}
