// What a correct layout is, for claims. None of this runs.
part of layout

// Moving one edge of the frame by no more than a unit would give it the picture's exact shape.
pub spec fn keeps_proportions(frame: Frame) -> Bool {
  error = frame.rect.width * frame.picture.height - frame.rect.height * frame.picture.width
  longer_side = max(frame.picture.width, frame.picture.height)
  frame.rect.width >= 1 and frame.rect.height >= 1 and -longer_side <= error <= longer_side
}

pub spec fn picture_count(arrangement: Arrangement) -> Int {
  claim result >= 1

  match arrangement {
    :single(_) => 1
    :pair(_, first, second) => picture_count(first) + picture_count(second)
  }
}

// The frames fill these edges as the arrangement says. A pair's halves share two edges with it, and
// are exactly `gap` apart. The first half ends where its last picture does.
pub spec fn fills(
  arrangement: Arrangement,
  frames: [Frame],
  gap: Int,
  left: Int,
  top: Int,
  right: Int,
  bottom: Int,
) -> Bool {
  match arrangement {
    :single(picture) => frames.size == 1
      and frames[0].picture == picture
      and frames[0].rect.x == left
      and frames[0].rect.right() == right
      and frames[0].rect.y == top
      and frames[0].rect.bottom() == bottom
    :pair(axis, first, second) => {
      split = picture_count(first)
      if split >= frames.size { return false }
      corner = frames[split - 1].rect
      if axis == :across {
        fills(first, frames[..split], gap, left, top, corner.right(), bottom)
          and fills(second, frames[split..], gap, corner.right() + gap, top, right, bottom)
      } else {
        fills(first, frames[..split], gap, left, top, right, corner.bottom())
          and fills(second, frames[split..], gap, left, corner.bottom() + gap, right, bottom)
      }
    }
  }
}

// The frames fill a rectangle that's centered in the area, and spans its width or its height.
pub spec fn is_solution(arrangement: Arrangement, frames: [Frame], area: Rect, gap: Int) -> Bool {
  if frames.size == 0 { return false }
  first = frames[0].rect
  last = frames[frames.size - 1].rect
  fills(arrangement, frames, gap, first.x, first.y, last.right(), last.bottom())
    and 0 <= (area.right() - last.right()) - (first.x - area.x) <= 1
    and 0 <= (area.bottom() - last.bottom()) - (first.y - area.y) <= 1
    and (last.right() - first.x == area.width or last.bottom() - first.y == area.height)
}

pub spec fn is_inside(rect: Rect, area: Rect) -> Bool {
  area.x <= rect.x
    and rect.right() <= area.right()
    and area.y <= rect.y
    and rect.bottom() <= area.bottom()
}

// No two frames overlap, or are closer than the gap.
pub spec fn are_apart(frames: [Frame], gap: Int) -> Bool {
  every later in 0..frames.size {
    every earlier in 0..later {
      frames[earlier].rect.right() + gap <= frames[later].rect.x
        or frames[earlier].rect.bottom() + gap <= frames[later].rect.y
    }
  }
}

// A size for a picture, or for a group and each of its halves.
pub spec data Sizing { width: Int, height: Int, halves: (Sizing, Sizing)? }

// These sizes would do for the arrangement. Each picture's sides are less than half a unit from
// those of its exact shape, and each pair's halves line up, a gap apart.
pub spec fn Sizing.suits(self, arrangement: Arrangement, gap: Int) -> Bool {
  if @width < 1 or @height < 1 { return false }
  match arrangement {
    :single(picture) => {
      error = @width * picture.height - @height * picture.width
      -(picture.width + picture.height) < 2 * error < picture.width + picture.height
    }
    :pair(axis, first, second) => @halves is some((one, other))
      and one.suits(first, gap)
      and other.suits(second, gap)
      and if axis == :across {
        @width == one.width + gap + other.width
          and @height == one.height
          and @height == other.height
      } else {
        @height == one.height + gap + other.height and @width == one.width and @width == other.width
      }
  }
}

pub spec fn Sizing.fits_in(self, area: Rect) -> Bool {
  @width <= area.width and @height <= area.height
}

pub spec fn has_room(arrangement: Arrangement, area: Rect, gap: Int) -> Bool {
  any sizing: Sizing { sizing.suits(arrangement, gap) and sizing.fits_in(area) }
}

// A picture by itself is never refused, unless it would be under a unit thick at full length.
pub proof fn a_lone_picture_has_room(picture: Shared, area: Rect, gap: Int) {
  require picture.width <= picture.height * area.width
  require picture.height <= picture.width * area.height
  claim has_room(:single(picture), area, gap)

  thinnest = if picture.width >= picture.height {
    Sizing { width: picture.width / picture.height, height: 1, halves: none }
  } else {
    Sizing { width: 1, height: picture.height / picture.width, halves: none }
  }

  prove thinnest.suits(:single(picture), gap) and thinnest.fits_in(area)
}

// The rest is what stays true while a block grows.

// The block has the arrangement's pictures, each at a size that its exact shape rounds to.
spec fn is_sound(block: Block, arrangement: Arrangement, gap: Int) -> Bool {
  if gap < 0 or block.width < 1 or block.height < 1 { return false }
  match block.content {
    :single(picture) => arrangement == :single(picture) and is_on_course(block, picture.value)
    :pair(axis, first, second) => arrangement is :pair(docked_axis, docked_first, docked_second)
      and axis == docked_axis
      and is_sound(first, docked_first, gap)
      and is_sound(second, docked_second, gap)
      and block.length(axis) == first.length(axis) + gap + second.length(axis)
      and block.length(crosswise(axis)) == first.length(crosswise(axis))
      and block.length(crosswise(axis)) == second.length(crosswise(axis))
      and block.next == next_for_pair(axis, first.next, second.next)
  }
}

spec fn is_on_course(block: Block, picture: Picture) -> Bool {
  error = block.width * picture.height - block.height * picture.width
  -(picture.width + picture.height) <= 2 * error <= picture.width + picture.height
    and block.next == next_for_picture(picture, block.width, block.height)
}

spec fn Block.fits_in(self, area: Rect) -> Bool { @width <= area.width and @height <= area.height }

// A single picture starts at no size at all, so it's on course before it's sound.
spec fn stays_sound(before: Block, after: Block) -> Bool {
  keeps_course = every picture: Shared {
    if before.content == :single(picture) and is_on_course(before, picture.value) {
      after.content == :single(picture) and is_on_course(after, picture.value)
    }
  }

  keeps_course and every arrangement: Arrangement, gap: Int {
    if is_sound(before, arrangement, gap) { is_sound(after, arrangement, gap) }
  }
}

// All that's known of a sound block's frames, once it's put between these edges.
spec fn is_placed(
  arrangement: Arrangement,
  frames: [Frame],
  gap: Int,
  left: Int,
  top: Int,
  right: Int,
  bottom: Int,
) -> Bool {
  frames.size == picture_count(arrangement)
    and frames.map(frame => frame.picture) == pictures_of(arrangement)
    and fills(arrangement, frames, gap, left, top, right, bottom)
    and frames[0].rect.x == left
    and frames[0].rect.y == top
    and frames[frames.size - 1].rect.right() == right
    and frames[frames.size - 1].rect.bottom() == bottom
    and are_apart(frames, gap)
    and every frame in frames {
      keeps_proportions(frame)
        and left <= frame.rect.x
        and frame.rect.right() <= right
        and top <= frame.rect.y
        and frame.rect.bottom() <= bottom
    }
}

spec fn Block.is_within(self, sizing: Sizing) -> Bool {
  @width <= sizing.width and @height <= sizing.height
}

// It's sound, or it's a single picture on its way there from no size at all.
spec fn is_growing(block: Block, arrangement: Arrangement, gap: Int) -> Bool {
  is_sound(block, arrangement, gap)
    or (block.content is :single(picture)
      and arrangement == :single(picture)
      and is_on_course(block, picture.value))
}

// While a block is short of a suitable size one way, it doesn't outgrow it the other way. So it
// reaches that size before it runs out of room.
proof fn never_overtakes(block: Block, arrangement: Arrangement, gap: Int, sizing: Sizing) {
  about is_growing(block, arrangement, gap), sizing.suits(arrangement, gap)

  require is_growing(block, arrangement, gap) and sizing.suits(arrangement, gap)

  claim if block.width < sizing.width {
    block.height + (if block.next == :down { 1 } else { 0 }) <= sizing.height
  }

  claim if block.height < sizing.height {
    block.width + (if block.next == :across { 1 } else { 0 }) <= sizing.width
  }

  if block.content is :pair(_, first, second)
      and arrangement is :pair(_, docked_first, docked_second)
      and sizing.halves is some((one, other)) {
    never_overtakes(first, docked_first, gap, one)
    never_overtakes(second, docked_second, gap, other)
  }
}
