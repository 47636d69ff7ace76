// Solves the sizes of an arrangement's pictures.
//
// Solving in fractions and then rounding would leave some gaps a unit wider than others, or push
// the error into the pictures. So a group is grown in whole units instead, one at a time. At any
// size, a picture can be made a unit wider or else a unit taller and keep its shape. A row gets
// wider if either of its halves can, and otherwise both get taller together. A column does the
// reverse. The edges line up and the gaps are exact after every step, so it can stop as soon as
// it's out of room.
part layout_rules

import ./arrangement { Arrangement, Axis, pictures_of }
import ./pictures { Picture, Shared }

pub const units_per_inch = 254
pub const max_units = 40_000

// A length in layout units, which are tenths of a millimeter.
pub type Units = Int where 0 <= it <= max_units

pub type Millimeters = Decimal(1)

pub fn millimeters(length: Units) -> Text {
  Millimeters.units(length).text().without_trailing_zeros()
}

pub data Rect { x: Units, y: Units, width: Units, height: Units }
  where x + width <= max_units and y + height <= max_units

pub fn Rect.right(self) -> Units { @x + @width }
pub fn Rect.bottom(self) -> Units { @y + @height }

// Where a picture is printed, from the top left corner of the left page.
pub data Frame { picture: Shared, rect: Rect }

// Makes the arrangement as large as fits, and centers it. Returns a frame for each of its pictures,
// in order, or none if it has no room even at its smallest.
pub fn solve(arrangement: Arrangement, area: Rect, gap: Units) -> List<Frame>? {
  claim if result is some(frames) {
    every frame in frames { keeps_proportions(frame) }
  }

  claim if result is some(frames) { is_solution(arrangement, frames, area, gap) }
  claim if result is some(frames) {
    every frame in frames { is_inside(frame.rect, area) }
  }

  claim if result is some(frames) { are_apart(frames, gap) }
  claim if result is some(frames) {
    frames.map(frame => frame.picture) == pictures_of(arrangement)
  }

  claim if has_room(arrangement, area, gap) { result is not none }

  var block = try smallest(arrangement, area, gap)
  while block.width < area.width and block.height < area.height { block.grow() }

  // It now spans the area one way, and may have a few sizes to choose from the other way. The
  // middle one is truest, so that a square comes out square. Widths grow first, so they round down.
  var fullest = copy block
  while fullest.has_room_in(area) { fullest.grow() }
  _ = block.grow_to(:across, (block.width + fullest.width) / 2, area)
  _ = block.grow_to(:down, (block.height + fullest.height).ceil_div(2), area)

  block.frames(area.x + (area.width - block.width) / 2, area.y + (area.height - block.height) / 2)
}

// A picture or a group at one size. `next` is the way that it has to grow to keep its shape.
type Block { width: Units, height: Units, next: Axis, content: Content }
type Content = single(Shared) | pair(Axis, Block, Block)

fn crosswise(axis: Axis) -> Axis {
  if axis == :across { :down } else { :across }
}

// A picture gets wider if its shape would still round to that size.
fn next_for_picture(picture: Picture, width: Units, height: Units) -> Axis {
  if (2 * width + 1) * picture.height <= (2 * height + 1) * picture.width { :across } else { :down }
}

fn next_for_pair(axis: Axis, first: Axis, second: Axis) -> Axis {
  if first == axis or second == axis { axis } else { crosswise(axis) }
}

fn Block.length(self, axis: Axis) -> Units {
  if axis == :across { @width } else { @height }
}

fn Block.has_room_in(self, area: Rect) -> Bool {
  if @next == :across { @width < area.width } else { @height < area.height }
}

fn Block.grow(edit self) {
  claim @width == old @width + if old @next == :across { 1 } else { 0 }
  claim @height == old @height + if old @next == :down { 1 } else { 0 }
  claim stays_sound(old self, self)

  if @next == :across { @width += 1 } else { @height += 1 }

  match edit @content {
    :single(picture) => @next = next_for_picture(picture.value, @width, @height)
    :pair(axis, first, second) => {
      if first.next == axis {
        first.grow()
      } else if second.next == axis {
        second.grow()
      } else {
        first.grow()
        second.grow()
      }

      @next = next_for_pair(axis, first.next, second.next)
    }
  }
}

// Returns false if it runs out of room first.
fn Block.grow_to(edit self, axis: Axis, length: Units, area: Rect) -> Bool {
  claim if (old self).fits_in(area) { @fits_in(area) }
  claim stays_sound(old self, self)
  claim @width >= old @width and @height >= old @height
  claim if result { @length(axis) == max(length, (old self).length(axis)) }
  claim every arrangement: Arrangement, gap: Int, sizing: Sizing {
    if is_growing(old self, arrangement, gap)
        and sizing.suits(arrangement, gap)
        and sizing.fits_in(area)
        and (old self).is_within(sizing)
        and length <= if axis == :across { sizing.width } else { sizing.height } {
      result and @is_within(sizing)
    }
  }

  while @length(axis) < length {
    invariant every arrangement: Arrangement, gap: Int, sizing: Sizing {
      if is_growing(old self, arrangement, gap)
          and sizing.suits(arrangement, gap)
          and (old self).is_within(sizing)
          and length <= if axis == :across { sizing.width } else { sizing.height } {
        is_growing(self, arrangement, gap) and @is_within(sizing)
      }
    }

    if not @has_room_in(area) { return false }
    @grow()
  }

  true
}

// The smallest size at which every picture is at least a unit each way.
fn smallest(arrangement: Arrangement, area: Rect, gap: Units) -> Block? {
  claim if result is some(block) { is_sound(block, arrangement, gap) and block.fits_in(area) }
  claim every sizing: Sizing {
    if sizing.suits(arrangement, gap) and sizing.fits_in(area) {
      result is some(block) and block.is_within(sizing)
    }
  }

  match arrangement {
    :single(picture) => {
      next = next_for_picture(picture.value, 0, 0)
      var block = Block { width: 0, height: 0, next, content: :single(picture) }
      if block.grow_to(:across, 1, area) and block.grow_to(:down, 1, area) { block } else { none }
    }
    :pair(axis, first, second) =>
      joined(axis, try smallest(first, area, gap), try smallest(second, area, gap), area, gap)
  }
}

// Grows the shorter of two blocks until their edges line up, and pairs them.
fn joined(axis: Axis, take first: Block, take second: Block, area: Rect, gap: Units) -> Block? {
  edge = crosswise(axis)
  shared_length = max(first.length(edge), second.length(edge))
  if not first.grow_to(edge, shared_length, area) { return none }
  if not second.grow_to(edge, shared_length, area) { return none }

  total = first.length(axis) + gap + second.length(axis)
  (width, height) = if axis == :across { (total, shared_length) } else { (shared_length, total) }
  if width > area.width or height > area.height { return none }

  next = next_for_pair(axis, first.next, second.next)
  Block { width, height, next, content: :pair(axis, first, second) }
}

fn Block.frames(self, x: Units, y: Units) -> List<Frame> {
  claim every arrangement: Arrangement, gap: Int {
    if is_sound(self, arrangement, gap) {
      is_placed(arrangement, result, gap, x, y, x + @width, y + @height)
    }
  }

  match @content {
    :single(picture) => [Frame { picture, rect: Rect { x, y, width: @width, height: @height } }]
    :pair(_, first, second) =>
      first.frames(x, y) + second.frames(x + @width - second.width, y + @height - second.height)
  }
}
