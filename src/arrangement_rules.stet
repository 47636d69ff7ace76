// What it means to change an arrangement, for claims. None of this runs.
part of arrangement

pub spec fn pictures_of(docked: Arrangement) -> [Shared] {
  claim result.size >= 1

  match docked {
    :single(picture) => [picture]
    :pair(_, first, second) => pictures_of(first) + pictures_of(second)
  }
}

// Blank pages have no arrangement.
pub spec fn pictures_on(pages: Arrangement?) -> [Shared] {
  if pages is some(docked) { pictures_of(docked) } else { [] }
}

// They're docked in the same way, whichever pictures they have.
pub spec fn have_same_shape(one: Arrangement, other: Arrangement) -> Bool {
  match one {
    :single(_) => other is :single(_)
    :pair(axis, first, second) => other is :pair(other_axis, other_first, other_second)
      and axis == other_axis
      and have_same_shape(first, other_first)
      and have_same_shape(second, other_second)
  }
}

// The halves of the group that has these pictures have changed places, and nothing else has.
pub spec fn is_flip(before: Arrangement, group: [Shared], after: Arrangement) -> Bool {
  :pair(axis, first, second) = before else return false
  :pair(new_axis, new_first, new_second) = after else return false
  axis == new_axis
    and ((pictures_of(before) == group and new_first == second and new_second == first)
      or (is_flip(first, group, new_first) and new_second == second)
      or (new_first == first and is_flip(second, group, new_second)))
}

// The picture or the group that has just the pictures from `start` up to `end`, if there is one.
spec fn part_at(docked: Arrangement, start: Int, end: Int) -> Arrangement? {
  claim if result is some(found) {
    0 <= start < end <= pictures_of(docked).size
      and pictures_of(found) == pictures_of(docked)[start..end]
  }

  if start == 0 and end == pictures_of(docked).size { return docked }
  :pair(_, first, second) = docked else return none
  split = pictures_of(first).size
  if end <= split {
    part_at(first, start, end)
  } else {
    part_at(second, start - split, end - split)
  }
}

// Puts another picture or group in the place of that one.
spec fn with_part(docked: Arrangement, start: Int, end: Int, other: Arrangement) -> Arrangement {
  claim if part_at(docked, start, end) is not none {
    pictures_of(result)
      == pictures_of(docked)[..start] + pictures_of(other) + pictures_of(docked)[end..]
  }

  if start == 0 and end == pictures_of(docked).size { return other }
  :pair(axis, first, second) = docked else return docked
  split = pictures_of(first).size
  if end <= split {
    :pair(axis, with_part(first, start, end, other), second)
  } else {
    :pair(axis, first, with_part(second, start - split, end - split, other))
  }
}

proof fn keeps_shape(docked: Arrangement, position: Int, picture: Shared) {
  claim have_same_shape(docked, docked)
  claim if part_at(docked, position, position + 1) is not none {
    have_same_shape(docked, with_part(docked, position, position + 1, :single(picture)))
  }

  if docked is :pair(_, first, second) {
    keeps_shape(first, position, picture)
    keeps_shape(second, position - pictures_of(first).size, picture)
  }
}

proof fn flips_part(docked: Arrangement, start: Int, end: Int) {
  claim if part_at(docked, start, end) is some(found) and found is :pair(axis, first, second) {
    is_flip(docked, pictures_of(found), with_part(docked, start, end, :pair(axis, second, first)))
  }

  if docked is :pair(_, first, second) {
    split = pictures_of(first).size
    flips_part(first, start, end)
    flips_part(second, start - split, end - split)
  }
}

pub proof fn shape_carries_over(first: Arrangement, second: Arrangement, third: Arrangement) {
  claim if have_same_shape(first, second) and have_same_shape(second, third) {
    have_same_shape(first, third)
  }
}

// The shape and the pictures are all that there is to an arrangement.
proof fn same_shape_and_pictures(one: Arrangement, other: Arrangement) {
  claim if have_same_shape(one, other) { pictures_of(one).size == pictures_of(other).size }
  claim if have_same_shape(one, other) and pictures_of(one) == pictures_of(other) { one == other }

  if one is :pair(_, first, second) and other is :pair(_, other_first, other_second) {
    same_shape_and_pictures(first, other_first)
    same_shape_and_pictures(second, other_second)
  }
}
