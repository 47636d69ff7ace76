// Which picture is docked beside or below which. Nothing here has a size.
part arrangement_rules

import ./pictures { Shared }

// `across` puts a pair's second half to the right of its first, and `down` puts it below.
pub type Axis = across | down

pub type Arrangement = single(Shared) | pair(Axis, Arrangement, Arrangement)

pub table Side | axis: Axis | comes_first: Bool {
  left         | :across    | true
  right        | :across    | false
  above        | :down      | true
  below        | :down      | false
}

// Names a picture or a group, by the positions of its pictures in `Arrangement.pictures`.
pub data Part { start: Size, end: Size } where start < end

pub fn Part.single(position: Size) -> Part { Part { start: position, end: position + 1 } }
pub fn Part.size(self) -> Size { @end - @start }
pub fn Part.has(self, position: Size) -> Bool { @start <= position < @end }

pub fn Part.shifted(self, places: Int) -> Part {
  Part { start: @start + places, end: @end + places }
}

// Lists each pair's first half before its second.
pub fn Arrangement.pictures(self) -> List<Shared> {
  claim result == pictures_of(self)

  match self {
    :single(picture) => [picture]
    :pair(_, first, second) => first.pictures() + second.pictures()
  }
}

pub fn Arrangement.count(self) -> Size {
  claim result == pictures_of(self).size

  match self {
    :single(_) => 1
    :pair(_, first, second) => first.count() + second.count()
  }
}

// Lists the picture at this position, and then each group around it, up to the whole.
pub fn Arrangement.parts_around(self, position: Size) -> List<Part> {
  require position < @count()
  claim result.size >= 1 and result[0] == Part.single(position)
  claim every level in 1..result.size { result[level].size() > 1 }

  whole = Part { start: 0, end: @count() }
  :pair(_, first, second) = self else return [whole]
  split = first.count()
  inner = if position < split {
    first.parts_around(position)
  } else {
    second.parts_around(position - split).map(part => part.shifted(split))
  }

  inner + [whole]
}

// The picture or the group that a part names.
pub fn Arrangement.only(self, part: Part) -> Arrangement {
  claim part_at(self, part.start, part.end) == result
  claim pictures_of(result) == pictures_of(self)[part.start..part.end]

  if part == Part { start: 0, end: @count() } { return copy self }

  :pair(_, first, second) = self else panic("a part is a picture or a whole group")
  split = first.count()
  if part.end <= split { first.only(part) } else { second.only(part.shifted(-split)) }
}

// Puts what `change` returns in the place of a part. If that's none, the other half of the part's
// pair takes the place of the pair.
fn Arrangement.changed(self, part: Part, change: fn(Arrangement) -> Arrangement?) -> Arrangement? {
  claim part_at(self, part.start, part.end) is not none
  claim if part_at(self, part.start, part.end) is some(found)
      and change(found) returns replacement {
    match replacement {
      some(other) => result == with_part(self, part.start, part.end, other)
      none => pictures_on(result) == pictures_of(self)[..part.start] + pictures_of(self)[part.end..]
    }
  }

  if part == Part { start: 0, end: @count() } { return change(self) }

  :pair(axis, first, second) = self else panic("a part is a picture or a whole group")
  split = first.count()
  if part.end <= split {
    :pair(axis, first.changed(part, change) else return copy second, copy second)
  } else {
    :pair(axis, copy first, second.changed(part.shifted(-split), change) else return copy first)
  }
}

fn Arrangement.replaced(self, part: Part, change: fn(Arrangement) -> Arrangement) -> Arrangement {
  @changed(part, found => change(found)) else panic("nothing was removed")
}

// Makes a new group of a part and a picture on one side of it.
pub fn Arrangement.docked(self, part: Part, side: Side, picture: Shared) -> Arrangement {
  spec at = if side is :left | :above { part.start } else { part.end }
  claim pictures_of(result) == pictures_of(self)[..at] + [picture] + pictures_of(self)[at..]

  @replaced(part, found => if side.comes_first {
    :pair(side.axis, :single(picture), found)
  } else {
    :pair(side.axis, found, :single(picture))
  })
}

// Returns none if the part is the whole.
pub fn Arrangement.without(self, part: Part) -> Arrangement? {
  claim pictures_on(result) == pictures_of(self)[..part.start] + pictures_of(self)[part.end..]

  @changed(part, _ => none)
}

pub fn Arrangement.with_picture(self, position: Size, picture: Shared) -> Arrangement {
  claim have_same_shape(self, result)
  claim pictures_of(result) == pictures_of(self).with_item_at(position, picture)

  // Putting a picture back gives the arrangement that it came from.
  claim every earlier: Arrangement {
    if have_same_shape(earlier, self) and pictures_of(earlier) == pictures_of(result) {
      result == earlier
    }
  } by {
    shape_carries_over(earlier, self, result)
    same_shape_and_pictures(earlier, result)
  }

  proof keeps_shape(self, position, picture)
  @replaced(Part.single(position), _ => :single(picture))
}

// Makes the two halves of a group change places.
pub fn Arrangement.flipped(self, group: Part) -> Arrangement {
  require group.size() > 1
  claim is_flip(self, pictures_of(self)[group.start..group.end], result)

  proof flips_part(self, group.start, group.end)
  @replaced(group, found => {
    :pair(axis, first, second) = found else panic("only a group can be flipped")
    :pair(axis, second, first)
  })
}
