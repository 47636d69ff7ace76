// Which pictures of a spread are on which page. Nothing here has a size.
import ./arrangement { Arrangement, Part, pictures_on }
import ./pictures { Shared }

pub type Page = left | right

pub fn Page.other(self) -> Page {
  if self == :left { :right } else { :left }
}

// A whole spread has one group across both pages, and a split one has a group on each. A group is
// none if its pages are blank.
pub type Grouping = whole(Arrangement?) | split(left: Arrangement?, right: Arrangement?)

// The left page's come first. A picture's position on the spread is its place in this list.
pub spec fn pictures_in(grouping: Grouping) -> [Shared] {
  match grouping {
    :whole(group) => pictures_on(group)
    :split(left, right) => pictures_on(left) + pictures_on(right)
  }
}

pub fn Grouping.is_split(self) -> Bool { self is :split(_, _) }

// A whole spread's group is on both pages.
pub fn Grouping.group_on(self, page: Page) -> read Arrangement? {
  match self {
    :whole(group) => group
    :split(left, right) => if page == :left { left } else { right }
  }
}

pub fn Grouping.with_group(self, page: Page, take group: Arrangement?) -> Grouping {
  match self {
    :whole(_) => :whole(group)
    :split(left, right) => if page == :left { :split(group, right) } else { :split(left, group) }
  }
}

// The position on the spread at which this page's group begins.
pub fn Grouping.start_of(self, page: Page) -> Size {
  if page == :right and self is :split(some(left), _) { left.count() } else { 0 }
}

// The page that has the picture at this position, or the left one if both are blank.
pub fn Grouping.page_at(self, position: Size) -> Page {
  if self is :split(_, some(_)) and position >= @start_of(:right) { :right } else { :left }
}

// Splits a whole spread, or makes a split one whole.
pub fn Grouping.toggled(self) -> Grouping {
  claim result.is_split() != @is_split()
  claim pictures_in(result) == pictures_in(self)

  match self {
    :whole(some(:pair(_, first, second))) => :split(first, second)
    :whole(lone) => :split(none, lone)
    :split(left, right) => :whole(side_by_side(left, right))
  }
}

// Docks a part of one page's group beside the other page's, on the side nearer the fold.
pub fn Grouping.moved(self, from: Page, part: Part) -> Grouping {
  require @is_split()
  claim result.is_split() and is_permutation(pictures_in(result), pictures_in(self))

  docked = @group_on(from) else panic("a blank page has no parts")
  (moving, staying) = (docked.only(part), docked.without(part))
  match from {
    :left => :split(staying, side_by_side(moving, @group_on(:right)))
    :right => :split(side_by_side(@group_on(:left), moving), staying)
  }
}

fn side_by_side(left: Arrangement?, right: Arrangement?) -> Arrangement? {
  claim pictures_on(result) == pictures_on(left) + pictures_on(right)

  Arrangement.pair(:across, left else return right, right else return left)
}
