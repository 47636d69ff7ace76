import ./samples { beside, landscape, outline, over }

fn one() -> Arrangement { :single(landscape(1)) }
fn column() -> Arrangement { over(:single(landscape(2)), :single(landscape(3))) }

test "positions run through the left page and then the right" {
  grouping = Grouping.split(column(), one())
  expect [0, 1, 2].map(position => grouping.page_at(position)) == [:left, :left, :right]
  expect grouping.start_of(:left) == 0 and grouping.start_of(:right) == 2

  expect Grouping.split(none, one()).page_at(0) == :right
  expect Grouping.split(none, none).page_at(0) == :left
}

test "one page's group is replaced by itself" {
  grouping = Grouping.split(one(), none)
  expect outline(grouping.with_group(:right, column())) == "1 + (2/3)"
  expect outline(grouping.with_group(:left, none)) == "blank + blank"
}

test "a whole spread's group is on both pages" {
  page = each(Page.all)
  grouping = Grouping.whole(column())
  expect grouping.group_on(page) == column() and grouping.start_of(page) == 0
  expect outline(grouping.with_group(page, beside(one(), column()))) == "(1|(2/3))"
}

test "splitting gives each page a half of the outermost group, and a lone picture the right page" {
  expect outline(Grouping.whole(beside(one(), column())).toggled()) == "1 + (2/3)"
  expect outline(Grouping.whole(over(column(), one())).toggled()) == "(2/3) + 1"
  expect outline(Grouping.whole(one()).toggled()) == "blank + 1"
  expect outline(Grouping.whole(none).toggled()) == "blank + blank"
}

test "joining puts the left group beside the right, or leaves the only one alone" {
  expect outline(Grouping.split(column(), one()).toggled()) == "((2/3)|1)"
  expect outline(Grouping.split(column(), none).toggled()) == "(2/3)"
  expect outline(Grouping.split(none, column()).toggled()) == "(2/3)"
  expect outline(Grouping.split(none, none).toggled()) == "blank"
}

test "a part moves to the side of the other page's group that's nearer the fold" {
  expect outline(Grouping.split(column(), one()).moved(:left, Part.single(0))) == "3 + (2|1)"
  expect outline(Grouping.split(one(), column()).moved(:right, Part.single(1))) == "(1|3) + 2"
  expect outline(Grouping.split(one(), column()).moved(:left, Part.single(0)))
    == "blank + (1|(2/3))"
}

test "a group that moves to a blank page keeps its shape" {
  grouping = Grouping.split(none, beside(one(), column()))
  expect outline(grouping.moved(:right, Part { start: 1, end: 3 })) == "(2/3) + 1"
}
