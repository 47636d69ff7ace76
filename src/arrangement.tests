import ./samples { Docking, beside, dock_at, landscape, over, sketch }

const right_column = Part { start: 1, end: 3 }

fn three() -> Arrangement {
  beside(:single(landscape(1)), over(:single(landscape(2)), :single(landscape(3))))
}

test "a picture docks on any side of a picture" {
  docked = Side.all.map(side => sketch(three().docked(Part.single(1), side, landscape(4))))
  expect docked == ["(1|((4|2)/3))", "(1|((2|4)/3))", "(1|((4/2)/3))", "(1|((2/4)/3))"]
}

test "a picture docks against a whole group" {
  expect sketch(three().docked(right_column, :right, landscape(4))) == "(1|((2/3)|4))"
  expect sketch(three().docked(Part { start: 0, end: 3 }, :below, landscape(4))) == "((1|(2/3))/4)"
}

test "the groups around a picture go from the inside out" {
  expect three().parts_around(2) == [Part.single(2), right_column, Part { start: 0, end: 3 }]
  expect three().parts_around(0) == [Part.single(0), Part { start: 0, end: 3 }]
}

test "when a part is removed, its neighbor takes the room" {
  expect three().without(Part.single(1)).map(rest => sketch(rest)) == "(1|3)"
  expect three().without(right_column).map(rest => sketch(rest)) == "1"
  expect three().without(Part { start: 0, end: 3 }) is none
}

test "a picture is replaced, and a group is flipped" {
  expect sketch(three().with_picture(2, landscape(9))) == "(1|(2/9))"
  expect sketch(three().flipped(right_column)) == "(1|(3/2))"
}

test "removing the picture that was just docked undoes it" (dockings: List<Docking>) {
  var current = three()
  for index, docking in dockings.first_items(30) {
    added = landscape(index + 4)
    next = dock_at(current, docking, added)
    position = next.pictures().find(added) else panic("it was docked")
    expect next.without(Part.single(position)) == current
    current = next
  }
}
