import ./pictures { Face }
import ./samples { landscape, picture, portrait, solved_pages }

test "each page's group is as large as fits in its area, and centered there" {
  spread = solved_pages(:single(portrait(1)), :single(landscape(2)))
  expect spread.frames.map(frame => frame.rect) == [
    Rect { x: 550, y: 150, width: 1800, height: 2700 },
    Rect { x: 3250, y: 633, width: 2600, height: 1734 },
  ]
}

test "a page with no area has room only if it's blank" {
  narrow = Setup { page_width: 400 }
  lone = Arrangement.single(portrait(1))
  expect Spread.solve(narrow, :split(none, none)) == Spread.blank(narrow, is_split: true)
  expect Spread.solve(narrow, each(:split(lone, none), :split(none, lone))) is none
  expect Spread.solve(narrow, :whole(lone)) is not none
}

test "a face that fills its picture is out of the fold on a split spread, even with no margin" {
  face = Face { x: 0, y: 0, width: 6000, height: 4000 }
  (left, right) = (picture(1, 6000, 4000, [face]), picture(2, 6000, 4000, [face]))
  setup = Setup { margin: 0, fold: each(0, 1, 100, 2990) }
  expect solved_pages(:single(left), :single(right), setup).positions_with(:face_in_fold).is_empty()
}
