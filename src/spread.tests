import ./layout { Rect }
import ./pictures { PixelOffset, Pixels }
import ./samples { beside, face_at, landscape, over, picture, portrait, solved, solved_pages }

// The picture prints from 100 to 500 mm, at two pixels to a unit. The fold is from 290 to 310 mm,
// which is its pixels 3800 to 4200.
fn is_folded(x: PixelOffset, width: Pixels, setup: Setup = Setup {}) -> Bool {
  faces = [Face { x, y: 0, width, height: 10 }]
  rect = Rect { x: 1000, y: 0, width: 4000, height: 2000 }
  has_face_in_fold(Frame { picture: picture(1, 8000, 4000, faces), rect }, setup)
}

test "a face may touch the fold, but not reach a pixel into it" {
  expect not is_folded(3700, 100) and is_folded(3700, 101)
  expect not is_folded(4200, 100) and is_folded(4199, 100)
}

test "a face that's inside the fold or spans it is in it" {
  expect is_folded(3900, 10) and is_folded(0, 8000)
}

test "a lay-flat album still has a crease" {
  flat = Setup { fold: 0 }
  expect is_folded(3999, 2, flat) and not is_folded(3900, 100, flat)
}

test "docking a picture moves its neighbor's face out of the fold" {
  centered = Arrangement.single(picture(1, 6000, 4000, [face_at(100), face_at(2800)]))
  expect solved(centered).folded() == [0]
  expect solved(beside(centered, :single(landscape(2)))).folded().is_empty()
}

test "each picture with a face in the fold is listed once, by its position" {
  couple = picture(7, 6000, 4000, [face_at(2700), face_at(2900)])
  guest = picture(5, 6000, 4000, [face_at(2800)])
  column =
    over(over(:single(landscape(9)), :single(couple)), over(:single(landscape(1)), :single(guest)))
  expect solved(column).folded() == [1, 3]
}

test "a picture is flagged when it's one pixel short either way" {
  ten_inches = Rect { x: 0, y: 0, width: 2540, height: 2540 }
  flags = [(3000, 3000), (2999, 3000), (3000, 2999)].map(
    ((width, height)) => is_low_resolution(
      Frame { picture: picture(1, width, height), rect: ten_inches },
      Setup {},
    )
  )
  expect flags == [false, true, true]
}

test "a small picture is flagged until it shares the pages" {
  small = Arrangement.single(picture(1, 3600, 2400))
  expect print_dpi(solved(small).frames[0]) == 225 and solved(small).low_resolution_count() == 1
  expect solved(beside(small, :single(landscape(2)))).low_resolution_count() == 0
}

test "a frame is too small when either side is a unit under 20 mm" {
  flags = [(200, 200), (199, 200), (200, 199), (5000, 199), (200, 2000)].map(((width, height)) => {
    is_too_small(Frame { picture: landscape(1), rect: Rect { x: 0, y: 0, width, height } })
  })

  expect flags == [false, true, true, true, false]
}

test "each page's group is as large as fits in its area, and centered there" {
  spread = solved_pages(:single(portrait(1)), :single(landscape(2)))
  expect spread.frames.map(frame => frame.rect) == [
    Rect { x: 550, y: 150, width: 1800, height: 2700 },
    Rect { x: 3250, y: 633, width: 2600, height: 1734 },
  ]
}

test "a page with no area has room only if it's blank" {
  narrow = Setup { page_width: 400 }
  lone = Arrangement.single(portrait(1))
  expect Spread.solve(narrow, :split(none, none)) == Spread.blank(narrow, is_split: true)
  expect Spread.solve(narrow, each(:split(lone, none), :split(none, lone))) is none
  expect Spread.solve(narrow, :whole(lone)) is not none
}

test "a face that fills its picture is out of the fold on a split spread, even with no margin" {
  face = Face { x: 0, y: 0, width: 6000, height: 4000 }
  (left, right) = (picture(1, 6000, 4000, [face]), picture(2, 6000, 4000, [face]))
  setup = Setup { margin: 0, fold: each(0, 1, 100, 2990) }
  expect solved_pages(:single(left), :single(right), setup).folded().is_empty()
}
