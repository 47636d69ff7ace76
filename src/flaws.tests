import ./arrangement { Arrangement }
import ./layout { Rect }
import ./pictures { PixelOffset, Pixels }
import ./samples { beside, face_at, landscape, over, picture, solved }

// The picture prints from 100 to 500 mm, at two pixels to a unit. The fold is from 290 to 310 mm,
// which is its pixels 3800 to 4200.
fn is_folded(x: PixelOffset, width: Pixels, setup: Setup = Setup {}) -> Bool {
  faces = [Face { x, y: 0, width, height: 10 }]
  rect = Rect { x: 1000, y: 0, width: 4000, height: 2000 }
  has_face_in_fold(Frame { picture: picture(1, 8000, 4000, faces), rect }, setup)
}

test "a face may touch the fold, but not reach a pixel into it" {
  expect not is_folded(3700, 100) and is_folded(3700, 101)
  expect not is_folded(4200, 100) and is_folded(4199, 100)
}

test "a face that's inside the fold or spans it is in it" {
  expect is_folded(3900, 10) and is_folded(0, 8000)
}

test "a lay-flat album still has a crease" {
  flat = Setup { fold: 0 }
  expect is_folded(3999, 2, flat) and not is_folded(3900, 100, flat)
}

test "docking a picture moves its neighbor's face out of the fold" {
  centered = Arrangement.single(picture(1, 6000, 4000, [face_at(100), face_at(2800)]))
  expect solved(centered).positions_with(:face_in_fold) == [0]
  expect solved(beside(centered, :single(landscape(2)))).positions_with(:face_in_fold).is_empty()
}

test "each picture with a face in the fold is listed once, by its position" {
  couple = picture(7, 6000, 4000, [face_at(2700), face_at(2900)])
  guest = picture(5, 6000, 4000, [face_at(2800)])
  column =
    over(over(:single(landscape(9)), :single(couple)), over(:single(landscape(1)), :single(guest)))
  expect solved(column).positions_with(:face_in_fold) == [1, 3]
}

test "a picture is flagged when it's one pixel short either way" {
  ten_inches = Rect { x: 0, y: 0, width: 2540, height: 2540 }
  flags = [(3000, 3000), (2999, 3000), (3000, 2999)].map(
    ((width, height)) => is_low_resolution(
      Frame { picture: picture(1, width, height), rect: ten_inches },
      Setup {},
    )
  )
  expect flags == [false, true, true]
}

test "a small picture is flagged until it shares the pages" {
  small = Arrangement.single(picture(1, 3600, 2400))
  expect print_dpi(solved(small).frames[0]) == 225
    and solved(small).positions_with(:low_resolution).size == 1
  expect solved(beside(small, :single(landscape(2)))).positions_with(:low_resolution).size == 0
}

test "a frame is too small when either side is a unit under 20 mm" {
  flags = [(200, 200), (199, 200), (200, 199), (5000, 199), (200, 2000)].map(((width, height)) => {
    is_too_small(Frame { picture: landscape(1), rect: Rect { x: 0, y: 0, width, height } })
  })

  expect flags == [false, true, true, true, false]
}
