import ./pictures { Pixels }
import ./samples { Docking, beside, dock_at, landscape, over, picture, portrait }

const area = Rect { x: 100, y: 100, width: 5800, height: 2800 }

fn boxes(arrangement: Arrangement, gap: Units) -> List<(Int, Int, Int, Int)> {
  frames = solve(arrangement, area, gap) else panic("it should fit")
  frames.map(frame => (frame.rect.x, frame.rect.y, frame.rect.width, frame.rect.height))
}

test "one picture is as large as fits, in the middle" {
  expect boxes(:single(picture(1, 500, 500)), 40) == [(1600, 100, 2800, 2800)]
  expect boxes(:single(landscape(1)), 40) == [(900, 100, 4200, 2800)]
  expect boxes(:single(picture(1, 4000, 1000)), 40) == [(100, 775, 5800, 1450)]
}

test "a square is square when the width is what limits it" {
  narrow = Rect { x: 0, y: 0, width: 1000, height: 3000 }
  frames = solve(:single(picture(1, 500, 500)), narrow, 40) else panic("it should fit")
  expect frames[0].rect == Rect { x: 0, y: 1000, width: 1000, height: 1000 }
}

test "a portrait is as tall as the two landscapes beside it and their gap" {
  column = over(:single(landscape(2)), :single(landscape(3)))
  expect boxes(beside(:single(portrait(1)), column), 40)
    == [(1012, 100, 1867, 2800), (2919, 100, 2069, 1380), (2919, 1520, 2069, 1380)]
}

test "there's no layout if the gaps leave no room" {
  pair = over(:single(landscape(1)), :single(landscape(2)))
  expect solve(pair, area, 2798) is not none and solve(pair, area, 2799) is none
}

test "there's no layout if a picture would be less than a unit thick" {
  expect solve(:single(picture(1, 4_294_967_295, 1)), area, 0) is none
  expect solve(:single(picture(1, 1, 4_294_967_295)), area, 0) is none
}

// The textbook answer in fractions: a group's width is `slope * height + offset`.
fn width_line(arrangement: Arrangement, gap: F64) -> (F64, F64) {
  match arrangement {
    :single(only) => (F64(only.width) / F64(only.height), 0.0)
    :pair(axis, first, second) => {
      (a, b) = width_line(first, gap)
      (c, d) = width_line(second, gap)
      if axis == :across { return (a + c, b + d + gap) }
      slope = 1.0 / (1.0 / a + 1.0 / c)
      (slope, slope * (b / a + d / c - gap))
    }
  }
}

// The shortest side of any picture in that answer, which is negative if the gaps don't fit.
fn shortest_side(arrangement: Arrangement, gap: F64, max_width: F64, max_height: F64) -> F64 {
  (slope, offset) = width_line(arrangement, gap)
  height = min(max_height, (max_width - offset) / slope)
  width = slope * height + offset
  :pair(axis, first, second) = arrangement else return min(width, height)

  (width_limit, height_limit) = if axis == :across {
    (F64.infinity(), height)
  } else {
    (width, F64.infinity())
  }

  min(
    shortest_side(first, gap, width_limit, height_limit),
    shortest_side(second, gap, width_limit, height_limit),
  )
}

test "nested groups can squeeze a picture to nothing, however ordinary their shapes" {
  squeezed = beside(:single(picture(2, 2000, 2000)), :single(picture(3, 2000, 2000)))
  column = over(squeezed, :single(picture(5, 2000, 5086)))
  row = beside(beside(:single(picture(4, 5052, 2000)), column), :single(landscape(1)))
  whole = over(:single(picture(6, 2000, 5688)), row)
  expect solve(whole, area, 51) is none and shortest_side(whole, 51.0, 5800.0, 2800.0) < 1.0
  expect solve(whole, area, 50) is not none
}

// From 1:3 to 3:1, which covers what cameras take.
type Ordinary = Pixels where 2000 <= it <= 6000
type SmallGap = Units where it <= 60

test "ordinary pictures get the size that fractions give, unless one would be under 1 mm" (
  added: List<(Docking, Ordinary, Ordinary)>,
  gap: SmallGap,
) {
  var current = Arrangement.single(landscape(1))
  for index, (docking, width, height) in added.first_items(7) {
    current = dock_at(current, docking, picture(index + 2, width, height))
  }

  solved = solve(current, area, gap)
  expect solved is not none or shortest_side(current, F64(gap), 5800.0, 2800.0) < 10.0

  frames = solved else return
  width = F64(frames[frames.size - 1].rect.right() - frames[0].rect.x)
  height = F64(frames[frames.size - 1].rect.bottom() - frames[0].rect.y)
  expect width == 5800.0 or height == 2800.0

  // Each picture may round by half a unit each way.
  (slope, offset) = width_line(current, F64(gap))
  expect (slope * height + offset - width).abs() <= F64(frames.size) * (1.0 + slope) / 2.0 + 0.001
}
