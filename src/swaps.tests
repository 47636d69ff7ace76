import server/scenarios
import ./album { Album }
import ./driver { Driver, screen_after, six_pictures, spreads_after }
import ./flaws
import ./keys { clear, down, escape, left, right }
import ./layout { Frame }
import ./pictures { Face, PixelOffset }
import ./samples {
  Docking, beside, dock_if_room, face_at, landscape, outline, over, picture, portrait, solved,
}
import ./scenes { frames_after, launch, press, screen, with_wedding }
import ./setup { Setup }

fn with_face(number: Size, x: PixelOffset) -> Shared { picture(number, 6000, 4000, [face_at(x)]) }
fn centered(number: Size) -> Shared { with_face(number, 2800) }

fn offers(docked: Arrangement, unused: [Shared] = []) -> List<Text> {
  suggest(solved(docked), unused).map(suggestion => {
    steps = suggestion.swaps.map(swap => swap.description()).join(", ")
    "{steps}: {outline(suggestion.spread.grouping)}"
  })
}

fn row(first: Shared, middle: Shared, last: Shared) -> Arrangement {
  beside(:single(first), beside(:single(middle), :single(last)))
}

test "nothing is offered when the fold is clear" {
  expect offers(row(centered(1), landscape(2), centered(3)), [landscape(4)]).is_empty()
  expect suggest(Spread.blank(Setup {}), [landscape(4)]).is_empty()
}

test "swaps within the spread come first, and none trades one face for another" {
  expect offers(row(centered(1), centered(2), landscape(3)), [centered(4), landscape(5)]) == [
    "Swap #2 and #3: (1|(3|2))",
    "Flip #1 #2 #3: ((2|3)|1)",
    "Split into two pages: 1 + (2|3)",
    "Use #5 for #2: (1|(5|3))",
  ]
}

test "stand-ins are offered nearest in time first, but after any that print better" {
  unused = [landscape(2), picture(9, 600, 400), landscape(12)]
  expect offers(:single(centered(10)), unused) == [
    "Split into two pages: blank + 10",
    "Use #12 for #10: 12",
    "Use #2 for #10: 2",
    "Use #9 for #10: 9",
  ]
}

test "only the 50 unused pictures nearest in time stand in" {
  unused = List.filled_by(61, index => landscape(index + 1)).filter(each => each.number != 31)
  numbers = suggest(solved(:single(centered(31))), unused)
    .filter(suggestion => suggestion.swaps != [:split])
    .map(suggestion => suggestion.spread.frames[0].picture.number)
  expect numbers.size == 50 and numbers.min() == 6 and numbers.max() == 56
}

test "keeping the same pictures comes before printing well" {
  small = picture(2, 600, 400, [Face { x: 280, y: 100, width: 40, height: 50 }])
  expect offers(row(landscape(1), small, centered(3)), [landscape(4)])
    == ["Swap #2 and #1: (2|(1|3))", "Split into two pages: 1 + (2|3)", "Use #4 for #2: (1|(4|3))"]
}

test "a stand-in isn't offered if its shape would pull a neighbor's face into the fold" {
  docked = beside(:single(with_face(1, 5600)), :single(with_face(2, 4000)))
  expect offers(docked, [portrait(3)]).has("Use #3 for #1: (3|2)")

  pulled = beside(:single(with_face(1, 5600)), :single(with_face(2, 1500)))
  expect not offers(pulled, [portrait(3)]).has("Use #3 for #1: (3|2)")
}

test "a swap that clears two pictures is offered once" {
  docked = beside(:single(with_face(1, 5600)), :single(with_face(2, 0)))
  expect offers(docked) == ["Swap #1 and #2: (2|1)", "Split into two pages: 1 + 2"]
}

test "when no one swap is enough, several are offered together" {
  docked =
    over(row(landscape(1), centered(2), centered(3)), row(centered(4), centered(5), centered(6)))
  split = "Split into two pages: (1|(2|3)) + (4|(5|6))"
  expect offers(docked) == [split]
  expect offers(docked, [landscape(7)])
    == [split, "Swap #2 and #1, Use #7 for #5: ((2|(1|3))/(4|(7|6)))"]
}

test "one of several swaps may clear two pictures" {
  couple = beside(:single(with_face(1, 5600)), :single(with_face(2, 0)))
  expect offers(over(couple, :single(centered(3))), [landscape(4)])
    == ["Swap #1 and #2, Swap #3 and #2: ((3|1)/2)", "Split into two pages: (1|2) + 3"]
}

test "a picture that no swap helps at first is tried again after another has moved" {
  square = picture(5, 4000, 4000, [face_at(1800)])
  docked = over(
    :single(with_face(4, 3600)),
    over(row(with_face(3, 1800), centered(1), with_face(2, 1800)), :single(square)),
  )
  expect offers(docked) == [
    "Swap #5 and #3, Swap #1 and #2: (4/((5|(2|1))/3))",
    "Split into two pages: 4 + ((3|(1|2))/5)",
  ]
}

test "one stand-in isn't used for two pictures" {
  docked = over(:single(centered(1)), :single(centered(2)))
  expect offers(docked, [landscape(3)]) == ["Split into two pages: 1 + 2"]
  expect offers(docked, [landscape(3), landscape(4)])
    == ["Split into two pages: 1 + 2", "Use #3 for #1, Use #4 for #2: (3/4)"]
}

test "a split comes after the swaps that keep the same pictures, even if it prints better" {
  small = picture(1, 4500, 3000, [face_at(3000)])
  docked = beside(:single(small), :single(picture(2, 4000, 6000)))
  expect suggest(solved(docked), [])
      .map(each => (each.swaps[0].description(), each.spread.positions_with(:low_resolution).size))
    == [("Swap #1 and #2", 1), ("Split into two pages", 0)]
}

test "a split isn't offered if a page would have no room" {
  narrow = Spread.solve(Setup { page_width: 400 }, :whole(:single(centered(1))))
  suggestions = suggest(narrow else panic("it has room"), [landscape(2)])
  expect suggestions.map(each => each.swaps[0].description()) == ["Use #2 for #1"]
}

type FaceX = PixelOffset where it <= 3600
data Sample { is_portrait: Bool, faces: (FaceX?, FaceX?) }

fn Sample.picture(self, number: Size) -> Shared {
  faces = [@faces.0, @faces.1].filter_map(x => face_at(try x))
  picture(number, if @is_portrait { 4000 } else { 6000 }, 6000, faces)
}

// Measures in millimeters, with the fold from 290 to 310.
fn loses_a_face(frame: Frame) -> Bool {
  mm_per_pixel = F64(frame.rect.width) / 10.0 / F64(frame.picture.width)
  frame.picture.faces.any(face => {
    start = F64(frame.rect.x) / 10.0 + F64(face.x) * mm_per_pixel
    start < 309.999_999 and start + F64(face.width) * mm_per_pixel > 290.000_001
  })
}

test "a suggestion loses no face, and repeats no picture" (
  added: List<(Docking, Sample)>,
  spare: List<Sample>,
) {
  var docked = Arrangement.single(centered(1))
  for index, (docking, sample) in added.first_items(5) {
    docked = dock_if_room(docked, docking, sample.picture(index + 2))
  }

  unused = List.filled_by(min(spare.size, 3), index => spare[index].picture(index + 10))
  for suggestion in suggest(solved(docked), unused) {
    frames = suggestion.spread.frames
    expect not frames.any(frame => loses_a_face(frame))
    expect Set.of(frames.map(frame => frame.picture.number)).size == docked.count()
  }
}

// The rest is a slow model of the search, which knows pictures by their numbers.

fn exchanged(docked: Arrangement, one: Shared, other: Shared) -> Arrangement {
  match docked {
    :single(only) if only.number == one.number => :single(other)
    :single(only) if only.number == other.number => :single(one)
    :single(_) => docked
    :pair(axis, first, second) =>
      :pair(axis, exchanged(first, one, other), exchanged(second, one, other))
  }
}

fn flips_around(docked: Arrangement, moving: Shared) -> List<Arrangement> {
  :pair(axis, first, second) = docked else return []
  if not docked.pictures().has(moving) { return [] }

  var flips: List<Arrangement> = [:pair(axis, second, first)]
  for inner in flips_around(first, moving) { flips.push(:pair(axis, inner, second)) }
  for inner in flips_around(second, moving) { flips.push(:pair(axis, first, inner)) }
  flips
}

fn layouts_after_one_swap(before: Spread, unused: [Shared]) -> List<List<Frame>> {
  :whole(some(docked)) = before.grouping else return []
  var tried = List<Arrangement>()
  for frame in before.frames.filter(each => flaws.has_face_in_fold(each, before.setup)) {
    tried.append(flips_around(docked, frame.picture))
    for other in docked.pictures() + unused { tried.push(exchanged(docked, frame.picture, other)) }
  }

  var groupings = tried.map(each => Grouping.whole(each))
  if not before.positions_with(:face_in_fold).is_empty() {
    groupings.push(match docked {
      :single(_) => :split(none, docked)
      :pair(_, first, second) => :split(first, second)
    })
  }

  groupings
    .filter_map(each => Spread.solve(before.setup, each))
    .filter(after => after.positions_with(:face_in_fold).is_empty())
    .map(after => after.frames)
}

type SmallPage = Int where 300 <= it <= 900

test "every single swap that clears the fold is offered once, under any setup" (
  added: List<(Docking, Sample)>,
  spare: List<Sample>,
  page_width: SmallPage,
  page_height: SmallPage,
  fold: u8,
) {
  setup = Setup { page_width, page_height, margin: 20, gap: 5, fold: fold / 8 }
  var docked = Arrangement.single(centered(1))
  for index, (docking, sample) in added.first_items(4) {
    docked = dock_if_room(docked, docking, sample.picture(index + 2), setup)
  }

  before = Spread.solve(setup, :whole(docked)) else panic("it has room")
  unused = List.filled_by(min(spare.size, 2), index => spare[index].picture(index + 10))
  expected = layouts_after_one_swap(before, unused)
  offered =
    suggest(before, unused).filter(each => each.swaps.size == 1).map(each => each.spread.frames)
  expect offered.all(frames => expected.has(frames))
  expect expected.all(frames => offered.count(each => each == frames) == 1)
}

// Previewing and taking a suggestion on the screen

test "s previews swaps, Enter takes one and Esc leaves them" {
  var driver = Driver(six_pictures())
  expect driver.press("{down}r").contains("Face in the fold: #2. Press s for swaps.")
  preview = driver.press("s{down}{down}")
  expect preview.contains("Use #1 for #2") and preview.contains("┌#3 p3")
  expect not preview.contains("Face in the fold") and driver.sketches() == ["2"]

  expect driver.press(escape).contains("Face in the fold") and driver.sketches() == ["2"]
  expect not driver.press("s{down}{down}\r").contains("Face in the fold")
    and driver.sketches() == ["3"]
  expect driver.press("u").contains("Face in the fold")
}

test "a suggestion of several swaps names them all, and one undo takes them all back" {
  faced = List.filled_by(2, index => picture(index + 1, 6000, 4000, [face_at(2800)]))
  album = Album.new(faced + [landscape(3), landscape(4)])
  var driver = Driver(album, (120, 30))
  expect driver.press("rbs").contains("Use #3 for #1 + Use #4 for #2")
  expect not driver.press("q").contains("Swaps:") and driver.sketches() == ["(1/2)"]
  expect not driver.press("s{down}\r").contains("Face in the fold")
    and driver.sketches() == ["(3/4)"]
  expect driver.press("u").contains("Face in the fold") and driver.sketches() == ["(1/2)"]
}

test "s says so when there's nothing to offer" {
  expect screen_after("rs").contains("No face is in the fold.")

  // These pages are too narrow to split.
  expect screen_after("rnrnrrr[p{clear}40\rs").contains("No swap was found")
}

test "no key changes the album or turns the page while a swap is previewed" {
  key = each("l", "r", "a", "b", "x", "[", "]", "n", "D", "u", "U", "p", "t", "\t", "m", "c")
  expect spreads_after("rnrn[s{down}{key}\r") == ["1", "3", "blank"]
}

test "a split is offered after the swaps that keep the same pictures" with scenarios {
  with_wedding(() => {
    program = launch()
    press(program, "{down.repeat(8)}rrrs", "Swaps:")
    expected = [
      "Swap #10 and #9",
      "Swap #10 and #11",
      "Flip #9 #10 #11",
      "Split into two pages",
      "Use #13 for #10",
    ]
    for row, title in expected {
      expect screen(program).lines()[row + 2].starts_with("│{title}")
    }
  })
}

test "a lone portrait's first suggestion puts it on the right page" with scenarios {
  with_wedding(() => {
    program = launch()
    expect frames_after(program, "{down}{down}rs\r") == ["bride-mirror.jpg 365.0 15.0 180.0 270.0"]
    press(program, "\t", "The left page is blank.")
  })
}

test "taking the suggested split does just what t does" {
  var suggested = Driver(six_pictures()), pressed = Driver(six_pictures())
  keys = "{down}rr{left}l{right}" + each("", "g", right)
  expect suggested.press("{keys}s{down.repeat(3)}").contains("This is how it would look.")
  expect suggested.press("\r") == pressed.press("{keys}t")
  expect suggested.app == pressed.app and suggested.sketches() == ["(4|2) + 3"]
}
