import ./layout { Frame }
import ./pictures { PixelOffset }
import ./samples {
  Docking, beside, dock_if_room, face_at, landscape, over, picture, portrait, sketch, solved,
}
import ./setup { Setup }

fn with_face(number: Size, x: PixelOffset) -> Shared { picture(number, 6000, 4000, [face_at(x)]) }
fn centered(number: Size) -> Shared { with_face(number, 2800) }

fn offers(docked: Arrangement, unused: [Shared] = []) -> List<Text> {
  suggest(solved(docked), unused).map(suggestion => {
    steps = suggestion.swaps.map(swap => swap.description()).join(", ")
    "{steps}: {sketch(suggestion.spread.arrangement else panic("it has pictures"))}"
  })
}

fn row(left: Shared, middle: Shared, right: Shared) -> Arrangement {
  beside(:single(left), beside(:single(middle), :single(right)))
}

test "nothing is offered when the fold is clear" {
  expect offers(row(centered(1), landscape(2), centered(3)), [landscape(4)]).is_empty()
  expect suggest(Spread.blank(Setup {}), [landscape(4)]).is_empty()
}

test "swaps within the spread come first, and none trades one face for another" {
  expect offers(row(centered(1), centered(2), landscape(3)), [centered(4), landscape(5)])
    == ["Swap #2 and #3: (1|(3|2))", "Flip #1 #2 #3: ((2|3)|1)", "Use #5 for #2: (1|(5|3))"]
}

test "stand-ins are offered nearest in time first, but after any that print better" {
  unused = [landscape(2), picture(9, 600, 400), landscape(12)]
  expect offers(:single(centered(10)), unused)
    == ["Use #12 for #10: 12", "Use #2 for #10: 2", "Use #9 for #10: 9"]
}

test "a stand-in isn't offered if its shape would pull a neighbor's face into the fold" {
  docked = beside(:single(with_face(1, 5600)), :single(with_face(2, 4000)))
  expect offers(docked, [portrait(3)]).has("Use #3 for #1: (3|2)")

  pulled = beside(:single(with_face(1, 5600)), :single(with_face(2, 1500)))
  expect not offers(pulled, [portrait(3)]).has("Use #3 for #1: (3|2)")
}

test "a swap that clears two pictures is offered once" {
  docked = beside(:single(with_face(1, 5600)), :single(with_face(2, 0)))
  expect offers(docked) == ["Swap #1 and #2: (2|1)"]
}

test "when no one swap is enough, several are offered together" {
  docked =
    over(row(landscape(1), centered(2), centered(3)), row(centered(4), centered(5), centered(6)))
  expect offers(docked).is_empty()
  expect offers(docked, [landscape(7)]) == ["Swap #2 and #1, Use #7 for #5: ((2|(1|3))/(4|(7|6)))"]
}

test "one stand-in isn't used for two pictures" {
  docked = over(:single(centered(1)), :single(centered(2)))
  expect offers(docked, [landscape(3)]).is_empty()
  expect offers(docked, [landscape(3), landscape(4)]) == ["Use #3 for #1, Use #4 for #2: (3/4)"]
}

type FaceX = PixelOffset where it <= 3600
data Sample { is_portrait: Bool, faces: (FaceX?, FaceX?) }

fn Sample.picture(self, number: Size) -> Shared {
  faces = [@faces.0, @faces.1].filter_map(x => face_at(try x))
  picture(number, if @is_portrait { 4000 } else { 6000 }, 6000, faces)
}

// Measures in millimeters, with the fold from 290 to 310.
fn loses_a_face(frame: Frame) -> Bool {
  mm_per_pixel = F64(frame.rect.width) / 10.0 / F64(frame.picture.width)
  frame.picture.faces.any(face => {
    left = F64(frame.rect.x) / 10.0 + F64(face.x) * mm_per_pixel
    left < 309.999_999 and left + F64(face.width) * mm_per_pixel > 290.000_001
  })
}

test "a suggestion loses no face, and repeats no picture" (
  added: List<(Docking, Sample)>,
  spare: List<Sample>,
) {
  var docked = Arrangement.single(centered(1))
  for index, (docking, sample) in added.first_items(5) {
    docked = dock_if_room(docked, docking, sample.picture(index + 2))
  }

  unused = List.filled_by(min(spare.size, 3), index => spare[index].picture(index + 10))
  for suggestion in suggest(solved(docked), unused) {
    frames = suggestion.spread.frames
    expect not frames.any(frame => loses_a_face(frame))
    expect Set.of(frames.map(frame => frame.picture.number)).size == docked.count()
  }
}
