// Changing the selected picture for the chosen one, with c.
import server/scenarios { HostProcess, read_file }
import ./album { Album }
import ./driver { Driver, screen_after, six_pictures, spreads_after }
import ./keys { PageCommand, down, left, up }
import ./layout
import ./pictures { Face }
import ./samples { landscape, picture }
import ./scenes {
  frames_after, launch, press, screen, warns_after, warns_on_quitting, with_list, with_wedding,
}
import ./setup { Setup }
import ./spread { Spread }

test "c docks the chosen picture as the selected one was, and selects it, as one edit" {
  expect spreads_after("rrb{left}c") == ["(1|(4/3))"]
  expect spreads_after("rrb{left}cr") == ["(1|((4|2)/3))"]
  expect spreads_after("rrbt{down}c") == ["1 + (2/5)"] and spreads_after("rrbt\tc") == ["4 + (2/3)"]
  expect spreads_after("rnrnr[c") == ["1", "4", "3"]
  expect spreads_after("rrbcu") == ["(1|(2/3))"] and spreads_after("rrbccu") == ["(1|(2/4))"]
}

// The numbers of the pictures that the unused list shows, in order.
fn listed_unused(program: HostProcess) -> List<Int> {
  screen(program).lines().filter_map(line => (try line.trim_prefix("│").words().first()).to_int())
}

test "c compares two pictures in one frame, whether or not a face is in the fold" with scenarios {
  with_wedding(() => {
    program = launch()
    with_kiss = frames_after(program, "{down.repeat(8)}rrr")
    press(program, "", "Face in the fold: #10")

    expect frames_after(program, "{left}{down}c")
      == [with_kiss[0], "family.jpg 206.4 87.5 187.3 124.9", with_kiss[2]]
    expect with_kiss[0].starts_with("vows.jpg 15.0 ")
    expect with_kiss[2].starts_with("confetti.jpg 397.7 ")
    press(program, "", "#13: 187.3 × 124.9 mm")
    expect not screen(program).contains("in the fold")
    expect listed_unused(program)[7..10] == [8, 10, 12]  // aisle, kiss and grandma-phone
    press(program, "", "2026-06-20 14:31")  // This is when the chosen picture was taken.

    expect frames_after(program, "c") == with_kiss
    press(program, "", "Face in the fold: #10")
    press(program, "", "2026-06-20 15:25")
  })
}

test "a change on one page leaves the other as it was" with scenarios {
  with_wedding(() => {
    program = launch()
    expect frames_after(program, "tr\tr\tc")
      == ["bride-mirror.jpg 55.0 15.0 180.0 270.0", "rings.jpg 325.0 63.3 260.0 173.4"]
    press(program, "", "Spread 1 of 1, split")
    press(program, "", "Exported 2 frames. 15 unused.")
    expect (read_file("album/unused.txt") else "").starts_with("dress.jpg\nbridesmaids.jpg\n")
  })
}

test "a picture of another shape isn't cropped: its group is resized, and the screen says so" {
  var driver = Driver(six_pictures())
  expect driver.press("rr{left}").contains("#1: 174.2 × 261.2 mm")
  screen = driver.press("c")
  expect screen.contains("#3: 283 × 188.7 mm")
  expect screen.contains("#3 has a different shape, so the layout was resized to fit.")
  expect driver.press("c").contains("#1: 174.2 × 261.2 mm")
  expect not screen_after("rrc").contains("resized")
}

test "a change to a low-resolution picture is flagged until it's changed back" with scenarios {
  list = """
    name,width,height,time,faces
    full.jpg,6000,4000,2026-06-20 14:03:00,
    proof.jpg,1500,1000,2026-06-20 14:03:01,
    """
  with_list(list, () => {
    program = launch()
    expect frames_after(program, "trc") == ["proof.jpg 15.0 63.3 260.0 173.4"]
    expect (read_file("album/frames.csv") else "").ends_with(",146,true,false\r\n")
    press(program, "", "146 dpi, proof.jpg")
    press(program, "", "Below 300 dpi: #2")
    press(program, "", "Exported 1 frame, 1 below 300 dpi. 1 unused.")
    expect warns_after(program, "c") and not screen(program).contains("Below 300 dpi")
  })
}

test "a change is one step to undo, puts the export out of date, and is saved" with scenarios {
  with_wedding(() => {
    program = launch()
    before = frames_after(program, "rr{down}b")
    expect warns_after(program, "{left}{down.repeat(4)}c")
    press(program, "", "#9: 199.5 × 133 mm")
    expect not warns_after(program, "u") and screen(program).contains("#2 rings")
    expect warns_after(program, "U") and warns_on_quitting(program)

    reopened = launch()
    press(reopened, "", "#9 vows")
    expect frames_after(reopened, "") == [before[0], "vows.jpg 292.2 15.0 199.5 133.0", before[2]]
    expect before[0].starts_with("dress.jpg 108.2 ")
    expect before[2].starts_with("bridesmaids.jpg 292.2 152.0 ")
  })
}

// A change that can't be made

test "c asks for one picture if a group, a blank page or a blank spread is selected" {
  keys = each("", "rrg", "tr\t", "rrbtg")
  expect screen_after("{keys}c").contains("Select one picture to change.")
  expect spreads_after("{keys}c") == spreads_after(keys)
  expect screen_after("cu").contains("There's nothing to undo.")
}

test "with no unused picture, c says so, unless it's a group that's selected" {
  album = Album.new([landscape(1), picture(2, 1500, 1000)])
  var driver = Driver(album)
  expect driver.press("rrc").contains("Every picture is already in the album.")
  expect driver.press("gc").contains("Select one picture to change.")
  expect driver.sketches() == ["(1|2)"]
  expect not driver.press("u").contains("nothing to undo") and driver.sketches() == ["1"]
}

test "a change that has no room is refused, and the same pictures stay selected and chosen" {
  var driver = Driver(six_pictures())
  _ = driver.press("rr{down.repeat(3)}")
  before = copy driver.app
  expect driver.press("c").contains("There's no room for #6 there.")
  driver.app.notice.clear()
  expect driver.app == before
}

// Any keys

// Some of these have the same proportions at another size, or nearly do, and one never has room.
const mixed_shapes = [
  (6000, 4000),
  (4000, 6000),
  (1500, 1000),
  (6016, 4016),
  (2, 3),
  (9000, 3000),
  (5472, 3648),
  (1, 100_000),
]

fn rects(spread: Spread) -> List<layout.Rect> { spread.frames.map(frame => frame.rect) }

test "after any keys, c trades just two pictures, and again gives back the same album" (
  commands: List<PageCommand>,
  choice: u8,
  gap: u8,
) {
  listed = List.filled_by(16, index => {
    (width, height) = mixed_shapes[index % mixed_shapes.size]
    picture(index + 1, width, height, [Face { x: 0, y: 0, width, height }])
  })

  var driver = Driver(Album.new(listed, Setup { gap: Int(gap) }))
  _ = driver.press("rnr" + commands.first_items(12).map(command => copy command.keys).join(""))
  unused = driver.app.album.unused()
  _ = driver.press(up.repeat(16) + down.repeat(choice % unused.size))
  (before, selected) = (copy driver.app, driver.selected_numbers())
  screen = driver.press("c")
  [number] = selected else {
    expect screen.contains("Select one picture to change.") and driver.app.album == before.album
    return
  }

  (outgoing, incoming) = (listed[number - 1], unused[choice % unused.size])
  has_same_shape = outgoing.width * incoming.height == outgoing.height * incoming.width
  if screen.contains("There's no room") {
    expect not has_same_shape and driver.app.album == before.album
    return
  }

  expect driver.app.spread().frames.map(frame => frame.picture)
    == before.spread().frames.map(frame => {
      if frame.picture == outgoing { incoming } else { frame.picture }
    })

  expect driver.selected_numbers() == [incoming.number]
  expect driver.app.album.unused()[driver.app.cursor] == outgoing

  has_moved = rects(driver.app.spread()) != rects(before.spread())
  expect not (has_same_shape and has_moved) and screen.contains("was resized") == has_moved

  _ = driver.press("c")
  expect driver.app.album == before.album and driver.app.cursor == before.cursor
  expect driver.selected_numbers() == selected
}
