// Split spreads: splitting and joining, selecting and docking on each page, and moving between
// them.
import server/scenarios
import ./album { Album }
import ./driver { Driver, screen_after, spreads_after }
import ./grouping { Page }
import ./keys { PageCommand, clear, down, left, right }
import ./layout
import ./samples { picture, portrait, solved_pages }
import ./scenes { frames_after, launch, press, screen, warns_after, with_wedding }
import ./setup { Setup }
import ./spread { Spread }

// Splitting and joining

test "t splits a spread and joins it, each as one edit, and the header says which it is" {
  expect spreads_after("rrbt") == ["1 + (2/3)"] and spreads_after("rbtt") == ["(1|2)"]
  expect spreads_after("rbtu") == ["(1/2)"] and spreads_after("rbttu") == ["1 + 2"]
  expect screen_after("").contains("Spread 1 of 1, whole")
  expect screen_after("t").contains("Spread 1 of 1, split")
  expect screen_after("tu").contains("Spread 1 of 1, whole")
}

test "splitting takes the kiss out of the fold, until it's undone or joined again" with scenarios {
  key = each("u", "t")
  with_wedding(() => {
    program = launch()
    whole = frames_after(program, "{down.repeat(8)}rrr")
    expect whole[1].starts_with("kiss.jpg 206.4 ")
    press(program, "", "Face in the fold: #10")

    expect warns_after(program, "t") and not screen(program).contains("Face in the fold")
    press(program, "", "#11: 128 × 85.4 mm")
    expect not warns_after(program, key) and frames_after(program, "") == whole
    expect frames_after(program, "t") == [
      "vows.jpg 15.0 63.3 260.0 173.4",
      "kiss.jpg 325.0 107.3 128.0 85.4",
      "confetti.jpg 457.0 107.3 128.0 85.4",
    ]
  })
}

test "after t, the old selection's first picture is selected, or else the left page" {
  expect spreads_after("rrbtr") == ["1 + (2/(3|4))"]
  expect spreads_after("rrbgtr") == ["1 + ((2|4)/3)"]
  expect spreads_after("rrbggtr") == ["(1|4) + (2/3)"]
  expect spreads_after("rrbtgtr") == ["(1|((2|4)/3))"]
  expect spreads_after("t" + each("l", "r", "a", "b", "\r")) == ["1 + blank"]
}

test "joining with a blank page selected selects the first picture" {
  expect spreads_after("trr\ttb") == ["((1/3)|2)"]
}

test "t is refused if a group would have no room" {
  var narrow = Driver(Album.new([portrait(1)], Setup { page_width: 400 }))
  expect narrow.press("rt").contains("There's no room for these pictures on separate pages.")
  expect narrow.sketches() == ["1"]

  album = Album.new([portrait(1), portrait(2)], Setup { gap: 5700 })
  split = solved_pages(:single(portrait(1)), :single(portrait(2)), album.setup)
  var gapped = Driver(album.spliced(0, 1, [split]))
  expect gapped.press("t").contains("There's no room for the two pages' pictures as one group.")
  expect gapped.sketches() == ["1 + 2"]
}

test "a spread stays whole if its pages are too narrow to split" with scenarios {
  with_wedding(() => {
    program = launch()
    press(program, "rp{clear}40\rt", "There's no room for these pictures on separate pages.")
    press(program, "", "Spread 1 of 1, whole")
  })
}

// Working on one page

test "the arrows run through both pages, and g stops at the page's group" {
  expect spreads_after("rrbt{right}b") == ["(1/4) + (2/3)"]
  expect spreads_after("rrbt{right}{right}r") == ["1 + ((2|4)/3)"]
  expect spreads_after("rrbtg{left}b") == ["(1/4) + (2/3)"]
  expect spreads_after("rrbtgr") == ["1 + ((2/3)|4)"]
  expect spreads_after("rrbtggr") == ["1 + (2/(3|4))"]
}

test "from a blank page, the arrows go to the first picture or the last" {
  expect spreads_after("rrbt{right}x{right}r") == ["blank + ((2|1)/3)"]
  expect spreads_after("rrbt{right}x{left}r") == ["blank + (2/(3|1))"]
  expect spreads_after("t{left}{right}r") == ["1 + blank"]
}

test "Tab selects the other page's first picture, or that page if it's blank" {
  expect spreads_after("rrbt\tb") == ["(1/4) + (2/3)"]
  expect spreads_after("rrbtg\t\tr") == ["1 + ((2|4)/3)"]
  expect spreads_after("t\t" + each("l", "r", "a", "b")) == ["blank + 1"]
}

test "the screen shows which blank page is selected" {
  (keys, page) = each(("t", "left"), ("t\t", "right"), ("rt\t", "left"), ("rtx", "right"))
  screen = screen_after(keys)
  expect screen.contains("The {page} page is blank.") and screen.contains("╔Blank page")
  expect screen.count("╔") == 1
  expect not screen_after("rt").contains("lank") and not screen_after("").contains("lank")
}

test "on a whole spread, Tab and m change nothing, and say to press t" {
  key = each("\t", "m")
  expect screen_after(each("", "rr") + key).contains("Press t to split")
  expect spreads_after("rrbg{key}r") == spreads_after("rrbgr")
}

test "x leaves the selection on its page, even if that's now blank" {
  expect spreads_after("rrbt{left}xr") == ["1 + (3|2)"]
  expect spreads_after("rrtx") == ["1 + blank"] and spreads_after("rrtxgxb") == ["1 + 2"]
  expect spreads_after("rtxr") == ["blank + 1"]
}

test "each page is filled and emptied without moving the other's pictures" with scenarios {
  with_wedding(() => {
    program = launch()
    dress = "dress.jpg 55.0 15.0 180.0 270.0"
    expect frames_after(program, "tr\tr") == [dress, "rings.jpg 325.0 63.3 260.0 173.4"]
    expect frames_after(program, "b")[..2] == [dress, "rings.jpg 393.6 15.0 122.8 81.9"]
    expect frames_after(program, "gx") == [dress]
    press(program, "", "The right page is blank.")
    press(program, "", "Exported 1 frame. 16 unused.")
  })
}

test "a page's area follows the setup, which is refused if it leaves no room" with scenarios {
  with_wedding(() => {
    program = launch()
    expect frames_after(program, "trp\t\t\t\t{clear}30\r") == ["dress.jpg 45.0 15.0 180.0 270.0"]
    expect frames_after(program, "p{clear}50\t\t\t\t{clear}10\r")
      == ["dress.jpg 15.0 142.5 10.0 15.0"]
    press(program, "", "Under 20 mm: #1")
    press(program, "p{clear}40\r", "The pictures on spread 1 wouldn't fit.")
  })
}

// Moving to the other page

test "m moves the selection to the other page as one edit, and it stays selected" {
  expect spreads_after("rrbtm") == ["(1|3) + 2"] and spreads_after("rrbtmb") == ["(1|(3/4)) + 2"]
  expect spreads_after("rrbtgmb") == ["(1|((2/3)/4)) + blank"]
  expect spreads_after("rrbt\tmb") == ["blank + ((1/4)|(2/3))"]
  expect spreads_after("rrbtmu") == ["1 + (2/3)"]
}

test "pictures move between the pages, one undo at a time" with scenarios {
  with_wedding(() => {
    program = launch()
    moved_once = frames_after(program, "{down.repeat(8)}trbbm")
    expect moved_once == [
      "vows.jpg 45.2 15.0 199.5 133.0",
      "kiss.jpg 45.2 152.0 199.5 133.0",
      "confetti.jpg 325.0 63.3 260.0 173.4",
    ]
    expect frames_after(program, "\tm") == [
      "kiss.jpg 15.0 63.3 260.0 173.4",
      "vows.jpg 325.0 107.3 128.0 85.4",
      "confetti.jpg 457.0 107.3 128.0 85.4",
    ]
    expect frames_after(program, "u") == moved_once
  })
}

test "on a blank page, m does nothing" {
  expect screen_after("rt\tm") == screen_after("rt\t")
  expect spreads_after("rt\tmu") == ["1"]
}

test "m is refused if either page's group would have no room" {
  pair = Album.new([portrait(1), portrait(2)], Setup { gap: 2600 })
  var gapped = Driver(pair)
  expect gapped.press("rrtm").contains("There's no room for that on the left page.")
  expect gapped.sketches() == ["1 + 2"]

  album = Album.new([picture(1, 6000, 1000), portrait(2), picture(3, 1, 4000)])
  var driver = Driver(album)
  expect driver.press("trbgr{left}m").contains("The other pictures wouldn't fit without that.")
  expect driver.sketches() == ["((1/2)|3) + blank"]
}

// Any keys

fn placed_numbers(spread: Spread) -> List<Size> {
  spread.frames.map(frame => frame.picture.number).sorted()
}

// Tells a frame's page by where it's printed.
fn printed_on(spread: Spread, page: Page) -> List<layout.Frame> {
  spread.frames.filter(frame => (frame.rect.x < spread.setup.page_width) == (page == :left))
}

type SmallPage = Int where 200 <= it <= 900

test "after any keys, a split spread's pictures keep to their pages, and none is lost or moved" (
  commands: List<PageCommand>,
  page_width: SmallPage,
  margin: u8,
  fold: u8,
  gap: u8,
) {
  setup = Setup { page_width, page_height: 600, margin: margin / 3, fold: fold / 2, gap: Int(gap) }
  shapes = [(6000, 4000), (4000, 6000), (9000, 3000)]
  listed = List.filled_by(12, index => picture(index + 1, shapes[index % 3].0, shapes[index % 3].1))
  var driver = Driver(Album.new(listed, setup))
  _ = driver.press("t")
  for command in commands.first_items(30) {
    (before, selected) = (copy driver.app.spread(), driver.selected_numbers())
    other_page = Page.all.first_where(page => {
      driver.app.selected_page() != page
        and not printed_on(before, page).any(frame => selected.has(frame.picture.number))
    })

    _ = driver.press(command.keys)
    after = driver.app.spread()
    if command is :move | :split_or_join { expect placed_numbers(after) == placed_numbers(before) }
    if command is :move { expect driver.selected_numbers() == selected }
    if command is :split_or_join and after != before and not selected.is_empty() {
      expect driver.selected_numbers() == [selected[0]]
    }

    if not after.grouping.is_split() { continue }
    if command is not :move | :split_or_join {
      page = other_page else panic("the selection is on just one page")
      expect printed_on(after, page) == printed_on(before, page)
    }

    for frame in after.frames {
      (near, far) = (frame.rect.x - page_width, frame.rect.right() - page_width)
      expect near >= setup.fold + setup.margin or -far >= setup.fold + setup.margin
      expect max(near.abs(), far.abs()) <= page_width - setup.margin
      expect frame.rect.y >= setup.margin and frame.rect.bottom() <= 600 - setup.margin
    }
  }
}
