// Choosing an unused picture, selecting on the spread, docking and removing.
import server/scenarios
import ./album { Album }
import ./driver { Driver, screen_after, six_pictures, spreads_after }
import ./keys { down, left, page_down, page_up, right }
import ./samples { picture, portrait }
import ./scenes { launch, placed_in, save_after, with_wedding }

// Docking

test "each picture docks against the one before it" {
  expect spreads_after("rrb") == ["(1|(2/3))"]
  expect spreads_after("\ral") == ["((3|2)/1)"]
  expect screen_after("rrb").contains("Unused: 3")
}

test "a picture that has no room is refused, until the next key" {
  var driver = Driver(six_pictures())
  expect driver.press("{down.repeat(5)}r").contains("There's no room for #6 there.")
  expect driver.sketches() == ["blank"] and not driver.press("g").contains("no room")
}

test "there's nothing to dock when the list is empty" {
  var driver = Driver(Album.new([]))
  expect driver.press("g{left}xr").contains("Every picture is already in the album.")
}

// Choosing and selecting

test "the arrows choose the picture and what it docks against" {
  expect spreads_after("rr{left}{down}b") == ["((1/4)|2)"]
  expect spreads_after("rr{right}b") == ["((1/3)|2)"]
}

test "Page Down and Page Up choose a screenful further on or back" with scenarios {
  (keys, caption, name) = each(
    (copy page_down, "#14: 405 × 270 mm", "orchard.jpg"),
    (page_down.repeat(2), "#17: ", "sparklers.jpg"),
    (page_down.repeat(2) + page_up, "#4: ", "bridesmaids.jpg"),
  )

  with_wedding(() => {
    _ = save_after(launch(), "{keys}r", caption)
    expect placed_in("album.json") == name
  })
}

test "the choice stops at the end of the list" with scenarios {
  with_wedding(() => {
    caption = "#16: 259 × 172.7 mm, 588 dpi, first-dance.jpg"
    _ = save_after(launch(), "{down.repeat(20)}rr", caption)
    expect placed_in("album.json") == "sparklers.jpg first-dance.jpg"
  })
}

test "g selects the groups around a picture in turn" {
  expect spreads_after("rrbgr") == ["(1|((2/3)|4))"]
  expect spreads_after("rrbggb") == ["((1|(2/3))/4)"]
  expect spreads_after("rrbgggr") == ["(1|(2/(3|4)))"]
  expect screen_after("rg").contains("#1: 180 × 270 mm, 564 dpi, p1")
  expect screen_after("rrg").contains("Group of 2: 570 × 261.2 mm")
}

test "an arrow steps past a whole group" {
  expect spreads_after("rrbg{left}b") == ["((1/4)|(2/3))"]
  expect spreads_after("rrb{left}g{right}b") == ["((1/4)|(2/3))"]
}

// Removing

test "x takes a picture off, ready to be docked somewhere else" {
  expect spreads_after("rrb{right}xb") == ["((2/1)/3)"]
  expect spreads_after("rrbgx") == ["1"] and spreads_after("rx") == ["blank"]
}

test "after x, the cursor is on that picture and the one before it is selected" {
  expect spreads_after("{down.repeat(3)}rxr") == ["4"]
  expect spreads_after("rrrxb") == ["(1|(2/3))"]
}

test "x is refused if a picture that stays would have no room" {
  album = Album.new([picture(1, 6000, 1000), portrait(2), picture(3, 1, 4000)])
  var driver = Driver(album)
  expect driver.press("rbgr{left}x").contains("The other pictures wouldn't fit without that.")
  expect driver.sketches() == ["((1/2)|3)"]
}
