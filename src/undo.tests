// Undoing and redoing edits.
import server/scenarios
import ./album { Album }
import ./driver { Driver, screen_after, six_pictures, spreads_after }
import ./keys { Command }
import ./scenes { launch, placed_in, press, quit, save_after, with_wedding }

test "undo turns to the spread that it changes, and a new edit ends redo" {
  expect screen_after("rn[r]u").contains("Spread 1 of 2")
  expect screen_after("rn[ru]U").contains("Spread 1 of 2")
  expect spreads_after("rrDu") == ["(1|2)"]
  expect spreads_after("rrubU") == ["(1/2)"]
  expect screen_after("Du").contains("nothing to undo")
}

test "redo stops at the last edit" with scenarios {
  with_wedding(() => press(launch(), "ruUU", "There's nothing to redo."))
}

test "undo doesn't reach back past opening the album" with scenarios {
  with_wedding(() => {
    program = launch()
    program.type_text("rr")
    expect quit(program) == 0

    reopened = launch()
    _ = save_after(reopened, "u", "There's nothing to undo.")
    for label in ["#1 dress", "#2 rings"] { press(reopened, "", label) }
    expect placed_in("album.json") == "dress.jpg rings.jpg"
  })
}

type SingleKey = Command where it is not :set_dpi | :set_fold | :export

test "after any keys, each picture is placed once or unused, and undo retraces the edits" (
  commands: List<SingleKey>,
) {
  var driver = Driver(six_pictures()), at = 0
  var versions: List<Album> = [driver.app.album]
  for command in commands.first_items(40) {
    is_arranging = driver.app.mode is :arranging
    _ = driver.press(command.keys)
    album = driver.app.album
    if is_arranging and command is :undo {
      at = max(at - 1, 0)
    } else if is_arranging and command is :redo {
      at = min(at + 1, versions.size - 1)
    } else if album != versions[at] {
      at += 1
      versions.truncate(at)
      versions.push(album)
    }

    expect album == versions[at]
    placed = album.spreads.flat_map(spread => spread.frames.map(frame => frame.picture))
    expect (placed + album.unused()).map(each => each.number).sorted() == [1, 2, 3, 4, 5, 6]
  }
}
