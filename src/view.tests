import ./driver { Driver, screen_after, six_pictures, spreads_after, text_after }
import ./keys { Command, clear, down, escape, left, right }
import ./printer
import ./samples { face_at, landscape, picture, portrait }
import ./setup { Setup }

test "the list and the caption describe the pictures that the next key acts on" {
  screen = screen_after("r{down}r")
  expect screen.contains("#3: 391.8 × 261.2 mm, 388 dpi, p3")
  expect not screen.contains("1 ▮ p1") and screen.contains("4 ▬ p4")
  expect screen_after("r{down.repeat(3)}").contains("1200×800, 0 faces")

  shapes = [landscape(1), portrait(2), picture(3, 500, 500)]
  expect shapes.map(each => "{shape_mark(each.value)}") == ["▬", "▮", "■"]
}

test "a screen of any size can be drawn" (columns: u8, rows: u8) {
  var driver = Driver(six_pictures(), (Int(columns), Int(rows)))
  expect driver.press("rrb").lines().size <= rows
}

test "spreads are added after the current one, turned and deleted" {
  expect spreads_after("rnr[nr") == ["1", "3", "2"]
  expect spreads_after("rnr[[r]]b") == ["(1|3)", "(2/4)"]
  expect spreads_after("rnrD") == ["1"] and spreads_after("rD") == ["blank"]
  expect screen_after("rnr[").contains("Spread 1 of 2")
}

test "D deletes just this spread, and turns to the one that takes its place" {
  expect spreads_after("rnrnr[D") == ["1", "3"]
  expect spreads_after("rnrnr[Db") == ["1", "(3/2)"]
}

test "a selection doesn't carry over to another spread or version" {
  expect spreads_after("rrnrr[b") == ["((1/5)|2)", "(3|4)"]
  expect spreads_after("rrnrrDb") == ["((1/3)|2)"]
  expect spreads_after("rrxu{right}Ub") == ["(1/2)"]
}

test "every key is shown at 80 × 24" {
  expect screen_after("t").lines()[21..].map(line => copy line.trim_end()) == [
    "↑↓ choose  l r a b dock left/right/above/below",
    "←→ select  g group  x remove  c change  t split/join  Tab other page  m move",
    "[ ] turn  n D new/delete  u U undo/redo  s swaps  p setup  e export  q quit",
  ]
}

test "a new spread is of the current kind, and one that's turned to has its first picture selected" {
  expect spreads_after("tn") == ["blank + blank", "blank + blank"]
  expect spreads_after("tnt[]n") == ["blank + blank", "blank", "blank"]
  expect spreads_after("rtn[b") == ["blank + (1/2)", "blank + blank"]
  expect spreads_after("rtD") == ["blank"]
}

test "undo turns to the spread that it changes, and a new edit ends redo" {
  expect screen_after("rn[r]u").contains("Spread 1 of 2")
  expect screen_after("rn[ru]U").contains("Spread 1 of 2")
  expect spreads_after("rrDu") == ["(1|2)"]
  expect spreads_after("rrubU") == ["(1/2)"]
  expect screen_after("Du").contains("nothing to undo")
}

test "s previews swaps, Enter takes one and Esc leaves them" {
  var driver = Driver(six_pictures())
  expect driver.press("{down}r").contains("Face in the fold: #2. Press s for swaps.")
  preview = driver.press("s{down}{down}")
  expect preview.contains("Use #1 for #2") and preview.contains("┌#3 p3")
  expect not preview.contains("Face in the fold") and driver.sketches() == ["2"]

  expect driver.press(escape).contains("Face in the fold") and driver.sketches() == ["2"]
  expect not driver.press("s{down}{down}\r").contains("Face in the fold")
    and driver.sketches() == ["3"]
  expect driver.press("u").contains("Face in the fold")
}

test "a suggestion of several swaps names them all, and one undo takes them all back" {
  faced = List.filled_by(2, index => picture(index + 1, 6000, 4000, [face_at(2800)]))
  album = Album.new(faced + [landscape(3), landscape(4)])
  var driver = Driver(album, (120, 30))
  expect driver.press("rbs").contains("Use #3 for #1 + Use #4 for #2")
  expect not driver.press("q").contains("Swaps:") and driver.sketches() == ["(1/2)"]
  expect not driver.press("s{down}\r").contains("Face in the fold")
    and driver.sketches() == ["(3/4)"]
  expect driver.press("u").contains("Face in the fold") and driver.sketches() == ["(1/2)"]
}

test "taking the suggested split does just what t does" {
  var suggested = Driver(six_pictures()), pressed = Driver(six_pictures())
  keys = "{down}rr{left}l{right}" + each("", "g", right)
  expect suggested.press("{keys}s{down.repeat(3)}").contains("This is how it would look.")
  expect suggested.press("\r") == pressed.press("{keys}t")
  expect suggested.app == pressed.app and suggested.sketches() == ["(4|2) + 3"]
}

test "no key changes the album or turns the page while a swap is previewed" {
  key = each("l", "r", "a", "b", "x", "[", "]", "n", "D", "u", "U", "p", "t", "\t", "m", "c")
  expect spreads_after("rnrn[s{down}{key}\r") == ["1", "3", "blank"]
}

test "s says so when there's nothing to offer" {
  expect screen_after("rs").contains("No face is in the fold.")

  // These pages are too narrow to split.
  expect screen_after("rnrnrrr[p{clear}40\rs").contains("No swap was found")
}

test "a higher resolution flags more pictures, and can be undone" {
  var driver = Driver(six_pictures())
  screen = driver.press("rp{down.repeat(5)}{clear}600\r")
  expect screen.contains("Below 600 dpi: #1") and not screen.contains("Page setup")
  expect not driver.press("u").contains("Below")
}

test "each field of the setup shows and sets what its title says" {
  fields = [
    ("Width of one page (mm)", "300", "250"),
    ("Height (mm)", "300", "200"),
    ("Outer margin (mm)", "15", "7"),
    ("Gap between pictures (mm)", "4", "2.5"),
    ("Lost in the fold, per page (mm)", "10", "6"),
    ("Print resolution (dpi)", "300", "240"),
  ]
  var driver = Driver(six_pictures())
  _ = driver.press("p")
  for (title, starting, typed) in fields {
    expect text_after(driver.press(""), title).words().first() == starting
    expect text_after(driver.press("{clear}{typed}\t"), title).words().first() == typed
  }

  expect driver.press("\r").contains("250 × 200 mm pages, 240 dpi")
  expect driver.app.album.setup
    == Setup { page_width: 2500, page_height: 2000, margin: 70, gap: 25, fold: 60, dpi: 240 }
}

test "the setup opens with the album's values, and stays on the same spread" {
  var driver = Driver(six_pictures())
  expect driver.press("np{clear}250\r").contains("Spread 2 of 2")
  expect text_after(driver.press("p"), "Width of one page (mm)").words().first() == "250"
  expect screen_after("nrbp\t\t\t{clear}280\r").contains("on spread 2 wouldn't fit")
}

test "a setup that's refused stays open, and changes nothing" {
  var driver = Driver(six_pictures())
  expect driver.press("rbp{clear}wide\r").contains("The page width must be")
  expect driver.press("{clear}300\t\t\t{clear}280\r").contains("on spread 1 wouldn't fit")
  expect not driver.press(escape).contains("Page setup") and driver.app.album.setup.gap == 40
}

type SingleKey = Command where it is not :set_dpi | :set_fold | :export

test "after any keys, each picture is placed once or unused, and undo retraces the edits" (
  commands: List<SingleKey>,
) {
  var driver = Driver(six_pictures()), at = 0
  var versions: List<Album> = [driver.app.album]
  for command in commands.first_items(40) {
    is_arranging = driver.app.mode is :arranging
    _ = driver.press(command.keys)
    album = driver.app.album
    if is_arranging and command is :undo {
      at = max(at - 1, 0)
    } else if is_arranging and command is :redo {
      at = min(at + 1, versions.size - 1)
    } else if album != versions[at] {
      at += 1
      versions.truncate(at)
      versions.push(album)
    }

    expect album == versions[at]
    placed = album.spreads.flat_map(spread => spread.frames.map(frame => frame.picture))
    expect (placed + album.unused()).map(each => each.number).sorted() == [1, 2, 3, 4, 5, 6]
  }
}

test "a long name keeps its end in the list and the caption, and its beginning in the drawing" {
  listed = List.filled_by(8, index => {
    Frozen.of(Picture {
      ..landscape(index + 1).value,
      name: "2026-06-20_Smith-Jones_Wedding_041{index + 2}.jpg",
    })
  })

  var driver = Driver(Album.new(listed))
  screen = driver.press("rr")
  for number in 3..=8 {
    expect screen.contains("│{number} ▬ …edding_041{number + 1}.jpg │")
  }

  expect text_after(screen, "#2: ") == "283 × 188.7 mm, 538 dpi, …ith-Jones_Wedding_0413.jpg"
  expect screen.contains("┌#1 2026-06-20_Smith-Jo…┐")
  expect printer.unused_list(driver.app.album)
    .starts_with("2026-06-20_Smith-Jones_Wedding_0414.jpg\n")
}

// Pieces of a name that a terminal draws as one character, and how many columns each takes.
const characters = [("a", 1), ("7", 1), ("_", 1), ("e\u{301}", 1), ("婚", 2), ("👰🏽", 2)]

test "at any width, the list and the caption show a whole name, or all that fits of its end" (
  choices: List<u8>,
  extra_columns: u8,
  has_many: Bool,
) {
  parts = [("n", 1)] + choices.map(choice => characters[choice % characters.size])
  name = parts.map(part => copy part.0).join("")
  named = [1, 2].map(number => Frozen.of(Picture { ..landscape(number).value, name }))
  others = List.filled_by(if has_many { 30 } else { 0 }, index => landscape(index + 3))
  columns = 48 + Int(extra_columns) / 2
  var driver = Driver(Album.new(named + others), (columns, 24))
  screen = driver.press("r")

  // The list has a border on each side, and a column for its scroll bar.
  panel = screen.lines()[1].cut_text("╮").0.char_count() + 1
  row = if has_many { "│ 2 ▬ " } else { "│2 ▬ " }
  caption = "#1: 405 × 270 mm, 376 dpi, "
  for (title, room) in [
    (row, panel - 2 - row.char_count()),
    (caption, columns - panel - 1 - caption.char_count()),
  ] {
    is_whole = parts.sum(part => part.1) <= room
    var first = 0
    while not is_whole and 1 + parts[first..].sum(part => part.1) > room { first += 1 }

    shown = text_after(screen, title).cut_text("│").0.trim_suffix("┃").trim()
    expect shown
      == if is_whole { name } else { "…" + parts[first..].map(part => copy part.0).join("") }
  }
}
