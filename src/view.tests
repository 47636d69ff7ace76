// The unused list, the caption and the key hints. warnings.tests has the rest of the screen.
import ./driver { Driver, screen_after, six_pictures, text_after }
import ./keys { down }
import ./printer
import ./samples { landscape, picture, portrait }

test "the list and the caption describe the pictures that the next key acts on" {
  screen = screen_after("r{down}r")
  expect screen.contains("#3: 391.8 × 261.2 mm, 388 dpi, p3")
  expect not screen.contains("1 ▮ p1") and screen.contains("4 ▬ p4")
  expect screen_after("r{down.repeat(3)}").contains("1200×800, 0 faces")

  shapes = [landscape(1), portrait(2), picture(3, 500, 500)]
  expect shapes.map(each => "{shape_mark(each.value)}") == ["▬", "▮", "■"]
}

test "a screen of any size can be drawn" (columns: u8, rows: u8) {
  var driver = Driver(six_pictures(), (Int(columns), Int(rows)))
  expect driver.press("rrb").lines().size <= rows
}

test "every key is shown at 80 × 24" {
  expect screen_after("t").lines()[21..].map(line => copy line.trim_end()) == [
    "↑↓ choose  l r a b dock left/right/above/below",
    "←→ select  g group  x remove  c change  t split/join  Tab other page  m move",
    "[ ] turn  n D new/delete  u U undo/redo  s swaps  p setup  e export  q quit",
  ]
}

test "a long name keeps its end in the list and the caption, and its beginning in the drawing" {
  listed = List.filled_by(8, index => {
    Frozen.of(Picture {
      ..landscape(index + 1).value,
      name: "2026-06-20_Smith-Jones_Wedding_041{index + 2}.jpg",
    })
  })

  var driver = Driver(Album.new(listed))
  screen = driver.press("rr")
  for number in 3..=8 {
    expect screen.contains("│{number} ▬ …edding_041{number + 1}.jpg │")
  }

  expect text_after(screen, "#2: ") == "283 × 188.7 mm, 538 dpi, …ith-Jones_Wedding_0413.jpg"
  expect screen.contains("┌#1 2026-06-20_Smith-Jo…┐")
  expect printer.unused_list(driver.app.album)
    .starts_with("2026-06-20_Smith-Jones_Wedding_0414.jpg\n")
}

// Pieces of a name that a terminal draws as one character, and how many columns each takes.
const characters = [("a", 1), ("7", 1), ("_", 1), ("e\u{301}", 1), ("婚", 2), ("👰🏽", 2)]

test "at any width, the list and the caption show a whole name, or all that fits of its end" (
  choices: List<u8>,
  extra_columns: u8,
  has_many: Bool,
) {
  parts = [("n", 1)] + choices.map(choice => characters[choice % characters.size])
  name = parts.map(part => copy part.0).join("")
  named = [1, 2].map(number => Frozen.of(Picture { ..landscape(number).value, name }))
  others = List.filled_by(if has_many { 30 } else { 0 }, index => landscape(index + 3))
  columns = 48 + Int(extra_columns) / 2
  var driver = Driver(Album.new(named + others), (columns, 24))
  screen = driver.press("r")

  // The list has a border on each side, and a column for its scroll bar.
  panel = screen.lines()[1].cut_text("╮").0.char_count() + 1
  row = if has_many { "│ 2 ▬ " } else { "│2 ▬ " }
  caption = "#1: 405 × 270 mm, 376 dpi, "
  for (title, room) in [
    (row, panel - 2 - row.char_count()),
    (caption, columns - panel - 1 - caption.char_count()),
  ] {
    is_whole = parts.sum(part => part.1) <= room
    var first = 0
    while not is_whole and 1 + parts[first..].sum(part => part.1) > room { first += 1 }

    shown = text_after(screen, title).cut_text("│").0.trim_suffix("┃").trim()
    expect shown
      == if is_whole { name } else { "…" + parts[first..].map(part => copy part.0).join("") }
  }
}
