import ./arrangement { Arrangement }
import ./pictures { Face }
import ./samples { beside, face_at, landscape, over, picture, portrait, solved, solved_pages }

fn sample() -> Arrangement {
  couple = picture(2, 6000, 4000, [face_at(100), face_at(4000)])
  beside(:single(picture(1, 1200, 1800)), over(:single(couple), :single(landscape(3))))
}

fn drawn(spread: Spread, columns: Int, rows: Int, selection: Part = Part.single(2)) -> Text {
  var screen = tui.Frame.new((columns, rows))
  draw(edit screen, spread, selection, none)
  screen.text()
}

test "pictures are labeled rectangles, with their faces, warnings and selection" {
  expected = """
    ╭───────────────────────┬───────────────────────╮
    │                       ░                       │
    │        ┌!1 p1────────┐┌!2 p2─────────┐        │
    │        │             ││✗         ☺   │        │
    │        │             ││              │        │
    │        │             ││              │        │
    │        │             │└──────────────┘        │
    │        │             │╔#3 p3═════════╗        │
    │        │             │║              ║        │
    │        │             │║              ║        │
    │        │             │║              ║        │
    │        └169 dpi──────┘╚══════════════╝        │
    │                       ░                       │
    ╰───────────────────────┴───────────────────────╯
    """
  expect drawn(solved(sample()), 49, 14).trim_end() == expected
}

test "the fold is drawn and judged at the album's own width, and a group is selected whole" {
  // The second face is just clear of the fold, and is drawn in the same cell as the first.
  faces = [3950, 3900].map(x => Face { x, y: 1000, width: 50, height: 50 })
  docked = beside(
    over(:single(picture(1, 6000, 4000, faces)), :single(landscape(2))),
    :single(portrait(3)),
  )
  spread = Spread.solve(Setup { fold: 600, dpi: 100 }, :whole(docked)) else panic("it should fit")
  expected = """
    ╭───────────────────────┬───────────────────────╮
    │                   ░░░░░░░░░                   │
    │        ╔!1 p1═════════╗┌#3 p3────────┐        │
    │        ║         ✗░░░░║│░░░          │        │
    │        ║          ░░░░║│░░░          │        │
    │        ║          ░░░░║│░░░          │        │
    │        ╚══════════════╝│░░░          │        │
    │        ╔#2 p2═════════╗│░░░          │        │
    │        ║          ░░░░║│░░░          │        │
    │        ║          ░░░░║│░░░          │        │
    │        ║          ░░░░║│░░░          │        │
    │        ╚══════════════╝└─────────────┘        │
    │                   ░░░░░░░░░                   │
    ╰───────────────────────┴───────────────────────╯
    """
  expect drawn(spread, 49, 14, Part { start: 0, end: 2 }).trim_end() == expected
}

fn drawn_blank(spread: Spread, columns: Int, rows: Int, page: Page) -> Text {
  var screen = tui.Frame.new((columns, rows))
  draw(edit screen, spread, none, page)
  screen.text()
}

test "a blank page that's selected is outlined" {
  left_selected = """
    ╭───────────────┬───────────────╮
    │╔Blank page═══╗░   ┌#1 p1──┐   │
    │║             ║░   │       │   │
    │║             ║░   │       │   │
    │║             ║░   │       │   │
    │║             ║░   │       │   │
    │║             ║░   │       │   │
    │║             ║░   │       │   │
    │╚═════════════╝░   └───────┘   │
    ╰───────────────┴───────────────╯
    """
  expect drawn_blank(solved_pages(none, :single(portrait(1))), 33, 10, :left).trim_end()
    == left_selected
  expect drawn_blank(solved_pages(none, none), 33, 10, :right).lines()[1]
    == "│               ░╔Blank page═══╗│"
}

test "a picture under 20 mm is marked, even in a single cell" {
  speck =
    Spread.solve(Setup { page_width: 160, margin: 155, fold: 0 }, :whole(:single(landscape(1))))
  expect drawn(speck else panic("it should fit"), 49, 14).contains("!")
  expect drawn(solved(:single(picture(1, 30_000, 1000))), 49, 14).contains("!1 p1")
}

test "any pages can be drawn on a screen of any size" (setup: Setup, columns: u8, rows: u8) {
  spread = Spread.solve(setup, :whole(sample())) else Spread.blank(setup)
  expect drawn(spread, Int(columns), Int(rows)).lines().size <= rows

  blank = Spread.blank(setup, is_split: true)
  for page in Page.all {
    expect drawn_blank(blank, Int(columns), Int(rows), page).lines().size <= rows
  }
}
