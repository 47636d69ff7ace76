import ./arrangement { Arrangement }
import ./samples { beside, face_at, landscape, over, picture, solved }

fn sample() -> Arrangement {
  couple = picture(2, 6000, 4000, [face_at(100), face_at(4000)])
  beside(:single(picture(1, 1200, 1800)), over(:single(couple), :single(landscape(3))))
}

fn drawn(spread: Spread, columns: Int, rows: Int) -> Text {
  var screen = tui.Frame.new((columns, rows))
  draw(edit screen, spread, Part.single(2))
  screen.text()
}

test "pictures are labeled rectangles, with their faces, warnings and selection" {
  expected = """
    ╭───────────────────────┬───────────────────────╮
    │                       ░                       │
    │        ┌!1 p1────────┐┌!2 p2─────────┐        │
    │        │             ││✗         ☺   │        │
    │        │             ││              │        │
    │        │             ││              │        │
    │        │             │└──────────────┘        │
    │        │             │╔#3 p3═════════╗        │
    │        │             │║              ║        │
    │        │             │║              ║        │
    │        │             │║              ║        │
    │        └169 dpi──────┘╚══════════════╝        │
    │                       ░                       │
    ╰───────────────────────┴───────────────────────╯
    """
  expect drawn(solved(sample()), 49, 14).trim_end() == expected
}

test "any pages can be drawn on a screen of any size" (setup: Setup, columns: u8, rows: u8) {
  spread = Spread.solve(setup, sample()) else Spread.blank(setup)
  expect drawn(spread, Int(columns), Int(rows)).lines().size <= rows
}
