import ./samples {
  Docking, album_of, beside, dock_if_room, landscape, outline, picture, solved_pages,
}

fn read_spreads(spreads: Str) -> Album {
  pictures = [landscape(1), landscape(2), picture(3, 1, 100_000)]
  decode(`{"setup":{},"spreads":` + spreads + "}", pictures)
}

test "an album reads back as it was" (dockings: List<Docking>, gap: u8) {
  setup = Setup { page_height: 4000, gap: Int(gap), dpi: 240 }
  var docked = Arrangement.single(landscape(2))
  for index, docking in dockings.first_items(6) {
    docked = dock_if_room(docked, docking, landscape(index + 3), setup)
  }

  spreads = [docked, none, Arrangement.single(landscape(1))].map(
    each => Spread.solve(setup, :whole(each)) else panic("it has room")
  )
  album = album_of(10, []).with_setup(setup).spliced(0, 1, spreads)
  expect decode(encode(album), album.pictures.value) == album
}

test "any setup reads back" (setup: Setup) {
  expect decode(encode(Album.new([], setup)), []).setup == setup
}

// A round trip wouldn't notice if the writer and the reader changed together.
test "an album that an earlier version saved opens as it was" {
  contents = """
    \{
      "setup": \{"page_width":2500, "page_height":2000, "margin":70, "gap":25, "fold":60, "dpi":240},
      "spreads": [[], [\{"picture":"p3"}, \{"picture":"p1"}, \{"picture":"p2"}, "down", "across"]]
    }
    """
  album = decode(contents, [landscape(1), landscape(2), landscape(3)])
  expect album.setup
    == Setup { page_width: 2500, page_height: 2000, margin: 70, gap: 25, fold: 60, dpi: 240 }
  expect album.spreads.map(spread => outline(spread.grouping)) == ["blank", "(3|(1/2))"]
}

test "a split spread reads back as it was, even with a blank page or two" {
  left = each(none, some(beside(:single(landscape(3)), :single(landscape(1)))))
  right = each(none, some(Arrangement.single(landscape(2))))
  album = album_of(4, [:single(landscape(4))]).spliced(0, 0, [solved_pages(left, right)])
  expect decode(encode(album), album.pictures.value) == album
}

test "a fold parts the left page's steps from the right page's" {
  album = read_spreads(`[["fold"], [{"picture":"p2"}, "fold", {"picture":"p1"}], []]`)
  expect album.spreads.map(spread => outline(spread.grouping))
    == ["blank + blank", "2 + 1", "blank"]
}

test "a long row reads back" {
  var row = Arrangement.single(landscape(1))
  for number in 2..=130 { row = beside(row, :single(landscape(number))) }
  album = album_of(130, [row])
  expect decode(encode(album), album.pictures.value) == album
}

test "a long album reads back" {
  album = album_of(150, List.filled_by(150, index => Arrangement.single(landscape(index + 1))))
  expect decode(encode(album), album.pictures.value) == album
}

test "a picture keeps its place when an earlier one joins the list" {
  renumbered = Frozen.of(pictures.Picture { ..landscape(1).value, number: 2 })
  album = decode(encode(album_of(1, [:single(landscape(1))])), [picture(0, 3, 2), renumbered])
  expect album.spreads[0].frames[0].picture == renumbered
}

test "a picture that's unlisted, repeated or too thin is refused" {
  expect read_spreads(`[[{"picture":"p9"}]]`) fails Problem.unlisted("p9")
  expect read_spreads(`[[{"picture":"p1"}],[{"picture":"p1"}]]`) fails Problem.repeated("p1")
  expect read_spreads(`[[],[{"picture":"p3"}]]`) fails Problem.no_room(2)
}

test "steps that don't make one group are refused" {
  steps = each(`"down"`, `{"picture":"p1"},"across"`, `{"picture":"p1"},{"picture":"p2"}`)
  expect read_spreads("[[{steps}]]") fails Problem.malformed(1)
}

test "a split spread is refused unless it has two pages, each with a group of its own" {
  steps = each(
    `"fold","fold"`,
    `{"picture":"p1"},"fold",{"picture":"p2"},"across"`,
    `{"picture":"p1"},{"picture":"p2"},"fold"`,
  )
  expect read_spreads("[[{steps}]]") fails Problem.malformed(1)
  expect read_spreads(`[[{"picture":"p1"},"fold",{"picture":"p1"}]]`) fails Problem.repeated("p1")
  expect read_spreads(`[["fold",{"picture":"p3"}]]`) fails Problem.no_room(1)
}

test "a setup with no room inside its margins is refused" {
  expect decode(`{"setup":{"margin":1500},"spreads":[]}`, []) fails json.Error { .. }
}
