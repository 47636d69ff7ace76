// Pictures and arrangements that several modules' tests use, and ways to read what's made of them.
import extra/tui
import ./album { Album }
import ./arrangement { Arrangement, Side }
import ./grouping { Grouping }
import ./pictures { Face, Picture, PixelOffset, Pixels, Shared }
import ./setup { Setup }
import ./spread { Spread }

pub const wedding: [u8] = embed "../sample/wedding.csv"

pub const three_pictures = """
  name,width,height,time,faces
  vows,6000,4000,2026-06-20 14:03,
  kiss,6000,4000,2026-06-20 14:10,
  cake,4000,6000,2026-06-20 19:00,
  """

// What album.json holds if its only picture has this name.
pub fn album_with(name: Str) -> Text { `{"setup":{},"spreads":[[{"picture":"` + name + `"}]]}` }

// Picture n is named pn, and was taken n minutes into the day.
pub fn picture(number: Size, width: Pixels, height: Pixels, faces: [Face] = []) -> Shared {
  taken = Moment.epoch() + 1m * number
  Frozen.of(Picture { number, name: "p{number}", width, height, taken, faces })
}

pub fn face_at(x: PixelOffset) -> Face { Face { x, y: 1000, width: 400, height: 500 } }

pub fn landscape(number: Size) -> Shared { picture(number, 6000, 4000) }
pub fn portrait(number: Size) -> Shared { picture(number, 4000, 6000) }

pub fn beside(first: Arrangement, second: Arrangement) -> Arrangement {
  :pair(:across, first, second)
}

pub fn over(first: Arrangement, second: Arrangement) -> Arrangement { :pair(:down, first, second) }

pub fn solved(arrangement: Arrangement) -> Spread {
  Spread.solve(Setup {}, :whole(arrangement)) else panic("it should fit")
}

pub fn solved_pages(left: Arrangement?, right: Arrangement?, setup: Setup = Setup {}) -> Spread {
  Spread.solve(setup, :split(left, right)) else panic("it should fit")
}

// An album of so many landscapes, with a spread for each arrangement.
pub fn album_of(count: Size, arrangements: [Arrangement]) -> Album {
  pictures = List.filled_by(count, index => landscape(index + 1))
  Album.new(pictures).spliced(0, 1, arrangements.map(arrangement => solved(arrangement)))
}

// Writes an arrangement by its pictures' numbers, as in (1|(2/3)).
pub fn sketch(arrangement: Arrangement) -> Text {
  match arrangement {
    :single(only) => "{only.number}"
    :pair(:across, first, second) => "({sketch(first)}|{sketch(second)})"
    :pair(:down, first, second) => "({sketch(first)}/{sketch(second)})"
  }
}

// The same for a spread's groups, as in "(1|2)" if it's whole, or "1 + blank" if it's split.
pub fn outline(grouping: Grouping) -> Text {
  pages = [grouping.group_on(:left), grouping.group_on(:right)].map(group => {
    group.map(docked => sketch(docked)) else "blank"
  })

  if grouping.is_split() { pages.join(" + ") } else { pages[0] }
}

// The names of the pictures that an album uses, in order.
pub fn placed_names(album: Album) -> Text {
  album.spreads.flat_map(spread => spread.frames.map(frame => frame.picture.name)).join(" ")
}

// The program sends only the cells that change, so this plays its output on an emulated terminal.
pub fn terminal_text(output: [u8], size: (tui.Dimension, tui.Dimension) = (80, 24)) -> Text {
  var pane = tui.Pane.new(size.0, size.1, 0)
  _ = pane.push(output)
  pane.frame(0).text()
}

// Where to dock a picture in a generated arrangement. The numbers wrap around the choices.
pub data Docking { position: u8, level: u8, side: Side }

pub fn dock_at(arrangement: Arrangement, docking: Docking, added: Shared) -> Arrangement {
  parts = arrangement.parts_around(docking.position % arrangement.count())
  arrangement.docked(parts[docking.level % parts.size], docking.side, added)
}

// Refuses a docking that leaves no room, as the program does.
pub fn dock_if_room(
  before: Arrangement,
  docking: Docking,
  added: Shared,
  setup: Setup = Setup {},
) -> Arrangement {
  after = dock_at(before, docking, added)
  if Spread.solve(setup, :whole(after)) is none { before } else { after }
}
