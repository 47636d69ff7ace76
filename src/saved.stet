// An album as JSON. Only the setup and the dockings are saved, and pictures are known by name. So
// the list can gain pictures or faces between sessions, and the sizes are solved afresh.
import json { Json }
import ./album { Album }
import ./arrangement { Arrangement }
import ./pictures { Shared }
import ./setup { Setup }
import ./spread { Spread }

data SavedAlbum { setup: Setup, spreads: List<List<Step>> }
SavedAlbum is Json { is_saved = true }

// A spread is saved flat, since JSON can't nest as deeply as a long row does. `across` and `down`
// pair the two pictures or groups that come before them.
type Step = picture(Text) | across | down

pub type Problem = unlisted(Text) | repeated(Text) | malformed(spread: Size) | no_room(spread: Size)

Problem is Shown {
  fn text(self) -> LogLine {
    match self {
      :unlisted(name) => "it uses {name}, which isn't in the list of pictures"
      :repeated(name) => "it uses {name} twice"
      :malformed(spread) => "spread {spread} isn't one group"
      :no_room(spread) => "the pictures on spread {spread} don't fit"
    }
  }
}

pub fn encode(album: Album) -> Text {
  spreads = album.spreads.map(spread => spread.arrangement.map(docked => steps_of(docked)) else [])
  json.pretty(json.encode(SavedAlbum { setup: album.setup, spreads })) + "\n"
}

fn steps_of(docked: Arrangement) -> List<Step> {
  match docked {
    :single(picture) => [:picture(picture.name)]
    :pair(:across, first, second) => steps_of(first) + steps_of(second) + [:across]
    :pair(:down, first, second) => steps_of(first) + steps_of(second) + [:down]
  }
}

pub fn decode(contents: [u8], pictures: [Shared]) -> Album {
  saved = json.decode_saved<SavedAlbum>(contents)
  by_name = Map.of(pictures, picture => (picture.name, picture))
  var used = Set<Text>(), spreads = List<Spread>()
  for index, steps in saved.spreads {
    var groups = List<Arrangement>()
    for step in steps {
      if step is :picture(name) {
        if used.has(name) { fail Problem.repeated(name) }
        used.add(name)
        groups.push(:single(by_name.get(name) else fail Problem.unlisted(name)))
      } else {
        second = groups.pop() else fail Problem.malformed(index + 1)
        first = groups.pop() else fail Problem.malformed(index + 1)
        groups.push(:pair(if step is :across { :across } else { :down }, first, second))
      }
    }

    if groups.size > 1 { fail Problem.malformed(index + 1) }
    spreads.push(Spread.solve(saved.setup, groups.pop()) else fail Problem.no_room(index + 1))
  }

  Album.new(pictures, saved.setup).spliced(0, 1, spreads)
}
