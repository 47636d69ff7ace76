// An album as JSON. Only the setup and the dockings are saved, and pictures are known by name. So
// the list can gain pictures or faces between sessions, and the sizes are solved afresh.
import json { Json }
import ./album { Album }
import ./arrangement { Arrangement }
import ./grouping { Grouping }
import ./pictures { Shared }
import ./setup { Setup }
import ./spread { Spread }

data SavedAlbum { setup: Setup, spreads: List<List<Step>> }
SavedAlbum is Json { is_saved = true }

// A spread is saved flat, since JSON can't nest as deeply as a long row does. `across` and `down`
// pair the two pictures or groups that come before them. A split spread has a `fold` between its
// left page's steps and its right page's, and a whole one has none.
type Step = picture(Text) | across | down | fold

pub type Problem = unlisted(Text) | repeated(Text) | malformed(spread: Size) | no_room(spread: Size)

Problem is Shown {
  fn text(self) -> LogLine {
    match self {
      :unlisted(name) => "it uses {name}, which isn't in the list of pictures"
      :repeated(name) => "it uses {name} twice"
      :malformed(spread) => "spread {spread} isn't one group, or one for each page"
      :no_room(spread) => "the pictures on spread {spread} don't fit"
    }
  }
}

pub fn encode(album: Album) -> Text {
  spreads = album.spreads.map(spread => match spread.grouping {
    :whole(group) => steps_on(group)
    :split(left, right) => steps_on(left) + [:fold] + steps_on(right)
  })

  json.pretty(json.encode(SavedAlbum { setup: album.setup, spreads })) + "\n"
}

fn steps_on(group: Arrangement?) -> List<Step> { group.map(docked => steps_of(docked)) else [] }

fn steps_of(docked: Arrangement) -> List<Step> {
  match docked {
    :single(picture) => [:picture(picture.name)]
    :pair(:across, first, second) => steps_of(first) + steps_of(second) + [:across]
    :pair(:down, first, second) => steps_of(first) + steps_of(second) + [:down]
  }
}

pub fn decode(contents: [u8], pictures: [Shared]) -> Album {
  saved = json.decode_saved<SavedAlbum>(contents)
  by_name = Map.of(pictures, picture => (picture.name, picture))
  var used = Set<Text>(), spreads = List<Spread>()
  for index, steps in saved.spreads {
    number = index + 1
    grouping = if steps.find(:fold) is some(fold) {
      left = read_group(steps[..fold], number, by_name, edit used)
      Grouping.split(left, read_group(steps[fold + 1..], number, by_name, edit used))
    } else {
      Grouping.whole(read_group(steps, number, by_name, edit used))
    }

    spreads.push(Spread.solve(saved.setup, grouping) else fail Problem.no_room(number))
  }

  Album.new(pictures, saved.setup).spliced(0, 1, spreads)
}

// Returns none if there are no steps.
fn read_group(
  steps: [Step],
  spread: Size,
  by_name: Map<Text, Shared>,
  edit used: Set<Text>,
) -> Arrangement? {
  var groups = List<Arrangement>()
  for step in steps {
    match step {
      :picture(name) => {
        if used.has(name) { fail Problem.repeated(name) }
        used.add(name)
        groups.push(:single(by_name.get(name) else fail Problem.unlisted(name)))
      }
      :across | :down => {
        second = groups.pop() else fail Problem.malformed(spread)
        first = groups.pop() else fail Problem.malformed(spread)
        groups.push(:pair(if step is :across { :across } else { :down }, first, second))
      }
      :fold => fail Problem.malformed(spread)
    }
  }

  if groups.size > 1 { fail Problem.malformed(spread) }
  groups.pop()
}
