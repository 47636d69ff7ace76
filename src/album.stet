// The spreads in order, and the pictures that they're made from. An edit returns a new album, which
// shares the spreads that it didn't change.
import ./pictures { Shared }
import ./setup { Setup }
import ./spread { Spread }

pub type Album {
  pub readonly pictures: Frozen<List<Shared>>,
  pub readonly setup: Setup,
  pub readonly spreads: List<Frozen<Spread>>,
} where spreads.size > 0 and uses_each_once(spreads)
  claim every spread in @spreads { spread.setup == @setup }

// The spread at this index has no room for its pictures.
pub data DoesNotFit { index: Size }

fn placed_numbers(spreads: [Frozen<Spread>]) -> List<Size> {
  spreads.flat_map(spread => spread.frames.map(frame => frame.picture.number))
}

fn uses_each_once(spreads: [Frozen<Spread>]) -> Bool {
  claim result == every number: Size { times_placed(spreads, number) <= 1 }

  has_no_repeats(placed_numbers(spreads))
}

fn has_no_repeats(numbers: [Size]) -> Bool {
  claim result == every number: Size { numbers.count(each => each == number) <= 1 }

  Set.of(numbers).size == numbers.size
}

spec fn times_placed(spreads: [Frozen<Spread>], number: Int) -> Int {
  spreads
    .flat_map(spread => spread.frames.map(frame => frame.picture.number))
    .count(each => each == number)
}

pub fn Album.new(take pictures: List<Shared>, setup: Setup = Setup {}) -> Album {
  Album { pictures: Frozen.of(pictures), setup, spreads: [Frozen.of(Spread.blank(setup))] }
}

// The pictures that are on no spread, in the order of the day.
pub fn Album.unused(self) -> List<Shared> {
  claim every picture in @pictures.value { result.has(picture) == not @is_placed(picture) }
  claim every picture in result { @pictures.value.has(picture) }
  claim result == @pictures.value.filter(picture => not @is_placed(picture))

  placed = Set.of(placed_numbers(@spreads))

  // With this step, the proof needs no long search.
  prove every picture in @pictures.value { placed.has(picture.number) == @is_placed(picture) }
  @pictures.value.filter(picture => not placed.has(picture.number))
}

spec fn Album.is_placed(self, picture: Shared) -> Bool {
  any spread in @spreads {
    any frame in spread.frames { frame.picture.number == picture.number }
  }
}

// Puts these spreads in the place of those from `start` up to `end`. An album always has a spread,
// so if that leaves none, it gets a blank one.
pub fn Album.spliced(self, start: Size, end: Size, added: [Spread]) -> Album {
  require start <= end <= @spreads.size
  require added.all(spread => spread.setup == @setup)
  claim result.pictures == @pictures and result.setup == @setup
  spec kept = @spreads[..start] + added.map(spread => Frozen.of(spread)) + @spreads[end..]
  claim if kept.size > 0 {
    result.spreads == kept
  } else {
    result.spreads.size == 1 and result.spreads[0].grouping is :whole(none)
  }

  var spreads = @spreads[..start] + added.map(spread => Frozen.of(spread)) + @spreads[end..]
  if spreads.is_empty() { spreads.push(Frozen.of(Spread.blank(@setup))) }
  Album { pictures: @pictures, setup: @setup, spreads }
}

// Lays every spread out again.
pub fn Album.with_setup(self, setup: Setup) -> Album {
  claim if succeeds {
    result.setup == setup
      and result.pictures == @pictures
      and result.spreads.map(spread => spread.grouping) == @spreads.map(spread => spread.grouping)
  }

  var spreads = List<Frozen<Spread>>()
  for index, spread in @spreads {
    resized = Spread.solve(setup, spread.grouping) else fail DoesNotFit { index }
    spreads.push(Frozen.of(resized))
  }

  Album { pictures: @pictures, setup, spreads }
}
