// Looks for swaps that take every face out of the fold.
//
// Swapping pictures of different shapes resizes the whole group, which can move some other face
// into the fold. So each swap is solved in full before it's judged.
part swap_rules

import ./arrangement { Arrangement, have_same_shape, is_flip, pictures_of, shape_carries_over }
import ./grouping { Grouping, pictures_in }
import ./pictures { Shared }
import ./spread { Spread, is_fold_clear }

// A picture from another part of the day wouldn't tell the same story, so only this many of the
// unused ones are tried, the nearest in time.
const stand_ins_to_try = 50

pub type Swap =
  | pictures(Shared, Shared)                      // two that are on the spread
  | halves(List<Shared>)                          // of the group that has these pictures
  | stand_in(outgoing: Shared, incoming: Shared)  // from the unused pictures
  | split                                         // into two pages, and never one of several

// Swaps to make together, and the spread that they give.
pub type Suggestion { pub readonly swaps: List<Swap>, pub readonly spread: Spread }
  claim is_fold_clear(@spread) and not @swaps.is_empty()

type Trial { swaps: List<Swap>, spread: Spread }

// Returns the best first. There are none if the fold is already clear.
pub fn suggest(spread: Spread, unused: [Shared]) -> List<Suggestion> {
  claim every offered in result { follows_from(spread, unused, offered.swaps, offered.spread) }
  claim every offered in result {
    keeps_pictures(
      pictures_in(spread.grouping),
      unused,
      offered.swaps,
      pictures_in(offered.spread.grouping),
    )
  }

  start = Trial { swaps: [], spread }
  proof by_route(Route { stages: [spread.grouping] }, spread.grouping, [], spread.grouping)
  var found = List<Trial>()
  for position in spread.positions_with(:face_in_fold) {
    invariant every trial in found { trial.is_from(spread, unused) }

    for trial in take start.extensions(position, unused) {
      is_repeat = found.any(earlier => earlier.spread.frames == trial.spread.frames)
      if not trial.spread.has(:face_in_fold) and not is_repeat { found.push(trial) }
    }
  }

  if found.is_empty() and start.improved_fully(unused) is some(chain) { found.push(chain) }

  if spread.has(:face_in_fold) and split_trial(spread) is some(split) { found.push(split) }

  found.sort_by(trial => trial.cost())
  prove every trial in found { trial.is_from(spread, unused) }
  found.filter_map(trial => trial.suggestion())
}

// Returns none if the spread is already split, or if its pages would have no room.
fn split_trial(spread: Spread) -> Trial? {
  claim every unused: [Shared] {
    if result is some(trial) { trial.is_from(spread, unused) }
  }

  if spread.grouping.is_split() { return none }
  split = try Spread.solve(spread.setup, spread.grouping.toggled())
  spec route = Route { stages: [spread.grouping, split.grouping] }
  proof by_route(route, spread.grouping, [:split], split.grouping)
  Trial { swaps: [:split], spread: split }
}

fn Trial.suggestion(self) -> Suggestion? {
  if @swaps.is_empty() or @spread.has(:face_in_fold) { return none }
  Suggestion { swaps: @swaps, spread: @spread }
}

// Keeping the photographer's choice of pictures matters most, and then keeping the spread whole.
fn Trial.cost(self) -> (Size, Bool, Size, Size) {
  stand_ins = @swaps.count(swap => swap is :stand_in(_, _))
  folded = @spread.positions_with(:face_in_fold).size
  (stand_ins, @spread.grouping.is_split(), folded, @spread.positions_with(:low_resolution).size)
}

// Adds swaps until the fold is clear, each of which leaves fewer pictures with a face in it.
fn Trial.improved_fully(self, unused: [Shared]) -> Trial? {
  claim every original: Spread {
    if @is_from(original, unused) and result is some(trial) { trial.is_from(original, unused) }
  }

  var current = copy self
  while current.spread.has(:face_in_fold) { current = try current.improved(unused) }
  current
}

fn Trial.improved(self, unused: [Shared]) -> Trial? {
  claim every original: Spread {
    if @is_from(original, unused) and result is some(trial) { trial.is_from(original, unused) }
  }

  folded = @spread.positions_with(:face_in_fold)
  for position in folded {
    better = @extensions(position, unused)
      .filter(trial => trial.spread.positions_with(:face_in_fold).size < folded.size)
    if better.min_by(trial => trial.cost()) is some(best) { return best }
  }

  none
}

// Tries each further swap that moves the picture at this position.
fn Trial.extensions(self, position: Size, unused: [Shared]) -> List<Trial> {
  claim every original: Spread {
    if @is_from(original, unused) {
      every trial in result { trial.is_from(original, unused) }
    }
  }

  :whole(some(docked)) = @spread.grouping else panic("only a whole spread has a face in the fold")
  var trials = List<Trial>()
  for (swap, swapped) in take swaps_of(docked, position, unused) {
    spread = Spread.solve(@spread.setup, :whole(swapped)) else continue
    spec added = swap
    trial = Trial { swaps: (copy @swaps) + [swap], spread }
    prove every original: Spread {
      if @is_from(original, unused) { trial.is_from(original, unused) }
    } by {
      one_more_swap(original, unused, self, added, trial)
    }

    trials.push(trial)
  }

  trials
}

fn swaps_of(docked: Arrangement, position: Size, unused: [Shared]) -> List<(Swap, Arrangement)> {
  claim every (swap, swapped) in result {
    is_swap(docked, swap, swapped) and if swap is :stand_in(_, incoming) { unused.has(incoming) }
  }

  placed = docked.pictures()
  moving = placed[position]
  var swaps = List<(Swap, Arrangement)>()
  for other_position, other in placed {
    if other_position == position { continue }
    swapped = docked.with_picture(position, other).with_picture(other_position, moving)
    proof shape_carries_over(docked, docked.with_picture(position, other), swapped)
    swaps.push((:pictures(moving, other), swapped))
  }

  // Flipping a group of two is the same as swapping its pictures.
  for group in docked.parts_around(position).filter(part => part.size() > 2) {
    swaps.push((:halves(copy placed[group.start..group.end]), docked.flipped(group)))
  }

  // An earlier swap in a chain may have brought one of the unused pictures in.
  stand_ins = unused
    .filter(picture => not placed.has(picture))
    .sorted_by(picture => (picture.taken - moving.taken).ms().abs())
  for incoming in stand_ins.first_items(stand_ins_to_try) {
    swaps.push((:stand_in(moving, incoming), docked.with_picture(position, incoming)))
  }

  swaps
}

pub fn Swap.description(self) -> Text {
  match self {
    :pictures(first, second) => "Swap #{first.number} and #{second.number}"
    :halves(group) => "Flip {group.map(picture => "#{picture.number}").join(" ")}"
    :stand_in(outgoing, incoming) => "Use #{incoming.number} for #{outgoing.number}"
    :split => "Split into two pages"
  }
}
