// What a suggestion has to be, for claims. None of this runs.
part of swaps

// The spread is what these swaps make of the original, under the same setup, and each stand-in is
// one of the unused pictures.
pub spec fn follows_from(
  original: Spread,
  unused: [Shared],
  swaps: [Swap],
  spread: Spread,
) -> Bool {
  spread.setup == original.setup
    and lead_to(original.grouping, swaps, spread.grouping)
    and every swap in swaps {
      if swap is :stand_in(_, incoming) { unused.has(incoming) }
    }
}

spec fn lead_to(before: Grouping, swaps: [Swap], after: Grouping) -> Bool {
  any route: Route { route.leads(before, swaps, after) }
}

// The grouping at the start, and after each swap.
spec data Route { stages: List<Grouping> }

spec fn Route.leads(self, before: Grouping, swaps: [Swap], after: Grouping) -> Bool {
  @stages.size == swaps.size + 1
    and @stages[0] == before
    and @stages[swaps.size] == after
    and every at, swap in swaps { is_step(@stages[at], swap, @stages[at + 1]) }
}

spec fn is_step(before: Grouping, swap: Swap, after: Grouping) -> Bool {
  if swap is :split { return not before.is_split() and after == before.toggled() }
  before is :whole(some(from)) and after is :whole(some(to)) and is_swap(from, swap, to)
}

// Just what the swap names has changed.
spec fn is_swap(before: Arrangement, swap: Swap, after: Arrangement) -> Bool {
  placed = pictures_of(before)
  match swap {
    :pictures(one, other) => have_same_shape(before, after) and any here in 0..placed.size {
      any there in 0..placed.size {
        here != there
          and placed[here] == one
          and placed[there] == other
          and pictures_of(after) == placed.with_item_at(here, other).with_item_at(there, one)
      }
    }
    :halves(group) => is_flip(before, group, after)
    :stand_in(outgoing, incoming) => have_same_shape(before, after)
      and not placed.has(incoming)
      and any here in 0..placed.size {
        placed[here] == outgoing and pictures_of(after) == placed.with_item_at(here, incoming)
      }
    :split => false  // This doesn't leave one group.
  }
}

// The harm that swaps must never do, whatever they mean: to leave fewer pictures on the spread, to
// drop one without saying so, to repeat one, or to take one from another spread.
pub spec fn keeps_pictures(
  before: [Shared],
  unused: [Shared],
  swaps: [Swap],
  after: [Shared],
) -> Bool {
  after.size == before.size and every picture: Shared {
    after.count_of(picture)
        <= max(before.count_of(picture), if unused.has(picture) { 1 } else { 0 })
      and (after.count_of(picture) >= before.count_of(picture) or takes_out(swaps, picture))
  }
}

spec fn takes_out(swaps: [Swap], picture: Shared) -> Bool {
  any swap in swaps { swap is :stand_in(outgoing, _) and outgoing == picture }
}

spec fn Trial.is_from(self, original: Spread, unused: [Shared]) -> Bool {
  follows_from(original, unused, @swaps, @spread)
    and keeps_pictures(
      pictures_in(original.grouping),
      unused,
      @swaps,
      pictures_in(@spread.grouping),
    )
}

proof fn flip_keeps_pictures(before: Arrangement, group: [Shared], after: Arrangement) {
  require is_flip(before, group, after)
  claim pictures_of(after).size == pictures_of(before).size
  claim every picture: Shared {
    pictures_of(after).count_of(picture) == pictures_of(before).count_of(picture)
  }

  if before is :pair(_, first, second) and after is :pair(_, new_first, new_second) {
    if is_flip(first, group, new_first) { flip_keeps_pictures(first, group, new_first) }
    if is_flip(second, group, new_second) { flip_keeps_pictures(second, group, new_second) }
  }
}

proof fn by_route(route: Route, before: Grouping, swaps: [Swap], after: Grouping) {
  require route.leads(before, swaps, after)
  claim lead_to(before, swaps, after)
}

proof fn route_goes_on(
  start: Grouping,
  swaps: [Swap],
  before: Grouping,
  swap: Swap,
  after: Grouping,
) {
  require lead_to(start, swaps, before) and is_step(before, swap, after)
  claim lead_to(start, swaps + [swap], after)

  prove every route: Route {
    if route.leads(start, swaps, before) { lead_to(start, swaps + [swap], after) }
  } by {
    by_route(Route { stages: route.stages + [after] }, start, swaps + [swap], after)
  }
}

proof fn one_more_swap(original: Spread, unused: [Shared], trial: Trial, swap: Swap, next: Trial) {
  require trial.is_from(original, unused)
  require is_step(trial.spread.grouping, swap, next.spread.grouping)
  require next.swaps == trial.swaps + [swap] and next.spread.setup == trial.spread.setup
  require if swap is :stand_in(_, incoming) { unused.has(incoming) }
  claim next.is_from(original, unused)

  route_goes_on(original.grouping, trial.swaps, trial.spread.grouping, swap, next.spread.grouping)
  if swap is :halves(group)
      and trial.spread.grouping is :whole(some(before))
      and next.spread.grouping is :whole(some(after)) {
    flip_keeps_pictures(before, group, after)
  }
}
