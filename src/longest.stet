// Chooses the pauses that may be cut when the number of cuts is limited. Throughout, `spares` has
// the frames that each pause can spare, in the recording's order.

pub type MaxCuts = Int where it >= 1

// One way to shorten the pauses: each gives so many frames, in at most `max_cuts` cuts.
pub spec fn is_possible(given: [Size], spares: [Size], max_cuts: Int) -> Bool {
  given.size == spares.size
    and (every index, frames in given { frames <= spares[index] })
    and given.count(frames => frames > 0) <= max_cuts
}

// No way of making that many cuts saves more than these frames.
pub spec fn saves_at_most(spares: [Size], max_cuts: Int, frames: Int) -> Bool {
  every given: List<Size> {
    if is_possible(given, spares, max_cuts) { given.sum() <= frames }
  }
}

// What the pauses can spare beyond `level` frames each.
spec fn beyond(spares: [Size], level: Int) -> Int { spares.sum(spare => max(spare - level, 0)) }

// Whatever the level, a cut saves no more than that and what its pause can spare beyond it.
proof fn bound_by_level(given: [Size], spares: [Size], level: Int) {
  require level >= 0, given.size == spares.size
  require every index, frames in given { frames <= spares[index] }
  claim given.sum() <= beyond(spares, level) + level * given.count(frames => frames > 0)

  if given.size > 0 {
    bound_by_level(given[..given.size - 1], spares[..given.size - 1], level)
  }
}

proof fn bound_every_way(spares: [Size], max_cuts: Int, level: Int) {
  require level >= 0
  claim saves_at_most(spares, max_cuts, beyond(spares, level) + level * max_cuts)

  prove every given: List<Size> {
    if is_possible(given, spares, max_cuts) {
      given.sum() <= beyond(spares, level) + level * max_cuts
    }
  } by {
    if is_possible(given, spares, max_cuts) { bound_by_level(given, spares, level) }
  }
}

// The pause that's `rank` from the longest has fewer than that above it, and that many with it.
proof fn count_from_top(ranked: [Size], rank: Int) {
  require ranked.is_sorted(), 1 <= rank <= ranked.size

  spec at = ranked.size - rank
  spec level = ranked[at]
  claim ranked.count(spare => spare > level) < rank <= ranked.count(spare => spare >= level)
  claim ranked[at..].sum() == beyond(ranked, level) + level * rank
}

// What each pause may give: all that it can spare if it's among the longest, and otherwise nothing.
// Of equal pauses, the earlier is chosen.
pub fn choose(spares: [Size], max_cuts: MaxCuts) -> List<Size> {
  claim is_possible(result, spares, max_cuts) and saves_at_most(spares, max_cuts, result.sum())
  claim result.sum() == spares.sorted().last_items(max_cuts).sum()

  shortest = if spares.size > max_cuts { spares.sorted()[spares.size - max_cuts] } else { 0 }
  var offers = List<Size>(), ties_left = max_cuts - spares.count(spare => spare > shortest)
  spec ties = ties_left
  proof if spares.size > max_cuts { count_from_top(spares.sorted(), max_cuts) }
  prove ties >= 0 and (shortest == 0 or ties <= spares.count(spare => spare == shortest))
  for index, spare in spares {
    spec done = spares[..index]
    spec taken = done.count(each => each > shortest) + ties - ties_left

    invariant ties_left == max(ties - done.count(each => each == shortest), 0)
    invariant is_possible(offers, done, taken)
    invariant offers.sum() == beyond(done, shortest) + shortest * taken

    is_chosen_tie = spare == shortest and ties_left > 0
    if is_chosen_tie { ties_left -= 1 }
    offers.push(if spare > shortest or is_chosen_tie { spare } else { 0 })
  }

  proof bound_every_way(spares, max_cuts, shortest)
  offers
}

// The fewest cuts that can save this many frames, if any number can.
pub fn cuts_needed(spares: [Size], frames: Size) -> Size? {
  claim (result is none) == (spares.sum() < frames)
  claim if result is some(cuts) and cuts > 0 {
    choose(spares, cuts).sum() >= frames and saves_at_most(spares, cuts - 1, frames - 1)
  }

  claim (result == 0) == (frames == 0)

  ranked = spares.sorted()
  var cuts = 0, saved = 0
  while saved < frames {
    invariant 0 <= cuts <= ranked.size and saved == ranked[ranked.size - cuts..].sum()
    invariant cuts == 0 or saved - ranked[ranked.size - cuts] < frames

    if cuts == ranked.size { return none }
    cuts += 1
    saved += ranked[ranked.size - cuts]
  }

  proof if cuts > 0 {
    count_from_top(ranked, cuts)
    bound_every_way(spares, cuts - 1, ranked[ranked.size - cuts])
  }

  cuts
}
