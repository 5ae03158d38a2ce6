// Chooses the pauses that may be cut when the number of cuts is limited. Throughout, `spares` has
// the frames that each pause can spare, in the recording's order.

pub type MaxCuts = Int where it >= 1

// What each pause may give: all that it can spare if it's among the longest, and otherwise nothing.
// Of equal pauses, the earlier is chosen.
pub fn choose(spares: [Size], max_cuts: MaxCuts) -> List<Size> {
  shortest = if spares.size > max_cuts { spares.sorted()[spares.size - max_cuts] } else { 0 }
  var offers = List<Size>(), ties_left = max_cuts - spares.count(spare => spare > shortest)
  for spare in spares {
    is_chosen_tie = spare == shortest and ties_left > 0
    if is_chosen_tie { ties_left -= 1 }
    offers.push(if spare > shortest or is_chosen_tie { spare } else { 0 })
  }

  offers
}

// The fewest cuts that can save this many frames, if any number can.
pub fn cuts_needed(spares: [Size], frames: Size) -> Size? {
  ranked = spares.sorted()
  var cuts = 0, saved = 0
  while saved < frames {
    if cuts == ranked.size { return none }
    cuts += 1
    saved += ranked[ranked.size - cuts]
  }

  cuts
}
