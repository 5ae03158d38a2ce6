// What a file's first reading found, for its second to go by. A stream has no survey.
//
// A pause's *spare* frames are all that it could lose. Its *offer* is how many it's allowed to
// give, which is all of them unless `--max-cuts` leaves it out.
import ./longest { MaxCuts }

pub data Survey {
  length: Size,         // The real one, in samples.
  offers: List<Size>?,  // Of each pause with frames to spare, if the cuts are limited.
  total_offered: Size,
}

pub fn Survey.new(length: Size, spares: [Size], max_cuts: MaxCuts?) -> Survey {
  offers = max_cuts.map(limit => longest.choose(spares, limit))
  Survey { length, offers, total_offered: (offers else spares).sum() }
}

// The offer of the pause at `index`. One that the first reading didn't see gives none, and the file
// is refused at its end for having changed.
pub fn Survey.offer(self, index: Size, spare: Size) -> Size {
  offers = @offers else return spare
  min(spare, offers.get(index) else 0)
}

// Pauses with these `spares` may give this many frames between them, in this many cuts.
pub spec fn allows(survey: Survey?, spares: [Size], frames: Int, cuts: Int) -> Bool {
  offers = survey?.offers else return frames == spares.sum()
  cuts <= offers[..min(spares.size, offers.size)].count(offer => offer > 0)
}

// That still holds after one more pause, if what's `given` from it is within its offer.
pub proof fn allows_another(
  survey: Survey?,
  spares: [Size],
  frames: Int,
  cuts: Int,
  spare: Size,
  given: Size,
) {
  spec offer = if survey is some(found) { found.offer(spares.size, spare) } else { spare }

  require allows(survey, spares, frames, cuts), given <= offer

  claim allows(
    survey,
    if spare > 0 { spares + [spare] } else { spares },
    frames + offer,
    if given > 0 { cuts + 1 } else { cuts },
  )
}
