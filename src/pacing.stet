// Decides how much each pause gives up.
//
// A file has been read once already, so each pause gives its exact share of the excess.
//
// In a stream, each pause takes its proportion of the remaining excess: its own spare time, over
// that plus a forecast of the spare time ahead. So if the forecast was too high, later pauses give
// more.
import ./survey { Survey }

pub type Pacing = by_forecast(Pacer) | by_survey(Survey, Shares)

pub spec fn Pacing.survey(self) -> Survey? {
  if self is :by_survey(survey, _) { survey } else { none }
}

// Takes note of an unprotected frame, which only a forecast needs.
pub fn Pacing.count_frame(edit self) {
  claim @survey() == (old self).survey()
  claim if old self is :by_survey(_, _) { self == old self }

  if edit self is :by_forecast(pacer) { pacer.count_frame() }
}

// The forecast starts as if a brisk minute had been heard, so that one early pause can't swing it.
const assumed_seconds = 60
const assumed_spare_seconds = 3

// A long gap, such as a walk to the lectern, isn't likely to repeat, so it counts for only this.
const typical_spare_seconds = 2

// The forecast ignores the last eighth of the time, which is kept for making up a shortfall.
// That's at least ten seconds, since a shorter time may well have no pause in it.
const reserve_divisor = 8
const least_reserve_seconds = 10

// All of its counts are of unprotected frames.
pub type Pacer {
  frames_per_second: Size,
  forecast_frames: Size,
  heard: Size = 0,
  spare_heard: Size = 0,
}

pub fn Pacer.new(frames_per_second: Size, unprotected_frames: Size) -> Pacer {
  reserve = max(unprotected_frames / reserve_divisor, least_reserve_seconds * frames_per_second)
  Pacer { frames_per_second, forecast_frames: max(unprotected_frames - reserve, 0) }
}

fn Pacer.count_frame(edit self) { @heard += 1 }

// Returns how many frames to cut from the pause that has just ended.
pub fn Pacer.allot(edit self, spare: Size, excess: Size) -> Size {
  claim result <= spare and result <= excess
  claim if spare > 0 and excess > 0 { result > 0 }

  // Once the reserve is reached, every pause gives all that's needed or all that it can.
  claim if @heard >= @forecast_frames { result == min(spare, excess) }

  @spare_heard += min(spare, typical_spare_seconds * @frames_per_second)
  available = spare + @spare_ahead()
  if excess >= available { spare } else { (spare * excess).ceil_div(available) }
}

fn Pacer.spare_ahead(self) -> Size {
  frames_ahead = max(@forecast_frames - @heard, 0)
  spare = @spare_heard + assumed_spare_seconds * @frames_per_second
  frames_ahead * spare / (@heard + assumed_seconds * @frames_per_second)
}

// Shares a file's excess among its pauses, in proportion to their offers. All of its counts are of
// frames.
pub type Shares {
  pub readonly excess: Size,
  pub readonly total_offered: Size,
  pub readonly offered: Size = 0,  // By the pauses so far.
  pub readonly given: Size = 0,
}
  // The pauses so far have given their share between them, rounded down.
  claim if @offered < @total_offered {
    0 <= min(@excess, @total_offered) * @offered - @given * @total_offered < @total_offered
  } else {
    @given == min(@excess, @total_offered)
  }

  // That's never too much, and the pauses to come can always make up the rest.
  claim @given <= @excess and @given <= @offered
  claim @given + max(@total_offered - @offered, 0) >= min(@excess, @total_offered)

pub fn Shares.new(excess: Size, total_offered: Size) -> Shares { Shares { excess, total_offered } }

// Returns how many frames to cut from the pause that has just ended.
pub fn Shares.allot(edit self, offer: Size) -> Size {
  claim result <= offer and @given == old @given + result

  // It's the pause's exact share, rounded down or up.
  claim if offer > 0 and @offered <= @total_offered {
    (result * @total_offered - min(@excess, @total_offered) * offer).abs() < @total_offered
  }

  // Rounding the running total, and not each share, makes the shares add up.
  @offered += offer
  wanted = min(@excess, @total_offered)
  earlier = @given
  @given = if @offered < @total_offered { wanted * @offered / @total_offered } else { wanted }
  @given - earlier
}
