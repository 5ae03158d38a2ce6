// Decides how much each pause gives up.
//
// A file has been read once already, so each pause gives its exact share of the excess.
//
// In a stream, each pause takes its proportion of the remaining excess: its own spare time, over
// that plus a forecast of the spare time ahead. So if the forecast was too high, later pauses give
// more.

// The forecast starts as if a brisk minute had been heard, so that one early pause can't swing it.
const assumed_seconds = 60
const assumed_spare_seconds = 3

// A long gap, such as a walk to the lectern, isn't likely to repeat, so it counts for only this.
const typical_spare_seconds = 2

// The forecast ignores the last eighth of the time, which is kept for making up a shortfall.
// That's at least ten seconds, since a shorter time may well have no pause in it.
const reserve_divisor = 8
const least_reserve_seconds = 10

// All of its counts are of unprotected frames.
pub type Pacer {
  frames_per_second: Size,
  forecast_frames: Size,
  heard: Size = 0,
  spare_heard: Size = 0,
}

pub fn Pacer.new(frames_per_second: Size, unprotected_frames: Size) -> Pacer {
  reserve = max(unprotected_frames / reserve_divisor, least_reserve_seconds * frames_per_second)
  Pacer { frames_per_second, forecast_frames: max(unprotected_frames - reserve, 0) }
}

pub fn Pacer.count_frame(edit self) { @heard += 1 }

// Returns how many frames to cut from the pause that has just ended.
pub fn Pacer.allot(edit self, spare: Size, excess: Size) -> Size {
  claim result <= spare and result <= excess
  claim if spare > 0 and excess > 0 { result > 0 }

  // Once the reserve is reached, every pause gives all that's needed or all that it can.
  claim if @heard >= @forecast_frames { result == min(spare, excess) }

  @spare_heard += min(spare, typical_spare_seconds * @frames_per_second)
  available = spare + @spare_ahead()
  if excess >= available { spare } else { (spare * excess).ceil_div(available) }
}

fn Pacer.spare_ahead(self) -> Size {
  frames_ahead = max(@forecast_frames - @heard, 0)
  spare = @spare_heard + assumed_spare_seconds * @frames_per_second
  frames_ahead * spare / (@heard + assumed_seconds * @frames_per_second)
}

// A file's excess, and all that its pauses can spare, in frames.
pub data Shares { excess: Size, total_spare: Size }

// What the first pauses give between them, if this is what they can spare.
pub fn Shares.due_from(self, spare: Size) -> Size {
  wanted = min(@excess, @total_spare)
  if spare >= @total_spare { wanted } else { wanted * spare / @total_spare }
}

// Returns how many frames to cut from a pause, after pauses that could spare `earlier` in all.
pub fn Shares.allot(self, spare: Size, earlier: Size) -> Size {
  claim result <= spare

  // It's less than a frame from the pause's exact share.
  claim if spare > 0 and earlier + spare <= @total_spare {
    (result * @total_spare - min(@excess, @total_spare) * spare).abs() < @total_spare
  }

  // Rounding the running total, and not each share, makes the shares add up.
  @due_from(earlier + spare) - @due_from(earlier)
}
