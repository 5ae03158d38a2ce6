// What a whole run has to keep to, as terms for claims. Nothing here is built into the program.
import ./cues { Protection }
import ./cuts { CutList, Pause }

// What a run has been through so far.
pub spec data History {
  was_quiet: List<Bool> = [],  // For each frame, whether it was unprotected and judged quiet.
}

pub spec fn History.is_pause(self, pause: Pause) -> Bool {
  end = pause.first_frame + pause.frames
  end <= @was_quiet.size and every frame in pause.first_frame..end { @was_quiet[frame] }
}

pub spec fn cuts_only_pauses(list: CutList, history: History) -> Bool {
  every pause in list.pauses { history.is_pause(pause) }
}

// This covers the fades too, since each is inside its cut's pause.
pub spec fn avoids_passages(list: CutList, protection: Protection) -> Bool {
  every pause in list.pauses {
    protection.is_clear(pause.start(list.timebase), pause.end(list.timebase))
  }
}

// With one frame fewer cut, a recording of this length would miss the slot.
pub spec fn cuts_no_more_than_needed(list: CutList, length: Int, slot: Int) -> Bool {
  list.frames == 0 or length - list.timebase.start_of(list.frames - 1) > slot
}
