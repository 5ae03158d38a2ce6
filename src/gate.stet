// Notices a noise gate, behind which the room is never heard and a soft voice would pass for it.
//
// Loudness can't tell a gate from a muted desk, so two mutes in a minute are taken for one, until a
// minute passes with none. A mute is digital silence on every channel, other than a blank leader.

// All of these count unprotected frames.
pub type Gate {
  shortest_mute: Size,
  minute: Size,
  has_sounded: Bool = false,
  silent_frames: Size = 0,     // In the silence that's in progress.
  since_mute: Size,            // From the end of the latest mute.
  was_repeated: Bool = false,  // Whether that mute began within a minute of the one before.
}

pub fn Gate.new(shortest_mute: Size, minute: Size) -> Gate {
  Gate { shortest_mute, minute, since_mute: minute }
}

// Takes the next unprotected frame.
pub fn Gate.hear(edit self, is_silent: Bool) {
  @since_mute += 1
  if not is_silent { return @end_silence() }
  if not @has_sounded { return }

  @silent_frames += 1
  if @silent_frames == @shortest_mute { @was_repeated = @since_mute - @silent_frames < @minute }
  if @silent_frames >= @shortest_mute { @since_mute = 0 }
}

pub fn Gate.is_in_silence(self) -> Bool { @silent_frames > 0 or not @has_sounded }

pub fn Gate.end_silence(edit self) {
  @has_sounded = true
  @silent_frames = 0
}

pub fn Gate.is_suspected(self) -> Bool { @was_repeated and @since_mute <= @minute }
