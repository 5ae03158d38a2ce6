// Notices a noise gate, behind which the room is never heard and a soft voice would pass for it.
//
// Loudness can't tell a gate from a muted desk, so two mutes in a minute are taken for one, until a
// minute passes with none. A mute is digital silence on every channel, other than a blank leader.
// room.stet says how these differ from the silence that the room itself watches for.
import ./stretch { frames_in_stretch }

// All of these count unprotected frames.
pub type Gate {
  shortest_mute: Size,
  minute: Size,
  is_in_leader: Bool = true,
  silent_frames: Size = 0,     // In the silence that's in progress.
  since_mute: Size,            // From the end of the latest mute.
  was_repeated: Bool = false,  // Whether that mute began within a minute of the one before.
}

pub fn Gate.new(frames_per_second: Int) -> Gate {
  minute = 60 * frames_per_second
  Gate { shortest_mute: frames_in_stretch(frames_per_second), minute, since_mute: minute }
}

// Takes the next unprotected frame.
pub fn Gate.hear(edit self, is_silent: Bool) {
  @since_mute += 1
  if not is_silent { return @end_silence() }
  if @is_in_leader { return }

  @silent_frames += 1
  if @silent_frames == @shortest_mute { @was_repeated = @since_mute - @silent_frames < @minute }
  if @silent_frames >= @shortest_mute { @since_mute = 0 }
}

pub fn Gate.is_in_silence(self) -> Bool { @silent_frames > 0 or @is_in_leader }

pub fn Gate.end_silence(edit self) {
  @is_in_leader = false
  @silent_frames = 0
}

pub fn Gate.is_suspected(self) -> Bool { @was_repeated and @since_mute <= @minute }
