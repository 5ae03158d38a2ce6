// What people read: the video editor's cut list, and the operator's summary.
import ./cuts { CutList }
import ./elapsed { clock_text }
import ./longest { cuts_needed }
import ./settings { Settings }
import ./tightener { Outcome }
import ./timebase { Timebase }
import ./timecode { Timecodes }

const header = "cut,in,out,join,first_frame,frames,first_sample,samples\n"
const advice = "Check --running-time, --rate, --channels and --format."

pub fn cut_list_csv(list: CutList, timecodes: Timecodes) -> Text {
  var csv = copy header, frames_cut = 0
  for index, cut in list.cuts {
    cut_in = timecodes.in_recording(cut.first_frame)
    cut_out = timecodes.in_recording(cut.first_frame + cut.frames)
    join = timecodes.from_zero(cut.first_frame - frames_cut)
    csv.add("{index + 1},{cut_in},{cut_out},{join},")
    csv.add("{cut.first_frame},{cut.frames},{cut.first_sample},{cut.samples}\n")
    frames_cut += cut.frames
  }

  csv
}

// A running time may be given to the second. If it's further out, the source has died, or an option
// is wrong and may have put every cue in the wrong place.
fn is_short(settings: Settings, samples: Size) -> Bool {
  settings.running_time - samples >= settings.timebase.sample_rate
}

fn is_long(settings: Settings, samples: Size) -> Bool {
  samples - settings.running_time >= settings.timebase.sample_rate
}

// Says why a file of this many samples is refused, if it is.
pub fn wrong_length(settings: Settings, samples: Size) -> Text? {
  claim (result is none)
    == ((samples - settings.running_time).abs() < settings.timebase.sample_rate)

  if not is_short(settings, samples) and not is_long(settings, samples) { return none }
  stated = length(settings.timebase, settings.running_time)
  "the audio lasts {length(settings.timebase, samples)}, and not {stated}. {advice}"
}

// A recording broke off if it's a second or more short, or ended in a read error or inside a
// sample.
pub type Verdict = fits | too_long | broke_off | ran_long

pub fn verdict(settings: Settings, outcome: Outcome) -> Verdict {
  claim if result is :fits {
    outcome.input_samples - outcome.list.samples <= settings.slot
  }

  claim if result is :too_long { outcome.input_samples - outcome.list.samples > settings.slot }

  // Audio that's a second or more from its running time may have had its cues in the wrong place.
  claim if result is :fits | :too_long {
    (outcome.input_samples - settings.running_time).abs() < settings.timebase.sample_rate
  }

  claim if result is :ran_long {
    outcome.input_samples - settings.running_time >= settings.timebase.sample_rate
  }

  claim (result is :broke_off)
    == (outcome.read_error is not none
      or outcome.stray_bytes > 0
      or settings.running_time - outcome.input_samples >= settings.timebase.sample_rate)

  if outcome.read_error is not none { return :broke_off }
  if is_short(settings, outcome.input_samples) or outcome.stray_bytes > 0 { return :broke_off }
  if is_long(settings, outcome.input_samples) { return :ran_long }
  if outcome.output_samples() > settings.slot { :too_long } else { :fits }
}

pub fn summary(settings: Settings, outcome: Outcome) -> Text {
  timebase = settings.timebase
  list = outcome.list
  counts = "{list.frames.with_noun("frame", "frames")} in {list.cuts.size.with_noun("cut", "cuts")}"
  var lines: List<Text> = [
    "Recording  {length(timebase, outcome.input_samples)}",
    "Saved      {length(timebase, list.samples)}  ({counts})",
    "Result     {length(timebase, outcome.output_samples())}",
    "Slot       {length(timebase, settings.slot)}",
  ]

  extra = outcome.input_samples - settings.running_time
  if extra.abs() >= timebase.samples_in(1) {
    comparison = if extra > 0 { "longer" } else { "shorter" }
    lines.push("The audio is {length(timebase, extra.abs())} {comparison} than --running-time.")
  }

  if outcome.read_error is some(why) { lines.push("Couldn't read any more of {why}") }

  if outcome.stray_bytes > 0 {
    lines.push("The audio ends in part of a sample. Check --format and --channels.")
  }

  if outcome.unfaded > 0 {
    time = clock_text(timebase.milliseconds_in(outcome.unfaded, :ceiling))
    lines.push("Didn't fade {time} of the ending, since the cue sheet protects it.")
  }

  lines.push(fit_line(timebase, outcome.output_samples() - settings.slot))
  if limit_that_fits(settings, outcome) is some(limit) {
    lines.push("It would fit with --max-cuts {limit}.")
  }

  if verdict(settings, outcome) is :broke_off {
    lines.push("The recording seems to have broken off, so the result may be incomplete.")
  }

  if is_long(settings, outcome.input_samples) {
    lines.push("The cues may have been in the wrong place. {advice}")
  }

  lines.join("\n")
}

// The least limit on cuts that would meet the slot, if the one that was given is too low.
fn limit_that_fits(settings: Settings, outcome: Outcome) -> Size? {
  max_cuts = try settings.max_cuts
  needed = try cuts_needed(outcome.spares, settings.excess_frames(outcome.input_samples))
  if needed > max_cuts { needed } else { none }
}

fn fit_line(timebase: Timebase, overrun: Int) -> Text {
  if overrun <= 0 { return "The result fits the slot." }

  // This is rounded up, so that even one sample shows.
  time = clock_text(timebase.milliseconds_in(overrun, :ceiling))
  "Couldn't save {time} ({timebase.frames_covering(overrun).with_noun("frame", "frames")})."
}

fn length(timebase: Timebase, samples: Size) -> Text {
  clock_text(timebase.milliseconds_in(samples, :half_up))
}
