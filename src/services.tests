// Draws whole services for the tests of the command, and judges what it makes of them. The rules
// here are written from SPEC.md and NOTES.md, and use none of the filter's arithmetic.
import ./cuts { Cut }
import ./pcm { Encoding, Format }
import ./recordings { Part, Sound, Video, record }

// At the second rate, a time on the cue sheet falls between two samples.
pub type Rate = Int where it is 1000 | 2205
pub type FewChannels = Int where 1 <= it <= 3

pub table LineEnd | text: Str {
  lf              | "\n"
  cr_lf           | "\r\n"
  cr              | "\r"
}

pub data Studio {
  rate: Rate,
  video: Video,
  encoding: Encoding,
  channels: FewChannels,
  line_end: LineEnd,
}

// Positions and lengths are in samples.
pub data Segment { sound: Sound, start: Int, end: Int, is_protected: Bool }
pub data Service { studio: Studio, segments: List<Segment> }
pub type Source = stream | file

pub data Plan {
  running_time: Int,
  slot: Int,
  min_pause: Int,
  source: Source = :stream,
  max_cuts: Int? = none,
}

pub type Parts = List<Part> where it.size <= 12

// How many milliseconds the stated running time is above the real one.
pub type Misstatement = Int where -3000 <= it <= 3000
pub type SlightMisstatement = Int where -999 <= it <= 999

// The excess, as a percentage of all that the pauses can spare.
pub type Demand = Int where 0 <= it <= 120

pub type PauseMs = Int where 1000 <= it <= 2000
pub type FadeOutMs = Int where 0 <= it <= 10_000

// It opens with speech and a pause, so that the room is learned.
pub fn Service.new(studio: Studio, parts: [Part] = []) -> Service {
  var service = Service { studio, segments: [] }
  service.play(:speech, 1000)
  service.play(:room, 1000)
  for part in parts { service.play(part.sound, part.length(), part.is_protected) }
  service
}

pub fn Service.play(edit self, sound: Sound, ms: Int, is_protected: Bool = false) {
  start = @length()
  @segments.push(Segment { sound, start, end: start + @samples_in(ms), is_protected })
}

pub fn Service.samples_in(self, ms: Int) -> Int { ms * @studio.rate / 1000 }
pub fn Service.length(self) -> Int { @segments.last()?.end else 0 }

// The running time stays past the last cue's start, since the sheet would otherwise be refused.
pub fn Service.stated_length(self, error: Misstatement) -> Int {
  last_cue = @segments.last_where(segment => segment.is_protected)?.start else 0
  max(@length() + @samples_in(error), last_cue + 1)
}

fn Service.format(self) -> Format {
  Format { encoding: @studio.encoding, channels: @studio.channels }
}

pub fn Service.audio(self) -> List<u8> {
  record(@segments.map(each => (each.sound, each.end - each.start)), @format())
}

fn Service.time(self, samples: Int, rounding: Round) -> Text {
  micros = samples.mul_div(1_000_000, @studio.rate, rounding) else panic("a service is short")
  "{micros / 1_000_000}.{(micros % 1_000_000).zero_pad(6)}"
}

// The cues come last first, and their times are rounded inward.
pub fn Service.cue_sheet(self) -> Text {
  var lines: List<Text> = ["# Sunday", ""]
  for segment in reverse @segments {
    if segment.is_protected {
      kind = ["prayer", "Hymn #304", "music", "silence"][lines.size % 4]
      lines.push("{@time(segment.start, :ceiling)} {@time(segment.end, :floor)} {kind}")
    }
  }

  lines.join(@studio.line_end.text)
}

pub fn Service.options(self, plan: Plan) -> Text {
  "--rate {@studio.rate} --fps {@studio.video.rate} --format {@studio.encoding.name}"
    + " --channels {@studio.channels} --running-time {@time(plan.running_time, :floor)}"
    + " --slot {@time(plan.slot, :floor)} --min-pause {@time(plan.min_pause, :floor)}"
    + if plan.max_cuts is some(limit) { " --max-cuts {limit}" } else { "" }
}

// Reads the cut list, and checks that its timecodes name the same frames as its numbers.
pub fn Service.read_cuts(self, csv: Str) -> List<Cut> {
  var cuts = List<Cut>()
  for row in csv.lines()[1..] {
    fields = row.split(',').list()
    [first_frame, frames, first_sample, samples] = fields[4..].map(number) else panic("bad row")
    expect number(fields[0]) == cuts.size + 1
    expect fields[1..4].map(timecode => @frame_at(timecode))
      == [first_frame, first_frame + frames, first_frame - cuts.sum(cut => cut.frames)]
    cuts.push(Cut { first_frame, frames, first_sample, samples })
  }

  cuts
}

fn number(digits: Str) -> Int { digits.to_int() else panic("expected a number") }

fn Service.frame_at(self, timecode: Str) -> Int {
  fields = timecode.replace(";", ":").split(':').map(number)
  minutes = 60 * fields[0] + fields[1]
  dropped = if @studio.video is :ntsc { 2 * (minutes - minutes / 10) } else { 0 }
  (60 * minutes + fields[2]) * @studio.video.rate.nominal + fields[3] - dropped
}

// A frame is `per_frame` / `per_sample` samples long.
fn Service.frame_fraction(self) -> (Int, Int) {
  (@studio.rate * @studio.video.seconds, @studio.video.frames)
}

// The cuts are in order and in step with the picture, and the last frame that went had to go.
pub fn Service.check_cuts(self, plan: Plan, cuts: [Cut]) {
  (per_frame, per_sample) = @frame_fraction()
  var frames = 0, samples = 0, last_end = -1
  for cut in cuts {
    frames += cut.frames
    samples += cut.samples
    expect cut.frames > 0 and cut.first_sample > last_end
    expect cut.first_sample == cut.first_frame * per_frame / per_sample
    expect samples == frames * per_frame / per_sample
    last_end = cut.first_sample + cut.samples
  }

  longest = if plan.source is :file { @length() } else { max(plan.running_time, @length()) }
  expect frames == 0 or longest - (frames - 1) * per_frame / per_sample > plan.slot
}

// `spares` are the longest cuts that the pauses could take. Together the pauses give the excess, or
// all that they can, and each gives its share of that, rounded down or up.
pub fn Service.check_shares(self, plan: Plan, spares: [Cut], cuts: [Cut]) {
  (per_frame, per_sample) = @frame_fraction()
  total = spares.sum(spare => spare.frames)
  wanted = min((max(@length() - plan.slot, 0) * per_sample).ceil_div(per_frame), total)
  expect cuts.sum(cut => cut.frames) == wanted

  var placed = 0
  for spare in spares {
    inside = cuts.filter(cut => 0 <= cut.first_frame - spare.first_frame < spare.frames)
    given = inside.sum(cut => cut.frames)
    expect wanted * spare.frames / total <= given <= (wanted * spare.frames).ceil_div(total)
    placed += inside.size
  }

  expect placed == cuts.size
}

// Each cut and its crossfade fall between things that mustn't be touched, and leave the minimum
// there.
pub fn Service.check_pauses(self, plan: Plan, output: [u8], cuts: [Cut]) {
  input = @audio()
  width = @studio.encoding.bytes * @studio.channels
  untouchable = @segments.filter(each => each.is_protected or each.sound is :speech)
  for index, segment in untouchable {
    expect cuts.all(cut => {
      cut.first_sample >= segment.end or cut.first_sample + cut.samples <= segment.start
    })

    moved = segment.start - saved_before(cuts, segment.start)
    expect output[moved * width..].starts_with(input[segment.start * width..segment.end * width])

    next = untouchable.get(index + 1)?.start else @length()
    removed = saved_before(cuts, next) - saved_before(cuts, segment.end)
    expect removed == 0 or next - segment.end - removed >= plan.min_pause
  }
}

// Makes the listed cuts as an editor would, from the last one back. The result has to be the same,
// but for the 10 ms after each join, which lie between the two sounds that are joined.
pub fn Service.check_audio(self, output: [u8], cuts: [Cut]) {
  channels = @studio.channels
  input = @values(@audio())
  var tightened = copy input, actual = @values(output)
  for cut in reverse cuts {
    tightened.remove_range(cut.first_sample * channels, (cut.first_sample + cut.samples) * channels)
  }

  expect actual.size == tightened.size
  for cut in reverse cuts {
    join = (cut.first_sample - saved_before(cuts, cut.first_sample)) * channels
    for offset in 0..min(@samples_in(10) * channels, tightened.size - join) {
      outgoing = input[cut.first_sample * channels + offset]
      incoming = tightened[join + offset]
      expect min(outgoing, incoming) <= actual[join + offset] <= max(outgoing, incoming)
      actual[join + offset] = incoming
    }
  }

  expect actual == tightened
}

// `faded` has to be `plain` with a fade of `length` samples, wherever the cue sheet allows one.
// Returns how many samples it didn't allow.
pub fn Service.check_fade_out(self, plain: [u8], faded: [u8], cuts: [Cut], length: Int) -> Int {
  var is_protected =
    @segments.flat_map(each => List.filled(each.end - each.start, each.is_protected))
  for cut in reverse cuts {
    is_protected.remove_range(cut.first_sample, cut.first_sample + cut.samples)
  }

  expect faded.size == plain.size
  before = @values(plain)
  for index, value in @values(faded) {
    sample = index / @studio.channels
    following = is_protected.size - 1 - sample
    is_kept = following >= length or is_protected[sample]
    level = if is_kept { before[index].abs() } else { before[index].abs() * following / length }
    expect value == before[index].sign() * level
    expect value.abs() <= before[index].abs()
  }

  is_protected.last_items(length).count(each => each)
}

// Plays the picture's edit. It has to show each whole frame that isn't cut, in order and with no
// gap.
pub fn Service.check_picture(self, edl: Str, cuts: [Cut]) {
  var shown = List<Int>()
  for index, line in edl.lines()[3..] {
    fields = line.words().list()
    [start, end, at, until] =
      fields[4..].map(timecode => @frame_at(timecode)) else panic("bad event")
    expect number(fields[0]) == index + 1 and start < end and at == shown.size
    shown.append(List.filled_by(end - start, offset => start + offset))
    expect until == shown.size
  }

  (per_frame, per_sample) = @frame_fraction()
  var kept = List<Int>(), frame = 0
  while (frame + 1) * per_frame / per_sample <= @length() {
    if not cuts.any(cut => 0 <= frame - cut.first_frame < cut.frames) { kept.push(frame) }
    frame += 1
  }

  expect shown == kept
}

fn Service.values(self, audio: [u8]) -> List<Int> {
  List.filled_by(audio.size / @studio.encoding.bytes, at => @studio.encoding.value(audio, at))
}

pub const advice = "Check --running-time, --rate, --channels and --format."

pub fn Service.is_misstated(self, plan: Plan) -> Bool {
  (plan.running_time - @length()).abs() >= @studio.rate
}

// The summary and the exit code tell the truth about the audio that was written.
pub fn Service.check_report(self, plan: Plan, output: [u8], summary: Str, exit_code: Int) {
  overrun = output.size / (@studio.encoding.bytes * @studio.channels) - plan.slot
  expect exit_code == if @is_misstated(plan) { 4 } else if overrun > 0 { 1 } else { 0 }
  expect summary.contains(advice) == (@length() - plan.running_time >= @studio.rate)
  expect summary.contains("The result fits the slot.") == (overrun <= 0)
  if overrun > 0 {
    ms = (overrun * 1000).ceil_div(@studio.rate)
    time = "0:{(ms / 60_000).zero_pad(2)}:{(ms / 1000 % 60).zero_pad(2)}.{(ms % 1000).zero_pad(3)}"
    (per_frame, per_sample) = @frame_fraction()
    expect summary.contains(
      "Couldn't save {time} ({(overrun * per_sample).ceil_div(per_frame).with_commas()} frame"
    )
  }
}

pub fn saved_before(cuts: [Cut], sample: Int) -> Int {
  cuts.filter(cut => cut.first_sample < sample).sum(cut => cut.samples)
}
