// Runs the real main on a simulated machine. The other files in this folder have the tests, each on
// one subject.
import server/scenarios { read_file, read_file_bytes, run_command, write_file }
import ../main
import ../recordings { by_turns, record }
import ../services { Source }

// What's in out.raw, cuts.csv and edit.edl.
pub data Outputs { audio: List<u8>? = none, cuts: Text? = none, edl: Text? = none }

pub const last_run = Outputs {
  audio: copy "the last run's audio".bytes,
  cuts: "the last run's cuts",
  edl: "the last run's edit",
}

// What a run starts with. A file is in.raw, and a stream is on standard input.
pub data Setup {
  audio: List<u8>,
  cue_sheet: Text = "",
  source: Source = :file,
  outputs: Outputs = Outputs {},
}

// Seven seconds with two pauses. The cue sheet protects the second one.
pub fn sunday() -> Setup {
  Setup {
    audio: record([
      (:speech, 1000),
      (:room, 2000),
      (:speech, 1000),
      (:room, 2000),
      (:speech, 1000),
    ]),
    cue_sheet: "\u{feff}# Sunday\r\n0:04 0:06 silence Remembrance\r\n",
  }
}

// Down to a minimum of 0.4 s, its pauses can spare 20, 10, 40 and 20 frames.
pub fn four_pauses() -> Setup {
  Setup { audio: by_turns([1000, 1200, 1000, 800, 1000, 2000, 1000, 1200, 1000]) }
}

pub data Ran { exit_code: Int, stdout: Text, stderr: Text, outputs: Outputs }

pub fn Ran.audio(self) -> List<u8> { @outputs.audio else panic("no audio: {@stderr}") }
pub fn Ran.cuts(self) -> Text { @outputs.cuts else panic("no cut list: {@stderr}") }

// Runs the command once, on a machine of its own. The recording has to be left as it was.
pub fn tighten(setup: Setup, arguments: Str = "") -> Ran {
  var runs = List<Ran>()
  on_machine(setup, () => {
    runs.push(tighten_here(setup, arguments))
    expect setup.source is :stream or read_file_bytes("in.raw") == setup.audio
  })

  runs[0]
}

// Expects a refusal, both with no outputs yet and over all the last run's. Returns its message.
pub fn refusal(setup: Setup, arguments: Str = "") -> Text {
  first = tighten(setup, arguments)
  again = tighten(Setup { ..setup, outputs: last_run }, "--edl edit.edl {arguments}")
  for ran in [first, again] {
    expect ran.exit_code == 2 and ran.stdout == "" and ran.stderr == first.stderr
  }

  message = first.stderr.strip_prefix("tighten: ")?.strip_suffix("\n")
  message else panic("not a refusal's message: {first.stderr}")
}

// This and `tighten_here` are for a test that does more on the machine than one run.
pub fn on_machine(setup: Setup, scene: fn()) {
  scenarios.run(main.main, autostart: false, () => {
    if setup.source is :file { write_file("in.raw", setup.audio) }
    write_file("cues.txt", setup.cue_sheet)
    if setup.outputs.audio is some(audio) { write_file("out.raw", audio) }
    if setup.outputs.cuts is some(cuts) { write_file("cuts.csv", cuts) }
    if setup.outputs.edl is some(edl) { write_file("edit.edl", edl) }
    scene()
  })
}

// Whichever test it's in, a run that's refused has to leave the outputs as they were.
pub fn tighten_here(setup: Setup, arguments: Str = "") -> Ran {
  before = outputs_here()
  input: [u8] = if setup.source is :stream { setup.audio } else { [] }
  ran = run_command(command_line(setup, arguments), input)
  outputs = outputs_here()
  expect ran.exit_code != 2 or outputs == before
  Ran { exit_code: ran.exit_code, stdout: ran.stdout, stderr: ran.stderr, outputs }
}

pub fn outputs_here() -> Outputs {
  Outputs {
    audio: read_file_bytes("out.raw"),
    cuts: read_file("cuts.csv"),
    edl: read_file("edit.edl"),
  }
}

// Usually a sample is a millisecond, a frame is 40 samples, and the running time is the real one.
// An option or an operand in `arguments` replaces the usual one, or an earlier one.
pub fn command_line(setup: Setup, arguments: Str = "") -> Text {
  line = "--rate 1000 --channels 1 --fps 25 --running-time {seconds_text(setup.audio.size / 2)}"
    + " --slot 6 --cues cues.txt --cuts cuts.csv -o out.raw {arguments}"

  var operand: Text = if setup.source is :file { "in.raw" } else { "" }
  var values = Map<Text, Text>(), option: Text? = none
  for word in line.words() {
    if option.take() is some(name) {
      values[name] = word
    } else if word.starts_with("-") and word != "-" {
      option = word
    } else {
      operand = word
    }
  }

  (values.map((name, value) => "{name} {value}") + [operand]).join(" ")
}

pub fn seconds_text(ms: Int) -> Text { "{ms / 1000}.{(ms % 1000).zero_pad(3)}" }

// The picture's edit with these events, each given as its four timecodes.
pub fn edl_of(events: [Str]) -> Text {
  var text = "TITLE: TIGHTEN\nFCM: NON-DROP FRAME\n\n"
  for index, times in events { text.add("00{index + 1}  AX       V     C        {times}\n") }
  text
}
