// A stream that breaks off is still written, since it may be the only copy.
import io
import system { FakeDisk, FakeEnv, FakeLog, FakeStdout, FsError }
import unix { FakeStderr, FakeTerminal }
import server/scenarios
import ../main
import ../services { FadeOutMs, Parts, Plan, Service, Studio }
import ./command { Setup, seconds_text, sunday, tighten }

test "exits with 4 if the stream breaks off" with scenarios {
  setup = Setup { ..sunday(), audio: sunday().audio[..each(2, 8000, 13_999)], source: :stream }
  expect tighten(setup, "--running-time 7").exit_code == 4
}

test "an unfinished last sample is dropped and reported" with scenarios {
  whole = "LLRR".repeat(100)
  setup = Setup { audio: concat([whole, "LLR"]), source: :stream }
  ran = tighten(setup, "--channels 2 --running-time 0.1 --slot 1 -o -")
  expect ran.exit_code == 4 and ran.stdout == whole and ran.stderr.contains("part of a sample")
}

// Gives its audio in pieces. Then it fails once, if it has an error, as a reset connection does.
shared type Sender { audio: List<u8>, piece: Size, error: FsError?, sent: Size = 0 }

Sender is Stdin {
  fn read(edit self, _max_bytes: Int) -> Stdin.read { panic("a Reader uses read_into") }

  fn read_into(edit self, edit into: [u8]) -> Stdin.read_into {
    size = min(into.size, min(@piece, @audio.size - @sent))
    if size == 0 {
      return if @error.take() is some(error) { :failed(error) } else { :closed }
    }

    for at in 0..size { into[at] = @audio[@sent + at] }
    @sent += size
    :ok(size)
  }

  fn open_file(self) -> Stdin.open_file { :stream }
  fn stat_file(self) -> Stdin.stat_file { :stream }
}

data Received { exit_code: u8, summary: Text, outputs: List<List<u8>?> }

// A scenario's standard input can't fail, so this runs main on fakes.
fn receive(take sender: Sender, options: Str, cue_sheet: Str) -> Received {
  line = "{options} --cues cues.txt --cuts cuts.csv -o out.raw --edl edit.edl"
  env = FakeEnv { arguments: line.words().map(word => copy word), trusts_arguments: true }
  with Env = take env,
      Stdin = take sender,
      Log = FakeLog.new(),
      Stderr = FakeStderr.new(),
      Terminal = FakeTerminal { attached: false },
      Stdout, Console = FakeStdout.new(),
      Fs, Disk, FileInfo, FileControl = FakeDisk.new() {
    Fs.files["cues.txt"] = copy cue_sheet.bytes
    exit_code = main.main()
    outputs = ["out.raw", "cuts.csv", "edit.edl"].map(name => copy Fs.files.get(name))
    Received { exit_code, summary: Log.lines.join("\n") + Stderr.bytes.utf8_lossy(), outputs }
  }
}

type Piece = Int where 1 <= it <= 70_000

test "wherever a stream fails, it's written as if it had been closed there" (
  studio: Studio,
  parts: Parts,
  bytes: u16,
  piece: Piece,
  error: FsError,
  excess: u16,
  fade_out_ms: FadeOutMs,
) {
  drawn = Service(studio, parts)
  audio = drawn.audio()
  width = studio.channels * studio.encoding.bytes
  size =
    min(each(Int(bytes) % 16, width, audio.size - Int(bytes) % audio.size, audio.size), audio.size)
  plan = Plan {
    running_time: drawn.length(),
    slot: max(drawn.length() - excess, 0),
    min_pause: drawn.samples_in(200),
  }

  options = "{drawn.options(plan)} --fade-out {seconds_text(fade_out_ms)}"
  closed = receive(Sender { audio: audio[..size], piece, error: none }, options, drawn.cue_sheet())
  broken = receive(Sender { audio: audio[..size], piece, error }, options, drawn.cue_sheet())
  expect broken.outputs == closed.outputs
  expect broken.outputs.all(output => (output is none) == (size < width))
  expect broken.exit_code == if size < width { 2 } else { 4 }
  expect broken.summary.contains("{io.error("standard input", error)}")
  expect size < width or closed.summary.lines().all(line => broken.summary.contains(line))
}
