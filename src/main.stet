// The command's steps and its exit codes. The code in files/ is part of this module, since
// package.stet lets no other use files.
part files/clashes, files/inputs, files/outputs, files/readings

import cli
import file_details
import io
import system
import ./cues
import ./edl
import ./elapsed { Elapsed }
import ./fade_out { Tail }
import ./longest
import ./options { Options }
import ./protection { Protection }
import ./report
import ./rules { fades_out }
import ./settings { Settings }
import ./survey { Survey }
import ./tightener { Outcome, Tightener }
import ./timebase { Timebase }
import ./timecode { Timecodes }

type Failure = bad_input(Text) | write_failed(Text)

fn run(options: Options, settings: Settings) -> Outcome {
  timecodes = options.timecodes() catch problem {
    fail Failure.bad_input("--start-timecode {problem.message}")
  }

  check_files(options) catch io.Error(e) { fail Failure.bad_input("{e}") }
  protection = read_cue_sheet(options.cues.path(), options.running_time, settings.timebase)
  var recording = open_recording(options.input?.path(), settings) catch io.Error(e) {
    fail Failure.bad_input("{e}")
  }

  save_outputs(
    options,
    timecodes,
    write => recording.tighten(settings, protection, write),
  ) catch io.Error(e) {
    fail Failure.write_failed("{e}")
  }
}

table exit_code(verdict: report.Verdict) -> u8 {
  :fits      => 0
  :too_long  => 1
  :broke_off => 4
  :ran_long  => 4
}

pub fn main() -> u8 {
  options = cli.read<Options>("tighten", reject_repeats: true) catch e { return cli.report(e) }
  settings = options.settings()
  outcome = run(options, settings) catch failure {
    return match failure {
      :bad_input(why) => io.report(2, "tighten: {system.unquoted_line(why)}")
      :write_failed(why) => io.report(3, "tighten: couldn't write {system.unquoted_line(why)}")
    }
  }

  io.print_error(report.summary(settings, outcome))
  exit_code(report.verdict(settings, outcome))
}
