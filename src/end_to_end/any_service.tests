// Drawn services, which are judged by all the rules in services.tests at once.
import server/scenarios
import ../cuts { Cut }
import ../services { Misstatement, Parts, Plan, Service, Source, Studio, advice }
import ./command { Outputs, Setup, tighten }

with scenarios

pub data Broadcast { cuts: List<Cut>, summary: Text }

// In samples.
pub fn Broadcast.saved(self) -> Int { @cuts.sum(cut => cut.samples) }

// Tightens a drawn service, and checks every rule.
pub fn broadcast(drawn: Service, plan: Plan) -> Broadcast {
  setup = Setup { audio: drawn.audio(), cue_sheet: drawn.cue_sheet(), source: plan.source }
  ran = tighten(setup, "{drawn.options(plan)} --edl edit.edl")
  if plan.source is :file and drawn.is_misstated(plan) {
    expect ran.exit_code == 2 and ran.stderr.contains(advice) and ran.outputs == Outputs {}
    return Broadcast { cuts: [], summary: "" }
  }

  output = ran.audio()
  cuts = drawn.read_cuts(ran.cuts())
  drawn.check_cuts(plan, cuts)
  drawn.check_pauses(plan, output, cuts)
  drawn.check_audio(output, cuts)
  drawn.check_picture(ran.outputs.edl else panic("no edit"), cuts)
  drawn.check_report(plan, output, ran.stderr, ran.exit_code)
  Broadcast { cuts, summary: ran.stderr }
}

test "any service keeps the rules, whatever its stated running time" (
  studio: Studio,
  parts: Parts,
  error: Misstatement,
  excess: u16,
  min_pause: u8,
) {
  drawn = Service(studio, parts)
  _ = broadcast(drawn, Plan {
    source: each(Source.all),
    running_time: drawn.stated_length(error),
    slot: max(drawn.length() - excess, 0),
    min_pause: drawn.samples_in(4 * Int(min_pause)),
  })
}
