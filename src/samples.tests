// Small histories that can be worked out by hand, and runs in a form that's easy to read.
import ./history { History }
import ./parser
import ./run { Run }
import ./units

// Reading 10G takes 40s. A load takes 90s, an unload 60s, and a wind of up to 50G takes 6s.
const catalog = """
  file a1 A 0 10G
  file a2 A 10G 10G
  file a3 A 20G 10G
  file a4 A 30G 10G
  file a_far A 9T 10G
  file b1 B 0 10G
  file b2 B 10G 10G
  file b3 B 20G 10G
  file c1 C 0 10G
  file c2 C 10G 10G
  file big D 0 30G
  file a_big A 40G 30G
  file b_big B 30G 30G
  """

pub data Sample { drives: Int = 1, disk: Str = "1T", keep: Str = "10m", events: List<Str> }
pub data Transcript { decisions: List<Text>, outcomes: List<Text> }

// At 0:10 drive 1 changes from A to C. It rewinds A from `a_far` until 0:13:06, and A is back in
// its slot at 0:14:06. Meanwhile drive 2 is given A, for Di.
pub fn handover() -> Sample {
  events: List<Str> = [
    "0:00 request ann a_far",
    "0:06 request bo b1",
    "0:10 request cy c1",
    "0:10:01 request di a1",
  ]

  Sample { drives: 2, events }
}

pub fn Sample.text(self) -> Text {
  "drives {@drives}\ndisk {@disk}\nkeep {@keep}\n{catalog}\n{@events.join("\n")}"
}

pub fn Sample.transcript(self, replay: fn(History) -> Run) -> Transcript {
  (parsed, names) = parser.parse(@text())
  Run { decisions, outcomes } = replay(parsed)
  Transcript {
    decisions: decisions.map(decision => decision.describe(names)),
    outcomes: outcomes.map(outcome => {
      researcher = names.researcher(parsed.events[outcome.ticket].researcher)
      "{researcher} {outcome.ending.name} {units.clock(outcome.at)}"
    }),
  }
}
