// Sets the old queue's run beside the new one's.
import unicode
import ./difference
import ./express { ExpressLane }
import ./history { History, Names }
import ./run { Decision, Outcome, Run }
import ./units { Seconds }

pub data Comparison {
  history: History,
  names: Names,
  lane: ExpressLane,
  old_run: Run,
  new_run: Run,
}

pub fn Comparison.report(self) -> Text {
  [@difference_section(), @totals_section(), @researchers_section()].join("\n")
}

fn Comparison.difference_section(self) -> Text {
  first = difference.find(@old_run.decisions, @new_run.decisions)
    else return "The two queues made the same decisions.\n"

  """
    The queues first differ at decision {first.shared_count + 1}:
      old  {@describe(first.left)}
      new  {@describe(first.right)}

    """
}

fn Comparison.describe(self, decision: Decision?) -> Text {
  decision?.describe(@names) else "has nothing more to do"
}

fn Comparison.totals_section(self) -> Text {
  old_waits = Waits.new(@history, @old_run.outcomes)
  new_waits = Waits.new(@history, @new_run.outcomes)
  var rows: List<List<Text>> = [
    ["", "Old", "New"],
    ["Tape changes", "{mount_count(@old_run)}", "{mount_count(@new_run)}"],
    ["Requests served", "{old_waits.served}", "{new_waits.served}"],
    ["Requests canceled", "{old_waits.canceled}", "{new_waits.canceled}"],
    ["Mean wait", time_cell(old_waits.mean), time_cell(new_waits.mean)],
    ["Longest wait", time_cell(old_waits.longest), time_cell(new_waits.longest)],
  ]

  if @lane.is_open { rows += @express_rows() }
  labeled_table(rows)
}

fn Comparison.express_rows(self) -> List<List<Text>> {
  (old_express, old_other) = @waits_by_lane(@old_run)
  (new_express, new_other) = @waits_by_lane(@new_run)
  [
    ["Express requests", "{old_express.count()}", "{new_express.count()}"],
    ["Express mean wait", time_cell(old_express.mean), time_cell(new_express.mean)],
    ["Other mean wait", time_cell(old_other.mean), time_cell(new_other.mean)],
  ]
}

// Returns the express requests' waits, and then the others'.
fn Comparison.waits_by_lane(self, run: Run) -> (Waits, Waits) {
  (
    Waits.new(@history, run.outcomes.filter(outcome => @lane.has(outcome.ticket))),
    Waits.new(@history, run.outcomes.filter(outcome => not @lane.has(outcome.ticket))),
  )
}

fn Comparison.researchers_section(self) -> Text {
  all_old_waits = @waits_by_researcher(@old_run)
  all_new_waits = @waits_by_researcher(@new_run)
  var rows: List<List<Text>> = [
    ["", "", "Old", "New", "Old mean", "New mean", "Old", "New"],
    ["Researcher", "Requests", "cancels", "cancels", "wait", "wait", "longest", "longest"],
  ]

  for index, name in @names.researchers {
    old_waits = all_old_waits[index]
    new_waits = all_new_waits[index]
    rows.push([
      name,
      "{old_waits.count()}",
      "{old_waits.canceled}",
      "{new_waits.canceled}",
      time_cell(old_waits.mean),
      time_cell(new_waits.mean),
      time_cell(old_waits.longest),
      time_cell(new_waits.longest),
    ])
  }

  rows[2..].sort()
  labeled_table(rows)
}

// The result is indexed by ResearcherId.
fn Comparison.waits_by_researcher(self, run: Run) -> List<Waits> {
  var groups = List.filled(@names.researchers.size, List<Outcome>())
  for outcome in run.outcomes {
    groups[Int(@history.events[outcome.ticket].researcher)].push(outcome)
  }

  groups.map(outcomes => Waits.new(@history, outcomes))
}

// The times are none if there were no requests.
type Waits { served: Int, canceled: Int, mean: Seconds?, longest: Seconds? }

// A canceled request counts for as long as it waited. Otherwise a queue would look better for
// making people give up.
fn Waits.new(history: History, outcomes: [Outcome]) -> Waits {
  waits: List<Seconds> = outcomes.map(outcome => outcome.at - history.events[outcome.ticket].at)
  served = outcomes.count(outcome => outcome.ending is :served)
  Waits { served, canceled: outcomes.size - served, mean: mean(waits), longest: waits.max() }
}

fn Waits.count(self) -> Int { @served + @canceled }

fn mean(waits: [Seconds]) -> Seconds? {
  total = waits.sum(wait => i128(wait))
  Int(try total.div_round(waits.size, :half_up))
}

fn mount_count(run: Run) -> Int {
  run.decisions.count(decision => decision.action is :mount(_, _))
}

fn time_cell(time: Seconds?) -> Text {
  if time is some(seconds) { units.clock(seconds) } else { "-" }
}

// The first column has labels, and the rest have numbers.
fn labeled_table(rows: [List<Text>]) -> Text {
  unicode.format_table(
    rows,
    [unicode.Align.left] + List.filled(rows[0].size - 1, unicode.Align.right),
  )
}
