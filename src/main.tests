import server/scenarios { CommandResult }
import ./samples { Sample }
import ./tool { expect_refusal, expect_report, run_tool }

// The old queue serves the first two at 0:02:10 and 0:05:26, and Ann gives up on her second file.
// The new one serves Ann at 0:02:10 and 0:02:50, and Zoe at 0:06:06.
fn interleaved() -> Text {
  events: List<Str> = [
    "0:00 cancel max a1",
    "0:00 request ann a1",
    "0:00:20 request zoe b1",
    "0:00:31 request ann a2",
    "0:06 cancel ann a2",
  ]

  Sample { events }.text()
}

const interleaved_report = """
  The queues first differ at decision 3:
    old  0:02:10 drive 1 mounts B in place of A
    new  0:02:10 drive 1 reads a2

                         Old      New
  Tape changes             3        2
  Requests served          2        3
  Requests canceled        1        0
  Mean wait          0:04:15  0:03:25
  Longest wait       0:05:29  0:05:46

                            Old      New  Old mean  New mean      Old      New
  Researcher  Requests  cancels  cancels      wait      wait  longest  longest
  ann                2        1        0   0:03:50   0:02:15  0:05:29  0:02:19
  max                0        0        0         -         -        -        -
  zoe                1        0        0   0:05:06   0:05:46  0:05:06  0:05:46

  """

test "a history in a file or on standard input is compared" with scenarios {
  expect_report("history.txt", interleaved(), interleaved_report)
  expect_report("-", interleaved(), interleaved_report)
}

test "with no patience and no turn, the new queue chooses as the old one does" with scenarios {
  strict = run_tool("--overdue 0s --turn 0s -", interleaved())
  expect strict.stdout.starts_with("The two queues made the same decisions.\n\n")
  expect_report("--overdue 0s -", interleaved(), interleaved_report)
  expect_report("--turn 0s -", interleaved(), interleaved_report)
  expect run_tool("--overdue 110s --turn 40s -", interleaved()) == strict
}

test "a queue may have run out of decisions where the two differ" with scenarios {
  // Only the new queue reads Cy's file while Bo's is waiting for room.
  events: List<Str> = [
    "0:00 request ann a1",
    "0:00 request bo big",
    "0:00 request cy a2",
    "0:05 cancel bo big",
    "0:05 cancel cy a2",
  ]

  compared = run_tool("-", Sample { disk: "30G", events }.text())
  expect compared.stdout.contains("old  has nothing more to do\n  new  0:02:10 drive 1 reads a2\n")
}

// At 0:10 both queues mount B in drive 2 and read a2 in drive 1, but they get to the two drives in
// opposite orders.
test "jobs that both queues start in the same second aren't a difference" with scenarios {
  events: List<Str> = ["0:00 request ann a1", "0:10 request bo b1", "0:10 request ann a2"]
  later: List<Str> = ["0:20 request cy a4", "0:20 request cy a3"]

  same = run_tool("-", Sample { drives: 2, events }.text())
  expect same.stdout.lines()[0] == "The two queues made the same decisions."

  different = run_tool("-", Sample { drives: 2, events: events + later }.text())
  expect different.stdout.lines()[..3] == [
    "The queues first differ at decision 6:",
    "  old  0:20:00 drive 1 reads a4",
    "  new  0:20:00 drive 1 reads a3",
  ]
}

test "a job that both queues start isn't shown as what one did instead" with scenarios {
  // At 0:10 both queues read a2 in drive 1, and they give drive 2 different tapes.
  events: List<Str> = [
    "0:00 request ann a1",
    "0:10 request bo b1",
    "0:10 request ann a2",
    "0:10 request cy c1",
    "0:10 request cy c2",
  ]

  compared = run_tool("-", Sample { drives: 2, events }.text())
  expect compared.stdout.lines()[..3] == [
    "The queues first differ at decision 4:",
    "  old  0:10:00 drive 2 mounts B",
    "  new  0:10:00 drive 2 mounts C",
  ]
}

test "a library with no files has an empty report" with scenarios {
  compared = run_tool("-", "drives 1\ndisk 1G\nkeep 0s")
  expect compared.exit_code == 0 and compared.stdout.contains("Tape changes         0    0\n")
}

test "a bad history exits with 1, and a bad command line with 2" with scenarios {
  expect run_tool("-", "drives 1\ndrives 2") == CommandResult {
    exit_code: 1,
    stderr: "which-tape: line 2: this setting was already given\n",
  }

  expect run_tool("history.txt", [0xff])
    == CommandResult { exit_code: 1, stderr: "which-tape: the history isn't UTF-8 text\n" }
  expect run_tool("lost", "")
    == CommandResult { exit_code: 2, stderr: "which-tape: \"lost\": no such file or folder\n" }
  expect_refusal("--turn 1500ms -", interleaved(), ["whole seconds"])
}

test "--express 0 is the default" with scenarios {
  expect_report("--express 0 -", interleaved(), interleaved_report)
}

test "the express rows are there even if no request is express, or every one is" with scenarios {
  history = Sample { events: ["0:00 request ann a1", "0:00 request ann a2"] }.text()

  expect run_tool("--express 1 -", history).stdout.lines()[8..11] == [
    "Express requests         0        0",
    "Express mean wait        -        -",
    "Other mean wait    0:02:30  0:02:30",
  ]

  expect run_tool("--express 1000000 -", history).stdout.lines()[8..11] == [
    "Express requests         2        2",
    "Express mean wait  0:02:30  0:02:30",
    "Other mean wait          -        -",
  ]
}

test "--express only takes a whole number from 0 to 1000000" with scenarios {
  limit = each("-1", "1000001", "2.5", "1e3", "0x10", "1_000", "ten", "", "99999999999999999999")

  expect_refusal("--express={limit} -", interleaved(), ["--express"])
}

test "--reserve 0 is the default, and needs no express lane" with scenarios {
  expect_report("--reserve {each("0", "0G")} -", interleaved(), interleaved_report)
}

test "a reserve is refused with --express 0, before the history is read" with scenarios {
  expect_refusal("--express 0 --reserve 1 lost", "", ["--express"])
}

test "a file that's too big for the reserve is refused, though an express request shares it"
    with scenarios {
  // Bo asks first, but it's Ann's requests that decide which of the two equal files is named.
  events: List<Str> = [
    "0:00 request bo a_big",
    "0:00 request cy b_big",
    "0:30 request ann b_big",
    "0:30 request ann a_big",
  ]

  history = Sample { disk: "40G", events }.text()
  reserve = each("10000000001", "40G", "1000P")
  expect run_tool("--express 1 --reserve {reserve} -", history) == CommandResult {
    exit_code: 2,
    stderr: "which-tape: --reserve leaves no room for b_big, so it can be at most 10000000000 bytes\n",
  }
}

test "a mistake in the history is reported before a reserve that's too large" with scenarios {
  expect_refusal(
    "--express 1 --reserve 1T -",
    interleaved() + "\nfile x A 0 1G",
    ["overlaps"],
    exit_code: 1,
  )
}

test "--reserve only takes a size that a history could have" with scenarios {
  size = each("-1", "-1G", "0.5", "G", "10%", "'2 G'", "", "1001P", "99999999999999999999")

  expect_refusal("--express 1 --reserve={size} -", interleaved(), ["--reserve", "has to be a size"])
}

// The old queue's figures in a report with an express lane, from its totals and then its
// researchers.
fn old_figures(report: Str) -> List<Str> {
  rows = report.lines().map(line => line.words().list())
  totals = rows.find_where(row => row.starts_with(["Tape", "changes"])) else panic("no totals")
  rows[totals..totals + 8].map(row => row[row.size - 2])
    + rows[totals + 11..].flat_map(row => [row[1], row[2], row[4], row[6]])
}

test "the old queue's figures are the same whatever the reserve is" with scenarios {
  reserve = each("981G", "0.99T", "921GiB")

  without = run_tool("--express 1 -", interleaved())
  reserved = run_tool("--express 1 --reserve {reserve} -", interleaved())
  expect reserved.stdout != without.stdout
  expect old_figures(reserved.stdout) == old_figures(without.stdout)
}
