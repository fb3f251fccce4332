// These call the real C code.
import ./samples { Sample, Transcript }

fn play(sample: Sample) -> Transcript { sample.transcript(replay) }

test "requests are served as they came, however many tape changes that takes" {
  played =
    play(Sample { events: ["0:00 request ann a1", "0:00 request bo b1", "0:00 request cy a2"] })

  expect played.decisions == [
    "0:00:00 drive 1 mounts A",
    "0:01:30 drive 1 reads a1",
    "0:02:10 drive 1 mounts B in place of A",
    "0:04:46 drive 1 reads b1",
    "0:05:26 drive 1 mounts A in place of B",
    "0:08:02 drive 1 reads a2",
  ]
  expect played.outcomes == ["ann served 0:02:10", "bo served 0:05:26", "cy served 0:08:48"]
}

test "a request whose tape is busy is passed over, and doesn't get a second drive" {
  played = play(Sample {
    drives: 3,
    events: ["0:00 request ann a1", "0:00 request bo a2", "0:00 request cy b1"],
  })

  expect played.decisions == [
    "0:00:00 drive 1 mounts A",
    "0:00:00 drive 2 mounts B",
    "0:01:30 drive 1 reads a1",
    "0:01:30 drive 2 reads b1",
    "0:02:10 drive 1 reads a2",
  ]
}

test "a tape isn't loaded until the drive that had it has put it back" {
  expect play(samples.handover()).decisions[4..] == [
    "0:10:00 drive 1 mounts C in place of A",
    "0:10:01 drive 2 mounts A in place of B",
    "0:15:36 drive 1 reads c1",
    "0:15:36 drive 2 reads a1",
  ]
}

test "nothing overtakes a request that's waiting for room" {
  played = play(Sample {
    disk: "30G",
    events: ["0:00 request ann a1", "0:00 request bo big", "0:00 request cy a2"],
  })

  expect played.decisions[2] == "0:12:10 drive 1 mounts D in place of A"
}

test "one read serves everyone who asks before its file expires" {
  played = play(Sample {
    events: [
      "0:00 request ann a1",
      "0:02 request bo a1",
      "0:12:09 request cy a1",
      "0:12:10 request di a1",
    ],
  })

  expect played.outcomes
    == ["ann served 0:02:10", "bo served 0:02:10", "cy served 0:12:09", "di served 0:12:56"]
}

test "a cancel leaves the other researcher's request, before or during the read" {
  at = each("0:01:00", "0:02:00")
  cancel = "{at} cancel ann a1"
  played = play(Sample { events: ["0:00 request ann a1", "0:00 request bo a1", cancel] })
  expect played.outcomes == ["ann canceled {at}", "bo served 0:02:10"]
}

test "a cancel that's too late, or someone else's, does nothing" {
  cancel = each("0:02:10 cancel ann a1", "0:01 cancel bo a1", "0:01 cancel ann a2")
  expect play(Sample { events: ["0:00 request ann a1", cancel] }).outcomes == ["ann served 0:02:10"]
}

test "a history with no events has an empty run" {
  expect play(Sample { events: [] }) == Transcript { decisions: [], outcomes: [] }
}
