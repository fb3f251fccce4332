import ./samples { Sample, Transcript }

fn play(sample: Sample) -> Transcript { sample.transcript(replay) }

// The tapes mounted and the files read, in order.
fn order(played: Transcript) -> Text {
  played.decisions.filter_map(decision => decision.words().last()).join(" ")
}

test "the tape that serves the most requests goes first, and is read in one pass" {
  played =
    play(Sample { events: ["0:00 request ann b1", "0:00 request bo a3", "0:00 request cy a1"] })

  expect played.decisions == [
    "0:00:00 drive 1 mounts A",
    "0:01:30 drive 1 reads a1",
    "0:02:10 drive 1 reads a3",
    "0:02:56 drive 1 mounts B",
    "0:05:32 drive 1 reads b1",
  ]
}

test "equal batches go in the order they were asked for" {
  events: List<Str> = ["0:00 request ann c1", "0:00 request bo a1", "0:00 request cy b1"]
  expect order(play(Sample { events })) == "C c1 A a1 B b1"
}

test "a file behind the head waits for those ahead of it" {
  events: List<Str> = ["0:00 request ann a2", "0:02 request bo a1", "0:02 request cy a4"]
  expect order(play(Sample { events })) == "A a2 a4 a1"
}

test "a batch counts only what the disk has room for, and a shared file's room only once" {
  events: List<Str> = [
    "0:00 request ann a1",
    "0:00 request ann a2",
    "0:00 request ann a3",
    "0:00 request bo b1",
    "0:00 request cy b1",
  ]

  expect order(play(Sample { events })) == "A a1 a2 a3 B b1"
  expect order(play(Sample { disk: "10G", events })) == "B b1 A a1 a2 a3"
}

test "a read waits for room, and starts as soon as there is some" {
  played = play(Sample { disk: "19G", events: ["0:00 request ann a1", "0:00 request ann a2"] })
  expect played.decisions[2] == "0:12:10 drive 1 reads a2"
}

test "empty drives are filled first, and then the one that has been idle longest" {
  played = play(Sample {
    drives: 2,
    events: [
      "0:00 request ann a1",
      "0:05 request bo b1",
      "0:10 request ann a2",
      "0:20 request cy c1",
    ],
  })

  expect played.decisions.filter(decision => decision.contains("mounts"))
    == ["0:00:00 drive 1 mounts A", "0:05:00 drive 2 mounts B", "0:20:00 drive 2 mounts C"]
}

test "a file that everyone has canceled isn't fetched" {
  events: List<Str> = ["0:00 request ann a1", "0:00 request bo b1", "0:01 cancel bo b1"]
  expect order(play(Sample { events })) == "A a1"
}
