import ./express { ExpressLimit }
import ./samples { Sample, Transcript }
import ./units { Period }

fn play(
  sample: Sample,
  overdue: Period = 4h,
  turn: Period = 30m,
  limit: ExpressLimit = 0,
  reserve: Str = "0",
) -> Transcript {
  policy = Policy {
    overdue_after: overdue.seconds(),
    turn: turn.seconds(),
    reserve: units.parse_bytes(reserve) else panic("the reserve isn't a size"),
  }

  sample.transcript(parsed => replay(parsed, policy, ExpressLane(parsed, limit)))
}

// The tapes mounted and the files read, in order.
fn order(played: Transcript) -> Text {
  played.decisions.filter_map(decision => decision.words().get(4)).join(" ")
}

test "the tape that serves the most requests goes first, and is read in one pass" {
  played =
    play(Sample { events: ["0:00 request ann b1", "0:00 request bo a3", "0:00 request cy a1"] })

  expect played.decisions == [
    "0:00:00 drive 1 mounts A",
    "0:01:30 drive 1 reads a1",
    "0:02:10 drive 1 reads a3",
    "0:02:56 drive 1 mounts B in place of A",
    "0:05:32 drive 1 reads b1",
  ]
}

test "equal batches go in the order they were asked for" {
  events: List<Str> = ["0:00 request ann c1", "0:00 request bo a1", "0:00 request cy b1"]
  expect order(play(Sample { events })) == "C c1 A a1 B b1"
}

test "a file behind the head waits for those ahead of it" {
  events: List<Str> = ["0:00 request ann a2", "0:02 request bo a1", "0:02 request cy a4"]
  expect order(play(Sample { events })) == "A a2 a4 a1"
}

test "a batch counts only what the disk has room for, and a shared file's room only once" {
  events: List<Str> = [
    "0:00 request ann a1",
    "0:00 request ann a2",
    "0:00 request ann a3",
    "0:00 request bo b1",
    "0:00 request cy b1",
  ]

  expect order(play(Sample { events })) == "A a1 a2 a3 B b1"
  expect order(play(Sample { disk: "10G", events })) == "B b1 A a1 a2 a3"
}

test "a read waits for room, and starts as soon as there is some" {
  played = play(Sample { disk: "19G", events: ["0:00 request ann a1", "0:00 request ann a2"] })
  expect played.decisions[2] == "0:12:10 drive 1 reads a2"
}

test "empty drives are filled first, and then the one that has been idle longest" {
  played = play(Sample {
    drives: 2,
    events: [
      "0:00 request ann a1",
      "0:05 request bo b1",
      "0:10 request ann a2",
      "0:20 request cy c1",
    ],
  })

  expect played.decisions.filter(decision => decision.contains("mounts")) == [
    "0:00:00 drive 1 mounts A",
    "0:05:00 drive 2 mounts B",
    "0:20:00 drive 2 mounts C in place of B",
  ]
}

test "a tape isn't loaded until the drive that had it has put it back" {
  expect play(samples.handover()).decisions[4..] == [
    "0:10:00 drive 1 mounts C in place of A",
    "0:10:01 drive 2 mounts A in place of B",
    "0:15:36 drive 1 reads c1",
    "0:15:36 drive 2 reads a1",
  ]
}

test "a file that everyone has canceled isn't fetched" {
  events: List<Str> = ["0:00 request ann a1", "0:00 request bo b1", "0:01 cancel bo b1"]
  expect order(play(Sample { events })) == "A a1"
}

test "overdue requests are mounted oldest first, ahead of a larger batch" {
  sample = Sample {
    events: [
      "0:00 request ann a1",
      "0:00:10 request bo c1",
      "0:00:10 request cy big",
      "0:01 request di b1",
      "0:01 request di b2",
    ],
  }

  // The drive comes free at 0:02:10, when Bo and Cy have waited exactly two minutes.
  expect order(play(sample, overdue: 120s)) == "A a1 C c1 D big B b1 b2"
  expect order(play(sample, overdue: 121s)) == "A a1 B b1 b2 C c1 D big"
}

test "a batch gives way to an overdue request when its turn is over" {
  sample = Sample {
    events: [
      "0:00 request bo b1",
      "0:00 request ann a1",
      "0:00 request ann a2",
      "0:00 request ann a3",
    ],
  }

  // The third read would start 80 seconds after the tape was loaded.
  expect order(play(sample, overdue: 1m, turn: 81s)) == "A a1 a2 a3 B b1"
  expect order(play(sample, overdue: 1m, turn: 80s)) == "A a1 a2 B b1 A a3"
}

test "after its turn, a tape still serves those who asked before the overdue request" {
  sample = Sample {
    events: [
      "0:00 request ann a3",
      "0:00 request ann a1",
      "0:01 request bo b1",
      "0:01 request cy a2",
    ],
  }

  expect order(play(sample, overdue: 0s, turn: 0s)) == "A a1 a3 B b1 A a2"
}

test "a drive that's waiting for room is given up the moment an older request is overdue" {
  sample = Sample {
    disk: "20G",
    events: [
      "0:00 request bo b1",
      "0:00 request ann a1",
      "0:00 request ann a2",
      "0:00 request ann a3",
    ],
  }

  expect play(sample, overdue: 5m).decisions[3] == "0:05:00 drive 1 mounts B in place of A"
}

test "small files stop taking the disk's room once a large one is overdue" {
  sample = Sample {
    drives: 2,
    disk: "30G",
    events: [
      "0:00 request ann a1",
      "0:02 request bo big",
      "0:08 request ann a2",
      "0:16 request ann a3",
      "0:24 request ann a4",
    ],
  }

  expect order(play(sample)) == "A a1 a2 a3 a4 D big"
  expect order(play(sample, overdue: 10m)) == "A a1 a2 D big a3 a4"
}

test "a shared request is only as old as those who still want it" {
  var events: List<Str> = [
    "0:00 request ann a1",
    "0:00:10 request bo b1",
    "0:00:20 request cy c1",
    "0:00:30 request di b1",
  ]
  expect order(play(Sample { events }, overdue: 1m)) == "A a1 B b1 C c1"

  events.push("0:01 cancel bo b1")
  played = play(Sample { events }, overdue: 1m)
  expect order(played) == "A a1 C c1 B b1" and played.outcomes[3] == "di served 0:08:42"
}

test "after its turn, a tape's overdue request doesn't wait for the rest of the sweep" {
  sample = Sample { events: ["0:00 request bo a4", "0:01 request ann a1", "0:01 request ann a2"] }

  expect order(play(sample, overdue: 2m)) == "A a1 a2 a4"
  expect order(play(sample, overdue: 2m, turn: 40s)) == "A a1 a4 a2"
}

// In these, a1 leaves no room for a 30G file until it expires at 0:12:10.
test "a drive that's waiting for room gives up its tape, whoever asked first and in any turn" {
  (first, second) = each(("bo b1", "cy a_big"), ("cy a_big", "bo b1"))
  events: List<Text> = ["0:00 request ann a1", "0:01 request {first}", "0:02 request {second}"]
  played = play(Sample { disk: "30G", events: events.map(event => event[..]) }, turn: each(0s, 30m))

  expect order(played) == "A a1 B b1 A a_big" and played.decisions[2].starts_with("0:02:10")
}

test "a drive keeps its tape if the other file has no room either" {
  events: List<Str> = ["0:00 request ann a1", "0:01 request bo big", "0:02 request cy a_big"]
  expect order(play(Sample { disk: "30G", events })) == "A a1 a_big D big"
}

// Drive 1 is busy with `a_far` until 0:05:15, and Ann's a1 is the oldest request in the queue.
// Drive 2 is idle from 0:02:50, with tape B. By then 30G of the disk is in use.
fn beside_a_busy_drive(disk: Str, later: List<Str>) -> Sample {
  events: List<Str> = [
    "0:00 request ann a_far",
    "0:00 request bo b1",
    "0:00:01 request bo b2",
    "0:02 request ann a1",
  ]

  Sample { drives: 2, disk, events: events + later }
}

test "a drive keeps its tape from the second that a request for it is overdue" {
  // Cy's file fits, even beside the room that's held for Ann's.
  sample = beside_a_busy_drive("50G", ["0:02 request bo b_big", "0:04 request cy c1"])

  expect play(sample, overdue: 121s).decisions[5] == "0:04:00 drive 2 mounts C in place of B"
  expect play(sample, overdue: 120s).decisions[5] == "0:05:15 drive 1 reads a1"
}

test "a drive gives up its tape if the room that it needs is held for the oldest request" {
  sample = beside_a_busy_drive("60G", ["0:04 request bo b_big", "0:04 request cy c1"])

  expect play(sample, overdue: 121s).decisions[5] == "0:04:00 drive 2 reads b_big"
  expect play(sample, overdue: 120s).decisions[5] == "0:04:00 drive 2 mounts C in place of B"
}

test "of the drives waiting for room, the one idle longest gives up its tape, or else the first" {
  (asks, drive, tape) = each(("0:00 request ann a1", 1, "A"), ("0:00 request ann a2", 2, "B"))
  events: List<Str> = [
    asks,
    "0:00 request bo b1",
    "0:05 request ann a_big",
    "0:05 request bo b_big",
    "0:06 request cy c1",
  ]

  // Winding to a2 keeps drive 1 busy 6 seconds longer than drive 2.
  played = play(Sample { drives: 2, disk: "30G", events })
  expect played.decisions[4] == "0:06:00 drive {drive} mounts C in place of {tape}"
}

// With a limit of 1, those who ask for one file are express, and Ann isn't.
test "express files have a sweep of their own, before the rest of their tape" {
  events: List<Str> = [
    "0:00 request ann a1",
    "0:00 request ann a_far",
    "0:00 request bo a3",
    "0:02 request cy a2",
    "0:02 request di a4",
  ]

  expect order(play(Sample { events })) == "A a1 a2 a3 a4 a_far"
  expect order(play(Sample { events }, limit: 1)) == "A a3 a4 a2 a_far a1"
}

test "a shared file is only express while an express request is waiting for it" {
  var events: List<Str> = ["0:00 request ann a1", "0:00 request ann a2", "0:00 request bo a2"]
  expect order(play(Sample { events }, limit: 1)) == "A a2 a1"

  events.push("0:01 cancel bo a2")
  expect order(play(Sample { events }, limit: 1)) == "A a1 a2"
}

test "after its turn, a tape's overdue requests are read before its express ones" {
  sample = Sample { events: ["0:00 request ann a1", "0:00 request ann a2", "0:01 request bo a4"] }

  // The tape is loaded at 0:01:30.
  expect order(play(sample, overdue: 90s, turn: 1s, limit: 1)) == "A a4 a1 a2"
  expect order(play(sample, overdue: 91s, turn: 0s, limit: 1)) == "A a4 a1 a2"
  expect order(play(sample, overdue: 90s, turn: 0s, limit: 1)) == "A a1 a2 a4"
}

test "after its turn, a tape's express request gives way to an overdue one that needs a mount" {
  events: List<Str> = ["0:00 request ann a1", "0:00:01 request ann b1", "0:02 request bo a2"]

  // The drive comes free 40 seconds after the tape was loaded.
  expect order(play(Sample { events }, overdue: 2m, turn: 41s, limit: 1)) == "A a1 a2 B b1"
  expect order(play(Sample { events }, overdue: 2m, turn: 40s, limit: 1)) == "A a1 B b1 A a2"
}

test "express requests are mounted oldest first, ahead of a larger batch" {
  events: List<Str> = [
    "0:00 request ann a1",
    "0:00 request ann a2",
    "0:00 request bo c1",
    "0:00 request cy b1",
    "0:00 request di b2",
  ]

  expect order(play(Sample { events })) == "A a1 a2 B b1 b2 C c1"
  expect order(play(Sample { events }, limit: 1)) == "C c1 B b1 b2 A a1 a2"
}

test "a batch gives way to an express request when its turn is over" {
  events: List<Str> = ["0:00 request ann a1", "0:00 request ann a2", "0:02 request bo b1"]

  // The second read would start 40 seconds after the tape was loaded.
  expect order(play(Sample { events }, turn: 41s, limit: 1)) == "A a1 a2 B b1"
  expect order(play(Sample { events }, turn: 40s, limit: 1)) == "A a1 B b1 A a2"
}

test "a later express request gives way to an earlier one when its tape's turn is over" {
  events: List<Str> = ["0:00 request ann a1", "0:01 request bo b1", "0:01 request cy a2"]

  // The second read would start 40 seconds after the tape was loaded.
  expect order(play(Sample { events }, turn: 41s, limit: 1)) == "A a1 a2 B b1"
  expect order(play(Sample { events }, turn: 40s, limit: 1)) == "A a1 B b1 A a2"
}

test "a later express request needn't give way to one whose file has no room" {
  events: List<Str> = ["0:00 request ann a1", "0:01 request bo big", "0:01 request cy a2"]

  expect order(play(Sample { disk: "40G", events }, turn: 0s, limit: 1)) == "A a1 D big A a2"
  expect order(play(Sample { disk: "39G", events }, turn: 0s, limit: 1)) == "A a1 a2 D big"
}

// Bo's b_big has no room, and is overdue by 0:04. Cy's and Di's files each fit beside the held
// room.
test "a tape that an overdue request needs is still read for later express requests" {
  later: List<Str> = ["0:02 request bo b_big", "0:04 request cy c1", "0:04 request di b3"]
  sample = beside_a_busy_drive("60G", later)

  expect play(sample, overdue: 121s, turn: 0s, limit: 1, reserve: "1").decisions[5]
    == "0:04:00 drive 2 mounts C in place of B"
  expect play(sample, overdue: 120s, turn: 0s, limit: 1, reserve: "1").decisions[5]
    == "0:04:00 drive 2 reads b3"
}

test "an express request doesn't take the tape of an overdue one" {
  events: List<Str> = ["0:00 request ann a1", "0:00 request ann a2", "0:02 request bo b1"]

  expect order(play(Sample { events }, overdue: 131s, turn: 40s, limit: 1)) == "A a1 B b1 A a2"
  expect order(play(Sample { events }, overdue: 130s, turn: 40s, limit: 1)) == "A a1 a2 B b1"
}

// At 0:02:10 both drives come free, with their turns over, and 20G of the disk is in use.
test "an express mount takes a spare drive, then one that waits for room, then one with work" {
  (first, second, drive, tape) = each(
    ("a2", "b2", 1, "A"),
    ("a2", "b_big", 2, "B"),
    ("a_big", "b_big", 1, "A"),
    ("a_big", "b1", 2, "B"),
  )

  events: List<Text> = [
    "0:00 request ann a1",
    "0:00 request ann b1",
    "0:02 request ann {first}",
    "0:02 request ann {second}",
    "0:02 request cy c1",
  ]

  sample = Sample { drives: 2, disk: "40G", events: events.map(event => event[..]) }
  expect play(sample, turn: 40s, limit: 1).decisions[4]
    == "0:02:10 drive {drive} mounts C in place of {tape}"
}

test "an ordinary file has to leave the reserve free, and exactly that is enough" {
  sample = Sample { disk: "30G", events: ["0:00 request ann a1", "0:00 request ann a2"] }

  expect play(sample, limit: 1, reserve: "10G").decisions[2] == "0:02:10 drive 1 reads a2"
  expect play(sample, limit: 1, reserve: "10000000001").decisions[2] == "0:12:10 drive 1 reads a2"
}

test "a file may only use the reserve while an express request is waiting for it" {
  var events: List<Str> = ["0:00 request ann a1", "0:00 request ann b1", "0:03 request bo b1"]
  shared = play(Sample { disk: "20G", events }, limit: 1, reserve: "10G")
  expect shared.outcomes[1..] == ["ann served 0:06:16", "bo served 0:06:16"]

  events.push("0:04 cancel bo b1")
  canceled = play(Sample { disk: "20G", events }, limit: 1, reserve: "10G")
  expect canceled.decisions[3] == "0:12:10 drive 1 reads b1"
}

test "an overdue request has room in the reserve if a later express request shares its file" {
  events: List<Str> = [
    "0:00 request ann a1",
    "0:00 request ann a2",
    "0:00 request ann b1",
    "0:05 request bo a2",
  ]

  // The turn is over and b1 is owed a mount, so a2 is read for Ann, and not as an express read.
  played = play(Sample { disk: "20G", events }, overdue: 0s, turn: 0s, limit: 1, reserve: "10G")
  expect played.decisions[2] == "0:05:00 drive 1 reads a2"
}

test "a drive whose files are kept out by the reserve gives up its tape" {
  events: List<Str> = [
    "0:00 request ann a1",
    "0:01 request ann a_big",
    "0:01 request ann b1",
    "0:01 request ann b2",
  ]

  sample = Sample { disk: "40G", events }
  expect order(play(sample, limit: 1)) == "A a1 a_big B b1 b2"
  expect order(play(sample, limit: 1, reserve: "10G")) == "A a1 B b1 b2 A a_big"
}

// At 0:05 there's 40G free, and a_big needs 30G and the reserve.
test "any file leaves the reserve on top of the room that's held for an ordinary file" {
  late = "0:05 request {each("ann", "bo")} a2"
  events: List<Str> = ["0:00 request ann a1", "0:00 request ann a_big", late]

  played = play(Sample { disk: "50G", events }, overdue: 3m, limit: 1, reserve: "20G")
  expect played.decisions[2] == "0:12:10 drive 1 reads a_big"
}

// Di's request makes a1 an express file. At 0:04 there's 40G free, and 10G is held for it.
test "only an ordinary file leaves the reserve on top of the room that's held for an express file" {
  (asker, next) = each(("bo", "0:05:15 drive 1 reads a1"), ("cy", "0:04:00 drive 2 reads b_big"))
  late = "0:04 request {asker} b_big"
  sample = beside_a_busy_drive("70G", ["0:03 request di a1", late])

  expect play(sample, overdue: 2m, limit: 1, reserve: "10G").decisions[5] == next
}

test "express requests are served even if the reserve is the whole disk, or more" {
  events: List<Str> = ["0:00 request ann b1", "0:00 request cy a1", "0:01 request bo c1"]
  played = play(Sample { disk: "40G", events }, limit: 1, reserve: each("40G", "1000P"))

  expect order(played) == "B b1 A a1 C c1"
}
