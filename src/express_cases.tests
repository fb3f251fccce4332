// The owner's own cases for the express lane.
import server/scenarios
import ./tool { expect_refusal, expect_report }

test "express requests are mounted before a larger batch, in line order" with scenarios {
  history = """
    drives 1
    disk 1T
    keep 1h
    file a1 T1 0G 50G
    file a2 T1 50G 50G
    file a3 T1 100G 50G
    file b T2 0 10G
    file c T3 0 10G
    0:00 request ann a1
    0:00 request ann a2
    0:00 request ann a3
    0:00 request cy c
    0:00 request bo b
    """
  report = """
    The queues first differ at decision 1:
      old  0:00:00 drive 1 mounts T1
      new  0:00:00 drive 1 mounts T3

                           Old      New
    Tape changes             3        3
    Requests served          5        5
    Requests canceled        0        0
    Mean wait          0:11:28  0:10:20
    Longest wait       0:18:04  0:18:02
    Express requests         2        2
    Express mean wait  0:16:26  0:03:48
    Other mean wait    0:08:10  0:14:42

                              Old      New  Old mean  New mean      Old      New
    Researcher  Requests  cancels  cancels      wait      wait  longest  longest
    ann                3        0        0   0:08:10   0:14:42  0:11:30  0:18:02
    bo                 1        0        0   0:18:04   0:05:26  0:18:04  0:05:26
    cy                 1        0        0   0:14:48   0:02:10  0:14:48  0:02:10

    """
  expect_report("--express 1 history.txt", history, report)
}

test "an express request takes the drive once a pull has had its turn" with scenarios {
  history = """
    drives 1
    disk 1T
    keep 1h
    file a1 T1 0G 50G
    file a2 T1 50G 50G
    file a3 T1 100G 50G
    file a4 T1 150G 50G
    file b T2 0 10G
    0:00 request ann a1
    0:00 request ann a2
    0:00 request ann a3
    0:00 request ann a4
    0:02 request bo b
    """
  report = """
    The queues first differ at decision 4:
      old  0:08:10 drive 1 reads a3
      new  0:08:10 drive 1 mounts T2 in place of T1

                           Old      New
    Tape changes             2        3
    Requests served          5        5
    Requests canceled        0        0
    Mean wait          0:11:06  0:12:09
    Longest wait       0:16:09  0:20:50
    Express requests         1        1
    Express mean wait  0:16:09  0:09:27
    Other mean wait    0:09:50  0:12:50

                              Old      New  Old mean  New mean      Old      New
    Researcher  Requests  cancels  cancels      wait      wait  longest  longest
    ann                4        0        0   0:09:50   0:12:50  0:14:50  0:20:50
    bo                 1        0        0   0:16:09   0:09:27  0:16:09  0:09:27

    """
  expect_report("--express 1 --turn 5m history.txt", history, report)
}

test "an express file is read first, and serves everyone who wants it" with scenarios {
  history = """
    drives 1
    disk 1T
    keep 1h
    file a1 T1 0G 50G
    file a2 T1 50G 50G
    file a3 T1 100G 50G
    file a4 T1 150G 50G
    0:00 request ann a1
    0:00 request ann a2
    0:00 request ann a3
    0:00 request ann a4
    0:00 request bo a3
    0:02 request cy a2
    0:03 cancel cy a2
    """
  report = """
    The queues first differ at decision 2:
      old  0:01:30 drive 1 reads a1
      new  0:01:30 drive 1 reads a3

                           Old      New
    Tape changes             1        1
    Requests served          5        5
    Requests canceled        1        1
    Mean wait          0:08:38  0:07:41
    Longest wait       0:14:50  0:15:06
    Express requests         2        2
    Express mean wait  0:06:15  0:02:59
    Other mean wait    0:09:50  0:10:02

                              Old      New  Old mean  New mean      Old      New
    Researcher  Requests  cancels  cancels      wait      wait  longest  longest
    ann                4        0        0   0:09:50   0:10:02  0:14:50  0:15:06
    bo                 1        0        0   0:11:30   0:04:57  0:11:30  0:04:57
    cy                 1        1        1   0:01:00   0:01:00  0:01:00  0:01:00

    """
  expect_report("--express 1 history.txt", history, report)
}

test "an overdue request is mounted before an express one" with scenarios {
  history = """
    drives 1
    disk 1T
    keep 1h
    file a1 T1 0G 50G
    file a2 T1 50G 50G
    file b1 T2 0G 50G
    file b2 T2 50G 50G
    file c T3 0 10G
    0:00 request ann a1
    0:00 request ann a2
    0:00 request bo b1
    0:00 request bo b2
    0:05 request cy c
    """
  report = """
    The two queues made the same decisions.

                           Old      New
    Tape changes             3        3
    Requests served          5        5
    Requests canceled        0        0
    Mean wait          0:12:04  0:12:04
    Longest wait       0:17:27  0:17:27
    Express requests         1        1
    Express mean wait  0:15:44  0:15:44
    Other mean wait    0:11:09  0:11:09

                              Old      New  Old mean  New mean      Old      New
    Researcher  Requests  cancels  cancels      wait      wait  longest  longest
    ann                2        0        0   0:06:30   0:06:30  0:08:10  0:08:10
    bo                 2        0        0   0:15:47   0:15:47  0:17:27  0:17:27
    cy                 1        0        0   0:15:44   0:15:44  0:15:44  0:15:44

    """
  expect_report("--express 1 --overdue 8m --turn 1m history.txt", history, report)
}

test "who is express goes by the hour that ends with each request" with scenarios {
  history = """
    drives 1
    disk 1T
    keep 10m
    file x T1 0 10G
    file y T1 10G 10G
    0:00 request ann x
    0:00 request bo x
    0:01 cancel bo x
    0:30 request ann x
    0:30 request bo y
    0:59:59 request bo y
    1:00 request ann y
    2:00 request cy x
    2:00 request cy x
    2:00 request cy y
    """
  report = """
    The queues first differ at decision 3:
      old  0:30:00 drive 1 reads x
      new  0:30:00 drive 1 reads y

                           Old      New
    Tape changes             1        1
    Requests served          8        8
    Requests canceled        1        1
    Mean wait          0:01:06  0:01:04
    Longest wait       0:02:10  0:02:10
    Express requests         5        5
    Express mean wait  0:01:13  0:01:11
    Other mean wait    0:00:56  0:00:55

                              Old      New  Old mean  New mean      Old      New
    Researcher  Requests  cancels  cancels      wait      wait  longest  longest
    ann                3        0        0   0:01:14   0:01:25  0:02:10  0:02:10
    bo                 3        1        1   0:01:04   0:00:47  0:01:26  0:01:00
    cy                 3        0        0   0:00:59   0:00:59  0:01:26  0:01:26

    """
  expect_report("--express 2 history.txt", history, report)
}

test "an express file that has no room isn't favored" with scenarios {
  history = """
    drives 1
    disk 120G
    keep 10m
    file a1 T1 0G 50G
    file a2 T1 50G 50G
    file big T2 0 100G
    file c T3 0 10G
    0:00 request ann a1
    0:00 request ann a2
    0:02 request bo big
    0:03 request cy c
    """
  report = """
    The queues first differ at decision 3:
      old  0:04:50 drive 1 reads a2
      new  0:04:50 drive 1 mounts T3 in place of T1

                           Old      New
    Tape changes             3        4
    Requests served          4        4
    Requests canceled        0        0
    Mean wait          0:16:33  0:13:52
    Longest wait       0:27:44  0:31:25
    Express requests         2        2
    Express mean wait  0:26:36  0:18:16
    Other mean wait    0:06:30  0:09:29

                              Old      New  Old mean  New mean      Old      New
    Researcher  Requests  cancels  cancels      wait      wait  longest  longest
    ann                2        0        0   0:06:30   0:09:29  0:08:10  0:14:08
    bo                 1        0        0   0:25:27   0:31:25  0:25:27  0:31:25
    cy                 1        0        0   0:27:44   0:05:06  0:27:44  0:05:06

    """
  expect_report("--express 1 --turn 1m history.txt", history, report)
}

test "an express request takes a drive whose tape nobody needs, and leaves a pull alone"
    with scenarios {
  history = """
    drives 2
    disk 1T
    keep 1h
    file a1 T1 0G 50G
    file a2 T1 50G 50G
    file a3 T1 100G 50G
    file b1 T2 0 25G
    file b2 T2 25G 25G
    file c T3 0 10G
    0:00 request ann a1
    0:00 request ann a2
    0:00 request ann a3
    0:00 request bo b1
    0:00 request bo b2
    0:04 request cy c
    """
  report = """
    The two queues made the same decisions.

                           Old      New
    Tape changes             3        3
    Requests served          6        6
    Requests canceled        0        0
    Mean wait          0:06:06  0:06:06
    Longest wait       0:11:30  0:11:30
    Express requests         1        1
    Express mean wait  0:04:06  0:04:06
    Other mean wait    0:06:30  0:06:30

                              Old      New  Old mean  New mean      Old      New
    Researcher  Requests  cancels  cancels      wait      wait  longest  longest
    ann                3        0        0   0:08:10   0:08:10  0:11:30  0:11:30
    bo                 2        0        0   0:04:00   0:04:00  0:04:50  0:04:50
    cy                 1        0        0   0:04:06   0:04:06  0:04:06  0:04:06

    """
  expect_report("--express 1 --turn 1m history.txt", history, report)
}

test "a limit that isn't a whole number is a bad option" with scenarios {
  history = """
    drives 1
    disk 1T
    keep 1h
    file a1 T1 0G 50G
    file a2 T1 50G 50G
    file a3 T1 100G 50G
    file b T2 0 10G
    file c T3 0 10G
    0:00 request ann a1
    0:00 request ann a2
    0:00 request ann a3
    0:00 request cy c
    0:00 request bo b
    """
  expect_refusal("--express 2.5 history.txt", history, ["--express"])
}

test "later express requests don't keep an earlier one from its mount" with scenarios {
  history = """
    drives 1
    disk 6T
    keep 1h
    file b.nc T2 0 1G
    file x0.nc T1 0G 50G
    file x1.nc T1 50G 50G
    file x2.nc T1 100G 50G
    file x3.nc T1 150G 50G
    file x4.nc T1 200G 50G
    file x5.nc T1 250G 50G
    0:00 request r0 x0.nc
    0:01 request bo b.nc
    0:02 request r1 x1.nc
    0:04 request r2 x2.nc
    0:06 request r3 x3.nc
    0:08 request r4 x4.nc
    0:10 request r5 x5.nc
    """
  report = """
    The queues first differ at decision 3:
      old  0:04:50 drive 1 mounts T2 in place of T1
      new  0:04:50 drive 1 reads x1.nc

                           Old      New
    Tape changes             3        3
    Requests served          7        7
    Requests canceled        0        0
    Mean wait          0:11:46  0:11:30
    Longest wait       0:16:52  0:16:54
    Express requests         7        7
    Express mean wait  0:11:46  0:11:30
    Other mean wait          -        -

                              Old      New  Old mean  New mean      Old      New
    Researcher  Requests  cancels  cancels      wait      wait  longest  longest
    bo                 1        0        0   0:06:30   0:09:51  0:06:30  0:09:51
    r0                 1        0        0   0:04:50   0:04:50  0:04:50  0:04:50
    r1                 1        0        0   0:11:32   0:06:10  0:11:32  0:06:10
    r2                 1        0        0   0:12:52   0:12:54  0:12:52  0:12:54
    r3                 1        0        0   0:14:12   0:14:14  0:14:12  0:14:14
    r4                 1        0        0   0:15:32   0:15:34  0:15:32  0:15:34
    r5                 1        0        0   0:16:52   0:16:54  0:16:52  0:16:54

    """
  expect_report("--express 1 --turn 5m history.txt", history, report)
}

test "after its turn, a tape is only swept for the express requests that are ahead" with scenarios {
  history = """
    drives 1
    disk 6T
    keep 1h
    file a.nc T1 0 10G
    file late.nc T1 10G 10G
    file early.nc T1 100G 10G
    file b.nc T2 0 10G
    0:00 request ann a.nc
    0:01 request cy early.nc
    0:01 request bo b.nc
    0:01 request di late.nc
    """
  report = """
    The two queues made the same decisions.

                           Old      New
    Tape changes             3        3
    Requests served          4        4
    Requests canceled        0        0
    Mean wait          0:04:30  0:04:30
    Longest wait       0:08:37  0:08:37
    Express requests         4        4
    Express mean wait  0:04:30  0:04:30
    Other mean wait          -        -

                              Old      New  Old mean  New mean      Old      New
    Researcher  Requests  cancels  cancels      wait      wait  longest  longest
    ann                1        0        0   0:02:10   0:02:10  0:02:10  0:02:10
    bo                 1        0        0   0:05:15   0:05:15  0:05:15  0:05:15
    cy                 1        0        0   0:01:57   0:01:57  0:01:57  0:01:57
    di                 1        0        0   0:08:37   0:08:37  0:08:37  0:08:37

    """
  expect_report("--express 1 --turn 0s history.txt", history, report)
}
