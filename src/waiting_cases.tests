// The owner's own cases for drives that wait for room.
import server/scenarios
import ./tool { expect_report }

test "a waiting tape makes way for an older request, and is mounted again once it's overdue"
    with scenarios {
  history = """
    drives 1
    disk 100G
    keep 24h
    file a.nc T1 0 60G
    file b.nc T1 60G 60G
    file c.nc T2 0 1G
    0:00 request ann a.nc
    0:01 request bo c.nc
    0:02 request cy b.nc
    """
  report = """
    The queues first differ at decision 5:
      old  24:05:30 drive 1 mounts T1 in place of T2
      new  4:02:00 drive 1 mounts T1 in place of T2

                            Old       New
    Tape changes              3         3
    Requests served           3         3
    Requests canceled         0         0
    Mean wait           8:07:38   8:06:46
    Longest wait       24:10:13  24:07:37

                              Old      New  Old mean  New mean       Old       New
    Researcher  Requests  cancels  cancels      wait      wait   longest   longest
    ann                1        0        0   0:05:30   0:05:30   0:05:30   0:05:30
    bo                 1        0        0   0:07:11   0:07:11   0:07:11   0:07:11
    cy                 1        0        0  24:10:13  24:07:37  24:10:13  24:07:37

    """
  expect_report("history.txt", history, report)
}

test "a waiting tape makes way for a newer request" with scenarios {
  history = """
    drives 1
    disk 100G
    keep 1h
    file a.nc T1 0 60G
    file b.nc T1 60G 60G
    file c.nc T2 0 1G
    0:00 request ann a.nc
    0:01 request cy b.nc
    0:10 request bo c.nc
    """
  report = """
    The queues first differ at decision 3:
      old  1:05:30 drive 1 reads b.nc
      new  0:10:00 drive 1 mounts T2 in place of T1

                           Old      New
    Tape changes             2        3
    Requests served          3        3
    Requests canceled        0        0
    Mean wait          0:45:24  0:26:28
    Longest wait       1:08:30  1:11:13

                              Old      New  Old mean  New mean      Old      New
    Researcher  Requests  cancels  cancels      wait      wait  longest  longest
    ann                1        0        0   0:05:30   0:05:30  0:05:30  0:05:30
    bo                 1        0        0   1:02:12   0:02:41  1:02:12  0:02:41
    cy                 1        0        0   1:08:30   1:11:13  1:08:30  1:11:13

    """
  expect_report("history.txt", history, report)
}

test "a tape that nobody needs is unloaded before one that's waiting for room" with scenarios {
  history = """
    drives 2
    disk 100G
    keep 1h
    file a.nc T1 0 10G
    file b.nc T1 10G 60G
    file c.nc T2 0 50G
    file d.nc T3 0 1G
    0:00 request ann a.nc
    0:00 request bo c.nc
    0:02 request ann b.nc
    0:10 request cy d.nc
    """
  report = """
    The queues first differ at decision 5:
      old  1:04:50 drive 1 reads b.nc
      new  0:10:00 drive 2 mounts T3 in place of T2

                           Old      New
    Tape changes             3        3
    Requests served          4        4
    Requests canceled        0        0
    Mean wait          0:32:50  0:19:08
    Longest wait       1:06:50  1:06:50

                              Old      New  Old mean  New mean      Old      New
    Researcher  Requests  cancels  cancels      wait      wait  longest  longest
    ann                2        0        0   0:34:30   0:34:30  1:06:50  1:06:50
    bo                 1        0        0   0:04:50   0:04:50  0:04:50  0:04:50
    cy                 1        0        0   0:57:30   0:02:40  0:57:30  0:02:40

    """
  expect_report("history.txt", history, report)
}

test "of two drives waiting for room, the one idle longest gives up its tape" with scenarios {
  history = """
    drives 2
    disk 100G
    keep 1h
    file a.nc T1 0 40G
    file b.nc T1 40G 50G
    file c.nc T2 0 20G
    file d.nc T2 20G 45G
    file e.nc T3 0 1G
    0:00 request ann a.nc
    0:00 request bo c.nc
    0:05 request ann b.nc
    0:06 request bo d.nc
    0:10 request cy e.nc
    """
  report = """
    The queues first differ at decision 5:
      old  1:02:50 drive 1 reads b.nc
      new  0:10:00 drive 2 mounts T3 in place of T2

                           Old      New
    Tape changes             3        4
    Requests served          5        5
    Requests canceled        0        0
    Mean wait          0:37:38  0:26:56
    Longest wait       1:01:10  1:03:52

                              Old      New  Old mean  New mean      Old      New
    Researcher  Requests  cancels  cancels      wait      wait  longest  longest
    ann                2        0        0   0:32:40   0:32:40  1:01:10  1:01:10
    bo                 2        0        0   0:32:00   0:33:21  1:01:10  1:03:52
    cy                 1        0        0   0:58:51   0:02:40  0:58:51  0:02:40

    """
  expect_report("history.txt", history, report)
}

test "a drive doesn't give up a tape that an overdue request needs" with scenarios {
  history = """
    drives 2
    disk 300G
    keep 1h
    file a.nc T1 0 200G
    file b.nc T1 200G 10G
    file c.nc T2 0 10G
    file d.nc T2 10G 100G
    file e.nc T3 0 1G
    0:00 request ann a.nc
    0:00 request bo c.nc
    0:02 request ann b.nc
    0:02 request bo d.nc
    0:11 request cy e.nc
    """
  report = """
    The queues first differ at decision 6:
      old  1:14:50 drive 2 reads d.nc
      new  0:16:00 drive 1 mounts T3 in place of T1

                           Old      New
    Tape changes             3        3
    Requests served          5        5
    Requests canceled        0        0
    Mean wait          0:35:19  0:34:47
    Longest wait       1:19:30  1:19:30

                              Old      New  Old mean  New mean      Old      New
    Researcher  Requests  cancels  cancels      wait      wait  longest  longest
    ann                2        0        0   0:14:10   0:14:10  0:14:50  0:14:50
    bo                 2        0        0   0:40:50   0:40:50  1:19:30  1:19:30
    cy                 1        0        0   1:06:34   1:03:54  1:06:34  1:03:54

    """
  expect_report("--overdue 5m history.txt", history, report)
}
