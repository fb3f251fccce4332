// The owner's own cases for what counts as a difference between the queues.
import server/scenarios
import ./tool { expect_report }

test "the same two tapes in opposite drives aren't a difference" with scenarios {
  history = """
    drives 2
    disk 100G
    keep 1h
    file a.nc T1 0 10G
    file b.nc T2 0 20G
    0:00 request ann a.nc
    0:00 request bo b.nc
    0:00 request cy b.nc
    """
  report = """
    The two queues made the same decisions.

                           Old      New
    Tape changes             2        2
    Requests served          3        3
    Requests canceled        0        0
    Mean wait          0:02:37  0:02:37
    Longest wait       0:02:50  0:02:50

                              Old      New  Old mean  New mean      Old      New
    Researcher  Requests  cancels  cancels      wait      wait  longest  longest
    ann                1        0        0   0:02:10   0:02:10  0:02:10  0:02:10
    bo                 1        0        0   0:02:50   0:02:50  0:02:50  0:02:50
    cy                 1        0        0   0:02:50   0:02:50  0:02:50  0:02:50

    """
  expect_report("history.txt", history, report)
}

test "opposite drives don't hide a later difference" with scenarios {
  history = """
    drives 2
    disk 100G
    keep 1h
    file a.nc T1 0 10G
    file b.nc T2 0 20G
    file c.nc T3 0 10G
    file d.nc T3 10G 10G
    0:00 request ann a.nc
    0:00 request bo b.nc
    0:00 request cy b.nc
    0:10 request di d.nc
    0:10 request di c.nc
    """
  report = """
    The queues first differ at decision 6:
      old  0:12:36 drive 1 reads d.nc
      new  0:12:36 drive 2 reads c.nc

                           Old      New
    Tape changes             3        3
    Requests served          5        5
    Requests canceled        0        0
    Mean wait          0:03:04  0:03:00
    Longest wait       0:04:08  0:03:56

                              Old      New  Old mean  New mean      Old      New
    Researcher  Requests  cancels  cancels      wait      wait  longest  longest
    ann                1        0        0   0:02:10   0:02:10  0:02:10  0:02:10
    bo                 1        0        0   0:02:50   0:02:50  0:02:50  0:02:50
    cy                 1        0        0   0:02:50   0:02:50  0:02:50  0:02:50
    di                 2        0        0   0:03:45   0:03:36  0:04:08  0:03:56

    """
  expect_report("history.txt", history, report)
}

test "mounts differ if they unload different tapes" with scenarios {
  history = """
    drives 2
    disk 100G
    keep 1h
    file a.nc T1 0 10G
    file b.nc T2 0 10G
    file c.nc T3 0 10G
    0:00 request ann a.nc
    0:00 request bo b.nc
    0:00 request cy b.nc
    0:10 request di c.nc
    """
  report = """
    The queues first differ at decision 5:
      old  0:10:00 drive 1 mounts T3 in place of T1
      new  0:10:00 drive 1 mounts T3 in place of T2

                           Old      New
    Tape changes             3        3
    Requests served          4        4
    Requests canceled        0        0
    Mean wait          0:02:27  0:02:27
    Longest wait       0:03:16  0:03:16

                              Old      New  Old mean  New mean      Old      New
    Researcher  Requests  cancels  cancels      wait      wait  longest  longest
    ann                1        0        0   0:02:10   0:02:10  0:02:10  0:02:10
    bo                 1        0        0   0:02:10   0:02:10  0:02:10  0:02:10
    cy                 1        0        0   0:02:10   0:02:10  0:02:10  0:02:10
    di                 1        0        0   0:03:16   0:03:16  0:03:16  0:03:16

    """
  expect_report("history.txt", history, report)
}
