// The owner's own cases for how a history is read and played out.
import server/scenarios
import ./tool { expect_refusal, expect_report }

test "a history may have CR LF, comments, any unit of size, and # inside a name" with scenarios {
  history = """
    # Spring recalls

    drives 1
    disk 100GiB  # the staging disk
    keep 1h30m
    file a.nc T1 0 0.1T
    file b.nc T1 100G 7374182400
    file run#2 T1 200G 1
    0:00 request ann a.nc
    0:00 request ann b.nc
    0:00:30 request bo run#2
    """
  report = """
    The two queues made the same decisions.

                           Old      New
    Tape changes             1        1
    Requests served          3        3
    Requests canceled        0        0
    Mean wait          0:38:13  0:38:13
    Longest wait       1:37:48  1:37:48

                              Old      New  Old mean  New mean      Old      New
    Researcher  Requests  cancels  cancels      wait      wait  longest  longest
    ann                2        0        0   0:08:25   0:08:25  0:08:40  0:08:40
    bo                 1        0        0   1:37:48   1:37:48  1:37:48  1:37:48

    """
  expect_report("-", (history + "\n").replace("\n", "\r\n"), report)
}

test "a tape goes back to its slot before another drive loads it" with scenarios {
  history = """
    drives 2
    disk 1T
    keep 10m
    file far.nc T1 9T 10G
    file a.nc T1 0 10G
    file b.nc T2 0 10G
    file c.nc T3 0 10G
    0:00 request ann far.nc
    0:06 request bo b.nc
    0:10 request cy c.nc
    0:10:01 request di a.nc
    """
  report = """
    The two queues made the same decisions.

                           Old      New
    Tape changes             4        4
    Requests served          4        4
    Requests canceled        0        0
    Mean wait          0:04:59  0:04:59
    Longest wait       0:06:16  0:06:16

                              Old      New  Old mean  New mean      Old      New
    Researcher  Requests  cancels  cancels      wait      wait  longest  longest
    ann                1        0        0   0:05:15   0:05:15  0:05:15  0:05:15
    bo                 1        0        0   0:02:10   0:02:10  0:02:10  0:02:10
    cy                 1        0        0   0:06:16   0:06:16  0:06:16  0:06:16
    di                 1        0        0   0:06:15   0:06:15  0:06:15  0:06:15

    """
  expect_report("history.txt", history, report)
}

test "a request joins a read, or is served at once until the file expires" with scenarios {
  history = """
    drives 1
    disk 1T
    keep 10m
    file a.nc T1 0 10G
    0:00 request ann a.nc
    0:02 request bo a.nc
    0:12:09 request cy a.nc
    0:12:10 request di a.nc
    """
  report = """
    The two queues made the same decisions.

                           Old      New
    Tape changes             1        1
    Requests served          4        4
    Requests canceled        0        0
    Mean wait          0:00:47  0:00:47
    Longest wait       0:02:10  0:02:10

                              Old      New  Old mean  New mean      Old      New
    Researcher  Requests  cancels  cancels      wait      wait  longest  longest
    ann                1        0        0   0:02:10   0:02:10  0:02:10  0:02:10
    bo                 1        0        0   0:00:10   0:00:10  0:00:10  0:00:10
    cy                 1        0        0   0:00:00   0:00:00  0:00:00  0:00:00
    di                 1        0        0   0:00:46   0:00:46  0:00:46  0:00:46

    """
  expect_report("history.txt", history, report)
}

test "a canceled request counts in the mean, and Ann can't cancel for ann" with scenarios {
  history = """
    drives 1
    disk 30G
    keep 10m
    file a.nc T1 0 10G
    file b.nc T1 10G 10G
    file big.nc T2 0 30G
    0:00 request ann a.nc
    0:00 request bo big.nc
    0:00 request cy b.nc
    0:01 cancel Ann a.nc
    0:05 cancel bo big.nc
    0:05 cancel cy b.nc
    """
  report = """
    The queues first differ at decision 3:
      old  has nothing more to do
      new  0:02:10 drive 1 reads b.nc

                           Old      New
    Tape changes             1        1
    Requests served          1        2
    Requests canceled        2        1
    Mean wait          0:04:03  0:03:20
    Longest wait       0:05:00  0:05:00

                              Old      New  Old mean  New mean      Old      New
    Researcher  Requests  cancels  cancels      wait      wait  longest  longest
    Ann                0        0        0         -         -        -        -
    ann                1        0        0   0:02:10   0:02:10  0:02:10  0:02:10
    bo                 1        1        1   0:05:00   0:05:00  0:05:00  0:05:00
    cy                 1        1        0   0:05:00   0:02:50  0:05:00  0:02:50

    """
  expect_report("history.txt", history, report)
}

test "times have to be in order" with scenarios {
  history = """
    drives 1
    disk 100G
    keep 1h
    file a.nc T1 0 10G
    0:02 request ann a.nc
    0:01:59 request bo a.nc
    """
  expect_refusal("history.txt", history, ["earlier"], exit_code: 1)
}

test "a history that can't be read is named" with scenarios {
  expect_refusal("lost.txt", "", ["lost.txt"])
}
