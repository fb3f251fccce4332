// The owner's own cases for the reserve.
import server/scenarios
import ./tool { expect_refusal, expect_report }

// Ann's three files are just the size of the disk.
const full_disk = """
  drives 1
  disk 100G
  keep 1h
  file a1 T1 0 40G
  file a2 T1 40G 40G
  file a3 T1 80G 20G
  file b T2 0 10G
  0:00 request ann a1
  0:00 request ann a2
  0:00 request ann a3
  0:20 request bo b
  """

test "a pull stops short of the reserve, and an express request uses it" with scenarios {
  report = """
    The queues first differ at decision 4:
      old  0:06:50 drive 1 reads a3
      new  0:20:00 drive 1 mounts T2 in place of T1

                           Old      New
    Tape changes             2        3
    Requests served          4        4
    Requests canceled        0        0
    Mean wait          0:16:39  0:20:38
    Longest wait       0:47:27  1:08:13
    Express requests         1        1
    Express mean wait  0:47:27  0:03:17
    Other mean wait    0:06:23  0:26:24

                              Old      New  Old mean  New mean      Old      New
    Researcher  Requests  cancels  cancels      wait      wait  longest  longest
    ann                3        0        0   0:06:23   0:26:24  0:08:10  1:08:13
    bo                 1        0        0   0:47:27   0:03:17  0:47:27  0:03:17

    """
  expect_report("--express 1 --reserve 20G history.txt", full_disk, report)
}

test "with a reserve of 0, a pull fills the disk as before" with scenarios {
  report = """
    The two queues made the same decisions.

                           Old      New
    Tape changes             2        2
    Requests served          4        4
    Requests canceled        0        0
    Mean wait          0:16:39  0:16:39
    Longest wait       0:47:27  0:47:27
    Express requests         1        1
    Express mean wait  0:47:27  0:47:27
    Other mean wait    0:06:23  0:06:23

                              Old      New  Old mean  New mean      Old      New
    Researcher  Requests  cancels  cancels      wait      wait  longest  longest
    ann                3        0        0   0:06:23   0:06:23  0:08:10  0:08:10
    bo                 1        0        0   0:47:27   0:47:27  0:47:27  0:47:27

    """
  expect_report("--express 1 --reserve 0 history.txt", full_disk, report)
}

test "one byte short of the reserve isn't enough" with scenarios {
  report = """
    The queues first differ at decision 3:
      old  0:04:10 drive 1 reads a2
      new  0:04:10 drive 1 reads a3

                           Old      New
    Tape changes             2        3
    Requests served          4        4
    Requests canceled        0        0
    Mean wait          0:16:39  0:20:39
    Longest wait       0:47:27  1:09:32
    Express requests         1        1
    Express mean wait  0:47:27  0:03:17
    Other mean wait    0:06:23  0:26:26

                              Old      New  Old mean  New mean      Old      New
    Researcher  Requests  cancels  cancels      wait      wait  longest  longest
    ann                3        0        0   0:06:23   0:26:26  0:08:10  1:09:32
    bo                 1        0        0   0:47:27   0:03:17  0:47:27  0:03:17

    """
  expect_report("--express 1 --reserve 20000000001 history.txt", full_disk, report)
}

test "an express file on the disk doesn't make the reserve smaller" with scenarios {
  history = """
    drives 1
    disk 100G
    keep 1h
    file a1 T1 0 40G
    file a2 T1 40G 40G
    file b T2 0 10G
    0:00 request bo b
    0:10 request ann a1
    0:10 request ann a2
    """
  report = """
    The queues first differ at decision 5:
      old  0:15:16 drive 1 reads a2
      new  1:02:10 drive 1 reads a2

                           Old      New
    Tape changes             2        2
    Requests served          3        3
    Requests canceled        0        0
    Mean wait          0:05:07  0:20:45
    Longest wait       0:07:56  0:54:50
    Express requests         1        1
    Express mean wait  0:02:10  0:02:10
    Other mean wait    0:06:36  0:30:03

                              Old      New  Old mean  New mean      Old      New
    Researcher  Requests  cancels  cancels      wait      wait  longest  longest
    ann                2        0        0   0:06:36   0:30:03  0:07:56  0:54:50
    bo                 1        0        0   0:02:10   0:02:10  0:02:10  0:02:10

    """
  expect_report("--express 1 --reserve 20G history.txt", history, report)
}

test "a shared file may use the reserve, until its express request is canceled" with scenarios {
  history = """
    drives 1
    disk 100G
    keep 1h
    file a1 T1 0 60G
    file a2 T2 0 20G
    file a3 T3 0 20G
    0:00 request ann a1
    0:00 request ann a2
    0:00 request ann a3
    0:10 request bo a2
    0:20 request cy a3
    0:21 cancel cy a3
    """
  report = """
    The queues first differ at decision 3:
      old  0:05:30 drive 1 mounts T2 in place of T1
      new  0:10:00 drive 1 mounts T2 in place of T1

                           Old      New
    Tape changes             3        3
    Requests served          5        4
    Requests canceled        0        1
    Mean wait          0:05:40  0:18:15
    Longest wait       0:13:23  1:06:50
    Express requests         2        2
    Express mean wait  0:00:00  0:02:29
    Other mean wait    0:09:27  0:28:46

                              Old      New  Old mean  New mean      Old      New
    Researcher  Requests  cancels  cancels      wait      wait  longest  longest
    ann                3        0        0   0:09:27   0:28:46  0:13:23  1:06:50
    bo                 1        0        0   0:00:00   0:03:57  0:00:00  0:03:57
    cy                 1        0        1   0:00:00   0:01:00  0:00:00  0:01:00

    """
  expect_report("--express 1 --reserve 0.03T history.txt", history, report)
}

test "a batch is sized to the room outside the reserve" with scenarios {
  history = """
    drives 1
    disk 100G
    keep 1h
    file a1 T1 0 30G
    file a2 T1 30G 30G
    file a3 T1 60G 30G
    file d1 T2 0 10G
    file d2 T2 10G 10G
    0:00 request ann a1
    0:00 request ann a2
    0:00 request ann a3
    0:00 request di d1
    0:00 request di d2
    """
  report = """
    The queues first differ at decision 1:
      old  0:00:00 drive 1 mounts T1
      new  0:00:00 drive 1 mounts T2

                           Old      New
    Tape changes             2        2
    Requests served          5        5
    Requests canceled        0        0
    Mean wait          0:18:17  0:42:40
    Longest wait       1:04:10  2:11:26
    Express requests         0        0
    Express mean wait        -        -
    Other mean wait    0:18:17  0:42:40

                              Old      New  Old mean  New mean      Old      New
    Researcher  Requests  cancels  cancels      wait      wait  longest  longest
    ann                3        0        0   0:05:30   1:09:26  0:07:30  2:11:26
    di                 2        0        0   0:37:29   0:02:30  1:04:10  0:02:50

    """
  expect_report("--express 1 --reserve 50G history.txt", history, report)
}

test "a reserve without an express lane is a bad option" with scenarios {
  expect_refusal("--reserve 20G history.txt", full_disk, ["--express"])
}

test "a reserve that isn't a size is a bad option" with scenarios {
  expect_refusal("--express 1 --reserve lots history.txt", full_disk, ["--reserve"])
}

test "a trickle of express requests doesn't keep an overdue file out" with scenarios {
  history = """
    drives 2
    disk 100G
    keep 1h
    file big.nc T1 0 80G
    file s.nc T1 80G 1G
    file x0.nc T2 0G 1G
    file x1.nc T2 1G 1G
    file x2.nc T2 2G 1G
    file x3.nc T2 3G 1G
    file x4.nc T2 4G 1G
    file x5.nc T2 5G 1G
    file x6.nc T2 6G 1G
    file x7.nc T2 7G 1G
    file x8.nc T2 8G 1G
    file x9.nc T2 9G 1G
    0:00 request bo x0.nc
    0:10 request ann big.nc
    0:10 request ann s.nc
    0:30 request cy x1.nc
    1:00 request bo x2.nc
    1:30 request cy x3.nc
    2:00 request bo x4.nc
    2:30 request cy x5.nc
    3:00 request bo x6.nc
    3:30 request cy x7.nc
    4:00 request bo x8.nc
    4:30 request cy x9.nc
    """
  report = """
    The queues first differ at decision 4:
      old  0:11:30 drive 2 reads big.nc
      new  0:11:30 drive 2 reads s.nc

                           Old      New
    Tape changes             2        2
    Requests served         12       12
    Requests canceled        0        0
    Mean wait          0:01:20  0:12:28
    Longest wait       0:06:54  1:55:31
    Express requests        10       10
    Express mean wait  0:00:13  0:03:14
    Other mean wait    0:06:52  0:58:36

                              Old      New  Old mean  New mean      Old      New
    Researcher  Requests  cancels  cancels      wait      wait  longest  longest
    ann                2        0        0   0:06:52   0:58:36  0:06:54  1:55:31
    bo                 5        0        0   0:00:22   0:00:24  0:01:34  0:01:34
    cy                 5        0        0   0:00:04   0:06:05  0:00:04  0:30:08

    """
  expect_report("--express 1 --reserve 20G --overdue 1h history.txt", history, report)
}

test "room that's held for an ordinary file shuts an express one out of the reserve"
    with scenarios {
  history = """
    drives 1
    disk 100G
    keep 1h
    file a.nc T1 0 40G
    file b.nc T1 40G 40G
    file c.nc T1 80G 40G
    file x.nc T1 120G 1G
    0:00 request ann a.nc
    0:00 request ann b.nc
    0:00 request ann c.nc
    0:20 request bo x.nc
    """
  report = """
    The two queues made the same decisions.

                           Old      New
    Tape changes             1        1
    Requests served          4        4
    Requests canceled        0        0
    Mean wait          0:31:11  0:31:11
    Longest wait       1:06:50  1:06:50
    Express requests         1        1
    Express mean wait  0:46:54  0:46:54
    Other mean wait    0:25:57  0:25:57

                              Old      New  Old mean  New mean      Old      New
    Researcher  Requests  cancels  cancels      wait      wait  longest  longest
    ann                3        0        0   0:25:57   0:25:57  1:06:50  1:06:50
    bo                 1        0        0   0:46:54   0:46:54  0:46:54  0:46:54

    """
  expect_report("--express 1 --reserve 20G --overdue 10m history.txt", history, report)
}

test "room that's held for an express file leaves the reserve open to another" with scenarios {
  history = """
    drives 2
    disk 100G
    keep 1h
    file a.nc T1 0 10G
    file b.nc T1 10G 10G
    file big.nc T2 0 60G
    file x.nc T1 20G 20G
    0:00 request ann a.nc
    0:00 request ann b.nc
    0:10 request bo big.nc
    0:11 request cy x.nc
    """
  report = """
    The two queues made the same decisions.

                           Old      New
    Tape changes             2        2
    Requests served          4        4
    Requests canceled        0        0
    Mean wait          0:02:58  0:02:58
    Longest wait       0:05:30  0:05:30
    Express requests         2        2
    Express mean wait  0:03:25  0:03:25
    Other mean wait    0:02:30  0:02:30

                              Old      New  Old mean  New mean      Old      New
    Researcher  Requests  cancels  cancels      wait      wait  longest  longest
    ann                2        0        0   0:02:30   0:02:30  0:02:50  0:02:50
    bo                 1        0        0   0:05:30   0:05:30  0:05:30  0:05:30
    cy                 1        0        0   0:01:20   0:01:20  0:01:20  0:01:20

    """
  expect_report("--express 1 --reserve 30G --overdue 1m history.txt", history, report)
}

test "a reserve that leaves no room for an ordinary request's file is refused" with scenarios {
  history = """
    drives 1
    disk 100G
    keep 1h
    file big.nc T1 0 95G
    file s.nc T1 95G 1G
    file b.nc T2 0 10G
    0:00 request ann big.nc
    0:00 request ann s.nc
    4:10 request bo b.nc
    """
  expect_refusal("--express 1 --reserve 20G history.txt", history, ["--reserve"])
}

test "the refusal names the largest such file, even if its request is canceled" with scenarios {
  history = """
    drives 1
    disk 100G
    keep 1h
    file first.nc T1 0 85G
    file huge.nc T1 85G 90G
    file solo.nc T2 0 95G
    0:00 request bo solo.nc
    0:01 request ann first.nc
    0:01 request ann huge.nc
    0:02 cancel ann huge.nc
    """
  expect_refusal("--express 1 --reserve 20G history.txt", history, ["huge.nc"])
}

test "a file may just fit beside the reserve, or be larger if no ordinary request wants it"
    with scenarios {
  history = """
    drives 1
    disk 100G
    keep 1h
    file big.nc T1 0 95G
    file s.nc T1 95G 1G
    file b.nc T2 0 98G
    file unused.nc T3 0 99G
    0:00 request ann big.nc
    0:00 request ann s.nc
    4:10 request bo b.nc
    """
  report = """
    The queues first differ at decision 3:
      old  0:07:50 drive 1 reads s.nc
      new  1:07:50 drive 1 reads s.nc

                           Old      New
    Tape changes             2        2
    Requests served          3        3
    Requests canceled        0        0
    Mean wait          0:08:18  0:28:18
    Longest wait       0:09:09  1:07:54
    Express requests         1        1
    Express mean wait  0:09:09  0:09:09
    Other mean wait    0:07:52  0:37:52

                              Old      New  Old mean  New mean      Old      New
    Researcher  Requests  cancels  cancels      wait      wait  longest  longest
    ann                2        0        0   0:07:52   0:37:52  0:07:54  1:07:54
    bo                 1        0        0   0:09:09   0:09:09  0:09:09  0:09:09

    """
  expect_report("--express 1 --reserve 5G history.txt", history, report)
}

test "the refusal gives the largest reserve, unless the history has a mistake" with scenarios {
  history = """
    drives 1
    disk 100G
    keep 1h
    file a.nc T1 0 70G
    file b.nc T1 70G 65G
    0:00 request ann a.nc
    0:00 request ann b.nc
    """
  arguments = "--express 1 --reserve 40G history.txt"
  expect_refusal(arguments, history, ["30000000000"])
  expect_refusal(arguments, history + "\nfile c.nc T1 134G 1G", ["overlaps"], exit_code: 1)
}
