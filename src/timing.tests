// These call the real C code.
const gigabyte = 1_000_000_000

test "loading is a trip and threading" { expect Timing.load_time() == 30 + 60 }

test "unloading rewinds from wherever the head is" {
  expect Timing.unload_time(0) == 60
  expect Timing.unload_time(9000 * gigabyte) == 5 + 180 + 60
}

test "a read winds either way, unless the head is already there" {
  expect Timing.read_time(100 * gigabyte, 100 * gigabyte, gigabyte) == 4
  expect Timing.read_time(each(0, 200 * gigabyte), 100 * gigabyte, gigabyte) == 5 + 2 + 4
}

test "part of a second counts as a whole one" { expect Timing.read_time(0, 1, 1) == 5 + 1 + 1 }

test "the largest sizes don't overflow" {
  exabyte = gigabyte * gigabyte
  expect Timing.read_time(2 * exabyte, 0, exabyte) == 5 + 40_000_000 + 4_000_000_000
}
