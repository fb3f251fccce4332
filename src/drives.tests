const far_file = File { id: 0, tape: 7, offset: 990_000_000_000, size: 10_000_000_000 }

test "a drive loads, winds, reads and rewinds by the C module's times" {
  var drives = Drives.new(2)
  drives.mount(1, 7, 10)
  expect drives.all == [Drive {}, Drive { tape: 7, head: 0, loaded_at: 100, idle_at: 100 }]
  expect not drives.all[1].is_idle(99) and drives.all[1].is_idle(100)

  ends_at = drives.read(1, far_file, 100)
  expect ends_at == 100 + 25 + 40

  drives.mount(1, 8, 200)
  expect drives.all[1].idle_at == 200 + 25 + 60 + 90
  expect drives.holds(8) and not drives.holds(7)
}
