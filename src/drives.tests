const far_file = File { id: 0, tape: 7, offset: 990_000_000_000, size: 10_000_000_000 }

test "a drive loads, winds, reads and rewinds by the C module's times" {
  var drives = Drives.new(2)
  drives.mount(1, 7, 10)
  expect drives.all
    == [Drive {}, Drive { tape: 7, head: 0, fetched_at: 10, loaded_at: 100, idle_at: 100 }]
  expect not drives.all[1].is_idle(99) and drives.all[1].is_idle(100)

  ends_at = drives.read(1, far_file, 100)
  expect ends_at == 100 + 25 + 40

  drives.mount(1, 8, 200)
  expect drives.all[1].idle_at == 200 + 25 + 60 + 90
  expect drives.holds(8) and not drives.holds(7)
  expect drives.holder(8) == 1 and drives.holder(9) is none
}

test "a mount only waits if its tape isn't back by the time that the drive is empty" {
  var drives = Drives.new(2)
  drives.mount(0, 7, 0)
  drives.mount(1, 8, 0)
  _ = drives.read(0, far_file, 100)

  // Tape 7 is back at 285, and drive 1 takes 60 seconds to unload.
  drives.mount(0, 9, 200)
  (starts_at, loaded_at) = each((200, 375), (224, 375), (225, 375), (226, 376))
  drives.mount(1, 7, starts_at)
  expect drives.all[1].loaded_at == loaded_at
}
