fn file(id: FileId, size: ByteCount) -> File { File { id, tape: 0, offset: 0, size } }

test "a file holds its room from the start of its read until it has been kept long enough" {
  var disk = StagingDisk.new(100, 60)
  disk.admit(file(0, 70), 500)
  disk.admit(file(1, 30), 200)
  expect disk.next_expiry() == 260

  disk.expire(259)
  expect disk.room() == 0

  disk.expire(260)
  expect disk.room() == 30 and disk.files.keys() == [0]

  disk.expire(1000)
  expect disk.room() == 100 and disk.next_expiry() is none
}
