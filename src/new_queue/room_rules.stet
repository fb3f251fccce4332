// When a file has room on the staging disk.
part of rules

pub spec fn Situation.has_room(self, file: File) -> Bool {
  @disk.used + file.size + @room_to_leave(file) <= @disk.size
}

// What has to be left free once the file's read starts. When the oldest request is overdue, its
// file's size is held against every other file, and so is the reserve if either has to leave it.
spec fn Situation.room_to_leave(self, file: File) -> Int {
  match @queue.first() {
    some(oldest) if @is_overdue(oldest) and oldest.file != file =>
      oldest.file.size + max(@reserve_for(oldest.file), @reserve_for(file))
    else => @reserve_for(file)
  }
}

// Only an express file may use the reserve.
pub spec fn Situation.reserve_for(self, file: File) -> Int {
  if @is_express_file(file) { 0 } else { @policy.reserve }
}

pub spec fn Situation.is_express_file(self, file: File) -> Bool {
  any request in @queue { request.file == file and @lane.has(request.ticket) }
}

pub spec fn Situation.has_file_with_room(self, tape: TapeId) -> Bool {
  any request in @queue { request.file.tape == tape and @has_room(request.file) }
}
