// When a file has room on the staging disk.
part of rules

pub spec fn Situation.has_room(self, file: File) -> Bool {
  @disk.used + file.size <= @disk.size
    and @leaves_room_for_oldest(file)
    and (@leaves_reserve(file) or @is_express_file(file))
}

pub spec fn Situation.leaves_room_for_oldest(self, file: File) -> Bool {
  oldest = @queue.first() else return true
  @now - oldest.asked_at < @policy.overdue_after
    or file == oldest.file
    or @disk.used + file.size + @room_to_start(oldest.file) <= @disk.size
}

// Room that's held for the oldest request counts as taken.
pub spec fn Situation.leaves_reserve(self, file: File) -> Bool {
  held = match @queue.first() {
    some(oldest) if @is_overdue(oldest) and oldest.file != file => oldest.file.size
    else => 0
  }

  @disk.used + held + file.size + @policy.reserve <= @disk.size
}

// The least free room with which a read of the file could start.
pub spec fn Situation.room_to_start(self, file: File) -> Int {
  file.size + if @is_express_file(file) { 0 } else { @policy.reserve }
}

pub spec fn Situation.is_express_file(self, file: File) -> Bool {
  any request in @queue { request.file == file and @lane.has(request.ticket) }
}

pub spec fn Situation.has_file_with_room(self, tape: TapeId) -> Bool {
  any request in @queue { request.file.tape == tape and @has_room(request.file) }
}
