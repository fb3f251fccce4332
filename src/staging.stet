// The staging disk. A file takes up room from the start of its read until it expires.
import ./history { File, FileId }
import ./units { ByteCount, Seconds }

pub data StagedFile { size: ByteCount, ready_at: Seconds }
type Expiry { at: Seconds, file: FileId }

pub type StagingDisk {
  pub readonly size: ByteCount,
  pub readonly used: Int = 0,
  pub readonly files: Map<FileId, StagedFile> = Map(),
  pub readonly keep: Seconds,
  expiries: Heap<Expiry> = Heap(),
}
  // **The files on the disk, and those being read onto it, always fit.**
  claim @used == @files.values().sum(file => file.size)
  claim @used <= @size

  // Each file has one expiry, which is `keep` after the end of its read.
  claim every id: FileId {
    @expiries.items().count(expiry => expiry.file == id) == if @files.has(id) { 1 } else { 0 }
  }

  claim every expiry in @expiries.items() {
    @files.get(expiry.file) is some(staged) and expiry.at == staged.ready_at + @keep
  }

  claim is_heap(@expiries.items(), is_sooner)

  // Only expiry frees a file's room.
  claim every method except [expire] {
    every id, staged in old @files { @files.get(id) == staged }
  }

pub fn StagingDisk.new(size: ByteCount, keep: Seconds) -> StagingDisk { StagingDisk { size, keep } }

pub fn StagingDisk.room(self) -> ByteCount { @size - @used }

// Sets room aside for a read that's starting.
pub fn StagingDisk.admit(edit self, file: File, ready_at: Seconds) {
  proved require not @files.has(file.id) and file.size <= @room()
  claim @used == old @used + file.size
  claim @files.get(file.id) == StagedFile { size: file.size, ready_at }
  claim every other: FileId {
    other == file.id or @files.get(other) == (old @files).get(other)
  }

  @files[file.id] = StagedFile { size: file.size, ready_at }
  @used += file.size
  @expiries.push(Expiry { at: ready_at + @keep, file: file.id }, is_sooner)
}

pub fn StagingDisk.next_expiry(self) -> Seconds? {
  claim (result is none) == @files.is_empty()
  claim if result is some(at) {
    every _, staged in @files { at <= staged.ready_at + @keep }
  }

  @expiries.peek()?.at
}

pub fn StagingDisk.expire(edit self, now: Seconds) {
  // **A file holds its room until `keep` after the end of its read,** and no longer.
  claim every id, staged in old @files {
    if now < staged.ready_at + @keep { @files.get(id) == staged } else { not @files.has(id) }
  }

  claim every id, staged in @files { (old @files).get(id) == staged }

  while @next_expiry() is some(at) and at <= now {
    invariant every id, staged in @files { (old @files).get(id) == staged }
    invariant every id, staged in old @files { @files.has(id) or staged.ready_at + @keep <= now }

    expiry = @expiries.pop(is_sooner) else panic("there's a next expiry")
    staged = @files.swap_remove(expiry.file) else panic("a file stays until its one expiry")
    @used -= staged.size
  }
}

fn is_sooner(a: Expiry, b: Expiry) -> Bool { a.at < b.at }
