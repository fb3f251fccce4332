// The staging disk. A file takes up room from the start of its read until it expires.
import ./history { File, FileId }
import ./units { ByteCount, Seconds }

pub data StagedFile { size: ByteCount, ready_at: Seconds }
type Expiry { at: Seconds, file: FileId }

pub type StagingDisk {
  pub readonly size: ByteCount,
  pub readonly used: Int = 0,
  pub readonly files: Map<FileId, StagedFile> = Map(),
  keep: Seconds,
  expiries: Heap<Expiry> = Heap(),
}
  // **The files on the disk, and those being read onto it, always fit.**
  claim @used == @files.values().sum(file => file.size)
  claim @used <= @size

pub fn StagingDisk.new(size: ByteCount, keep: Seconds) -> StagingDisk { StagingDisk { size, keep } }

pub fn StagingDisk.room(self) -> Int { @size - @used }

// Sets room aside for a read that's starting.
pub fn StagingDisk.admit(edit self, file: File, ready_at: Seconds) {
  require not @files.has(file.id)
  proved require file.size <= @room()
  claim @used == old @used + file.size

  @files[file.id] = StagedFile { size: file.size, ready_at }
  @used += file.size
  @expiries.push(Expiry { at: ready_at + @keep, file: file.id }, is_sooner)
}

pub fn StagingDisk.next_expiry(self) -> Seconds? { @expiries.peek()?.at }

pub fn StagingDisk.expire(edit self, now: Seconds) {
  while @next_expiry() is some(at) and at <= now {
    expiry = @expiries.pop(is_sooner) else panic("there's a next expiry")
    staged = @files.swap_remove(expiry.file) else panic("a file stays until its one expiry")
    @used -= staged.size
  }
}

fn is_sooner(a: Expiry, b: Expiry) -> Bool { a.at < b.at }
