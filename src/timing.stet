// The C module's timing model, which the new queue keeps. timing.c answers the port.
import ./units { ByteCount, Seconds }

// Every job takes some time, so a replay always moves forward.
pub type JobTime = Seconds where it >= 1

// `head` is the position of a drive's head, in bytes from the start of its tape.
pub port Timing {
  load_time() readonly -> JobTime
  unload_time(head: Int) readonly -> JobTime
  read_time(head: Int, offset: ByteCount, size: ByteCount) readonly -> JobTime
}
