// Times and sizes, and how a history writes them.
import settings
import time

// The model counts whole seconds. A point in time is the seconds since the history began.
pub type Seconds = Int where 0 <= it

// The C module doesn't check its 64-bit sums, so what comes in has to stay well below their range.
const max_hours = 1_000_000
const max_bytes = 1_000_000_000_000_000_000

pub type ByteCount = Int where 0 <= it <= max_bytes

// A length of time that the model can count.
pub type Period = Duration
  where 0s <= it <= max_hours * 1h and it.micros() % 1_000_000 == 0,
    "has to be whole seconds, from 0s to 1000000h"

// Reads a length of time such as 30m or 1h30m.
pub fn parse_period(text: Str) -> Seconds? {
  period = try Period.of(try time.parse_duration(text))
  period.seconds()
}

// Reads a size such as 512, 40G or 1.5TiB.
pub fn parse_bytes(text: Str) -> ByteCount? {
  ByteCount.of(try settings.SizeBase.decimal.parse_size(text))
}

// A size on the command line. As in a history, it's one word.
pub data SizeOption { bytes: ByteCount }

pub SizeOption is Shown {
  fn text(self) -> Text { "{@bytes}" }
}

pub SizeOption is FromText {
  misfit = "has to be a size up to 1000P, such as 500G"

  fn read(text: Str) -> SizeOption? {
    if text.has(' ') { none } else { SizeOption { bytes: try parse_bytes(text) } }
  }
}

// Reads H:MM or H:MM:SS. The hours go on past 24.
pub fn parse_clock(text: Str) -> Seconds? {
  (hours_text, rest) = text.cut(':')
  (minutes_text, seconds_text) = (try rest).cut(':')
  hours = try hours_text.parse_digits(10)
  minutes = try parse_sixtieths(minutes_text)
  seconds = try parse_sixtieths(seconds_text else "00")
  if hours >= max_hours { return none }
  Int(hours) * 3600 + minutes * 60 + seconds
}

fn parse_sixtieths(text: Str) -> Int? {
  number = try text.parse_digits(10)
  if text.size == 2 and number < 60 { Int(number) } else { none }
}

pub fn clock(seconds: Seconds) -> Text {
  "{seconds / 3600}:{(seconds / 60 % 60).zero_pad(2)}:{(seconds % 60).zero_pad(2)}"
}

pub fn earliest(times: [Seconds?]) -> Seconds? {
  claim every time in times {
    if time is some(at) { result is some(first) and first <= at }
  }

  claim result is none or times.has(result)

  times.filter_map(time => time).min()
}
