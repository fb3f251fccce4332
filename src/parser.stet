// Reads a history's text. README.md describes the format.
import ./history { Event, File, FileId, History, Names, ResearcherId, Site, TapeId, Verb }
import ./units { ByteCount, Seconds }

pub table Problem  | message: Str {
  unknown_line     | "expected drives, disk, keep, file, or a time such as 0:05 or 27:00:30"
  unprintable      | "a word has a character that can't be printed"
  bad_line_ending  | "lines have to end in LF or CR LF"
  bad_drives       | "expected a count of 1 or more, as in: drives 2"
  bad_disk         | "expected a size up to 1000P, as in: disk 500G"
  bad_keep         | "expected whole seconds up to 1000000h, as in: keep 30m"
  bad_file         | "expected file NAME TAPE OFFSET SIZE, as in: file tas.nc T1 0 40G"
  bad_event        | "expected TIME request RESEARCHER FILE, or TIME cancel RESEARCHER FILE"
  repeated_setting | "this setting was already given"
  missing_setting  | "drives, disk and keep all have to be given, before any request or cancel"
  repeated_file    | "there's already a file with this name"
  empty_file       | "a file needs at least one byte"
  overlap          | "this file overlaps another on its tape"
  unknown_file     | "no earlier line lists this file"
  too_large        | "this file is larger than the whole staging disk"
  out_of_order     | "this time is earlier than the one before it"
}

pub data InvalidLine { number: Int, problem: Problem }

pub fn parse(text: Str) -> (History, Names) {
  claim if succeeds { result.0.is_valid() }

  var parser = Parser {}
  lines = text.trim_prefix("\u{feff}").lines()
  for index, line in lines {
    number = index + 1
    parser.read_line(line, number) catch problem { fail InvalidLine { number, problem } }
  }

  site = parser.site() else fail InvalidLine { number: lines.size + 1, problem: :missing_setting }
  refuse_overlaps(parser.catalog.values())
  names = Names {
    tapes: parser.tapes.keys(),
    files: parser.catalog.keys(),
    researchers: parser.researchers.keys(),
  }

  (History { site, events: take parser.events }, names)
}

type Listing { file: File, line_number: Int }

type Parser {
  drive_count: Size? = none,
  disk_size: ByteCount? = none,
  keep: Seconds? = none,
  catalog: Map<Text, Listing> = Map(),
  tapes: Map<Text, TapeId> = Map(),
  researchers: Map<Text, ResearcherId> = Map(),
  events: List<Event> = [],
}
  claim history.is_in_order(@events)
  claim every event in @events {
    event.verb is :cancel or (@disk_size is some(size) and event.file.size <= size)
  }

  // If there's an event, there's a tape and so a drive.
  claim @drive_count != 0
  claim if @tapes.is_empty() { @catalog.is_empty() and @events.is_empty() }

fn Parser.read_line(edit self, line: Str, number: Int) {
  // A comment would swallow the lines that follow such a break.
  if line.trim().chars.any(is_line_break) { fail Problem.bad_line_ending }

  words = words_before_comment(line)
  if words.any(word => word.char_list().any(char => char.is_unsafe_to_print())) {
    fail Problem.unprintable
  }

  match words {
    [] => {}
    ["drives", count] =>
      set_once(edit @drive_count, parse_count(count) else fail Problem.bad_drives)
    ["drives", ..] => fail Problem.bad_drives
    ["disk", size] => set_once(edit @disk_size, units.parse_bytes(size) else fail Problem.bad_disk)
    ["disk", ..] => fail Problem.bad_disk
    ["keep", period] => set_once(edit @keep, units.parse_period(period) else fail Problem.bad_keep)
    ["keep", ..] => fail Problem.bad_keep
    ["file", ..] => @add_file(words, number)
    else => @add_event(words)
  }
}

fn Parser.add_file(edit self, words: [Str], line_number: Int) {
  [_, name, tape_name, offset_text, size_text] = words else fail Problem.bad_file
  offset = units.parse_bytes(offset_text) else fail Problem.bad_file
  size = units.parse_bytes(size_text) else fail Problem.bad_file
  if size == 0 { fail Problem.empty_file }
  if @catalog.has(name) { fail Problem.repeated_file }

  tape = @tapes.get_or_insert(tape_name, TapeId(@tapes.size))
  file = File { id: FileId(@catalog.size), tape, offset, size }
  @catalog[name] = Listing { file, line_number }
}

fn Parser.add_event(edit self, words: [Str]) {
  at = units.parse_clock(words[0]) else fail Problem.unknown_line
  [_, verb_name, researcher_name, file_name] = words else fail Problem.bad_event
  verb = Verb.from_name(verb_name) else fail Problem.bad_event
  site = @site() else fail Problem.missing_setting
  file = @catalog.get(file_name)?.file else fail Problem.unknown_file
  if verb is :request and file.size > site.disk_size { fail Problem.too_large }
  if @events.last() is some(previous) and at < previous.at { fail Problem.out_of_order }

  researcher = @researchers.get_or_insert(researcher_name, ResearcherId(@researchers.size))
  @events.push(Event { at, verb, researcher, file })
}

fn Parser.site(self) -> Site? {
  // Both queues fill empty drives first, so those beyond one for each tape would never be used.
  // Leaving them out keeps a huge count from costing memory.
  drive_count = min(try @drive_count, @tapes.size)
  Site { drive_count, disk_size: try @disk_size, keep: try @keep }
}

fn is_line_break(char: Char) -> Bool { char is '\n'..='\r' | '\u{85}' | '\u{2028}' | '\u{2029}' }

fn words_before_comment(line: Str) -> List<Str> {
  var words = line.words().list()
  if words.find_where(word => word.starts_with("#")) is some(comment) { words.truncate(comment) }
  words
}

fn parse_count(text: Str) -> Size? {
  count = try Size.of(try text.to_int())
  if count >= 1 { count } else { none }
}

fn set_once<T>(edit setting: T?, take value: T) {
  if setting is not none { fail Problem.repeated_setting }
  setting = value
}

fn refuse_overlaps(take listings: List<Listing>) {
  listings.sort_by(listing => (listing.file.tape, listing.file.offset))
  for index in 1..listings.size {
    before = listings[index - 1].file
    Listing { file, line_number } = listings[index]
    if file.tape == before.tape and file.offset < before.offset + before.size {
      fail InvalidLine { number: line_number, problem: :overlap }
    }
  }
}
