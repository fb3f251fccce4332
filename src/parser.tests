const header = "drives 2\ndisk 100G\nkeep 30m\nfile a T1 0 40G\nfile b T2 5G 101G\n"

test "a history gives the site, the events and their names" {
  (parsed, names) = parse(header + "0:01 request ann a\n0:01:30 cancel bo b\n")
  a = File { id: 0, tape: 0, offset: 0, size: 40_000_000_000 }
  b = File { id: 1, tape: 1, offset: 5_000_000_000, size: 101_000_000_000 }
  expect parsed.site == Site { drive_count: 2, disk_size: 100_000_000_000, keep: 1800 }
  expect parsed.events == [
    Event { at: 60, verb: :request, researcher: 0, file: a },
    Event { at: 90, verb: :cancel, researcher: 1, file: b },
  ]
  expect names == Names { tapes: ["T1", "T2"], files: ["a", "b"], researchers: ["ann", "bo"] }
}

test "comments, blank lines, a byte-order mark and CR LF are ignored" {
  decorated = "\u{feff}# Spring\n\n" + header.replace("\n", "\t # note\r\n")
  expect parse(decorated) == parse(header)
  expect parse(header + "file run#2 T3 0 1").1.files.last() == "run#2"
}

test "a log whose lines end in a bare CR doesn't vanish into its heading" {
  log = "# time verb who file\r0:01 request ann a\r0:02 request bo a\r"
  expect parse(header + log) fails InvalidLine { number: 6, problem: :bad_line_ending }
}

// These are all of Unicode's line breaks.
const line_breaks: List<Text> = [
  "\n",
  "\r\n",
  "\r",
  "\u{b}",
  "\u{c}",
  "\u{85}",
  "\u{2028}",
  "\u{2029}",
]

test "however its lines end, a history is read in full or refused" {
  comment = each("", " # note", "\n# heading")
  (first, second) = (each(line_breaks), each(line_breaks))
  text =
    "{header}0:01 request ann a{comment}{first}0:02 request bo a{comment}{second}0:03 cancel bo a"
  (parsed, _) = parse(text) catch _ {
    expect not (first.ends_with("\n") and second.ends_with("\n"))
    return
  }

  expect parsed.events.map(event => event.at) == [60, 120, 180]
}

test "files may touch on a tape, and fill the disk exactly" {
  expect parse(header + "file c T1 40G 100G\n0:00 request ann c").0.events.size == 1
}

test "drives that could never be used are left out" {
  expect parse(header.replace("drives 2", "drives 9000000000000")).0.site.drive_count == 2
}

table Mistake | line: Str                  | problem: Problem {
  keyword     | "robots 2"                 | :unknown_line
  time        | "0:61 request ann a"       | :unknown_line
  escape      | "0:00 request \u{1b}[2J a" | :unprintable
  no_drives   | "drives 0"                 | :bad_drives
  two_counts  | "drives 1 2"               | :bad_drives
  disk        | "disk lots"                | :bad_disk
  keep        | "keep -5m"                 | :bad_keep
  second_disk | "disk 1T"                  | :repeated_setting
  short_file  | "file c T1 50G"            | :bad_file
  offset      | "file c T1 -1 1G"          | :bad_file
  second_a    | "file a T3 0 1G"           | :repeated_file
  empty       | "file c T3 0 0"            | :empty_file
  overlap     | "file c T1 39999999999 1G" | :overlap
  verb        | "0:00 fetch ann a"         | :bad_event
  short_event | "0:00 request a"           | :bad_event
  unlisted    | "0:00 request ann c"       | :unknown_file
  too_large   | "0:00 request ann b"       | :too_large
}

test "a mistake is reported with its line" {
  mistake = each(Mistake.all)
  _ = parse(header + mistake.line) catch invalid {
    expect invalid == InvalidLine { number: 6, problem: mistake.problem }
    return
  }

  panic("the line was accepted")
}

test "time can't run backward" {
  expect parse(header + "0:02 request ann a\n0:01:59 request bo a") fails InvalidLine {
    number: 7,
    problem: :out_of_order,
  }
}

test "the settings have to come before the events" {
  expect parse("") fails InvalidLine { number: 1, problem: :missing_setting }
  expect parse("drives 1\ndisk 1G\nfile a T1 0 1\n0:00 request ann a\nkeep 1m") fails InvalidLine {
    number: 4,
    problem: :missing_setting,
  }
}

test "a damaged history is read or refused, and never panics" (position: u8, damage: Text) {
  text = header + "0:01 request ann a\n0:02:30 cancel ann a\n"
  at = Int(position) % text.size
  _ = parse("{text[..at]}{damage}{text[at + 1..]}") catch invalid { expect invalid.number >= 1 }
}
