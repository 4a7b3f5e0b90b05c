// Reads the lines of a register. It doesn't look at whether a change fits the roster.
import time { Date }
import ./period { DatedLine }
import ./spelling

// The cases are in roster order.
pub type Section = soprano | alto | tenor | bass
pub type Mark = present | absent

pub type Change =
  | join(name: Text, section: Section)
  | leave(name: Text)
  | move(name: Text, section: Section)
  | rename(name: Text, new_name: Text)

// `marks` is as it was written, so there may be too many or too few.
pub data Rehearsal { called: List<Section>, pieces: List<Text>, marks: List<Mark> }
pub type Event = change(Change) | rehearsal(Rehearsal)
pub data Entry { line: Int, date: Date, event: Event }

pub table Problem | message: Str {
  bad_fields      | "expected join, leave, move, rename or rehearsal, with its fields"
  bad_date        | "expected a date such as 2026-09-07"
  bad_section     | "a section is soprano, alto, tenor or bass"
  bad_mark        | "a mark is P or A"
  empty_name      | "a name is empty"
  out_of_order    | "the date is before the one above it"
  stray_break     | "there's a line break other than LF or CR LF"
}

pub data BadLine { line: Int, problem: Problem }

const blanks = ascii_set(" \t\r")

pub fn lines_of(text: Str) -> List<Str> { text.trim_prefix("\u{feff}").lines() }

// An editor may show these as the end of a line, and so show what follows as a line of its own.
fn is_line_break(c: Char) -> Bool {
  c is '\r' | '\u{b}' | '\u{c}' | '\u{85}' | '\u{2028}' | '\u{2029}'
}

// Only a blank line or a comment says nothing.
pub spec fn is_written(line: Str) -> Bool {
  line.trim_chars(blanks).first() is some(first) and first != '#'
}

// Returns none for a blank line or a comment.
pub fn fields_of(line: Str) -> List<Str>? {
  claim if succeeds { (result is not none) == is_written(line) }

  written = line.trim_chars(blanks)
  if written.chars.any(is_line_break) { fail Problem.stray_break }
  if written.is_empty() or written.starts_with("#") { return none }
  written.split('|').map(field => field.trim_chars(blanks))
}

pub fn parse(text: Str) -> List<Entry> {
  // No entry is dated or numbered before one above it.
  claim if succeeds { in_date_order(result) }
  claim if succeeds {
    every j in 0..result.size {
      every i in 0..j { result[i].line < result[j].line }
    }
  }

  // Each line that says something gives one entry, in order. None is skipped or read twice.
  spec lines = lines_of(text)
  claim if succeeds {
    result.map(entry => entry.line - 1)
      == range_list(0, lines.size).filter(index => is_written(lines[index]))
  }

  var entries = List<Entry>()
  for index, written in lines_of(text) {
    invariant every entry in entries { entry.line <= index }
    invariant every j in 0..entries.size {
      every i in 0..j { entries[i].line < entries[j].line }
    }

    line = index + 1
    found = parse_entry(line, written) catch problem { fail BadLine { line, problem } }
    entry = found else continue
    if entries.last() is some(above) and entry.date < above.date {
      fail BadLine { line, problem: :out_of_order }
    }

    entries.push(entry)
  }

  entries
}

pub spec fn in_date_order(entries: [Entry]) -> Bool {
  every later in 0..entries.size {
    every earlier in 0..later { entries[earlier].date <= entries[later].date }
  }
}

pub fn dated_lines(entries: [Entry]) -> List<DatedLine> {
  claim result.size == entries.size
  claim every at, each in result {
    each.line == entries[at].line and each.date == entries[at].date
  }

  entries.map(entry => DatedLine { line: entry.line, date: entry.date })
}

fn parse_entry(line: Int, written: Str) -> Entry? {
  fields = try fields_of(written)
  event: Event = match fields {
    [_, "join", name, section] => :change(:join(parse_name(name), parse_section(section)))
    [_, "leave", name] => :change(:leave(parse_name(name)))
    [_, "move", name, section] => :change(:move(parse_name(name), parse_section(section)))
    [_, "rename", name, new_name] => :change(:rename(parse_name(name), parse_name(new_name)))
    [_, "rehearsal", called, pieces, marks] => :rehearsal(parse_rehearsal(called, pieces, marks))
    else => fail Problem.bad_fields
  }

  Entry { line, date: parse_date(fields[0]), event }
}

pub fn parse_date(field: Str) -> Date { Date.parse(field) else fail Problem.bad_date }

pub fn parse_name(field: Str) -> Text {
  name = spelling.tidy(field)
  if name.is_empty() { fail Problem.empty_name }
  name
}

fn parse_section(field: Str) -> Section { Section.from_name(field) else fail Problem.bad_section }

fn parse_called(field: Str) -> List<Section> {
  if field == "all" { return copy Section.all }
  field.split(',').map(part => parse_section(part.trim_chars(blanks)))
}

fn parse_mark(letter: u8) -> Mark {
  match letter {
    'P' => :present
    'A' => :absent
    else => fail Problem.bad_mark
  }
}

fn parse_rehearsal(called: Str, pieces: Str, marks: Str) -> Rehearsal {
  titles = pieces.split(';').map(spelling.tidy)
  Rehearsal {
    called: parse_called(called),
    pieces: titles.filter(title => not title.is_empty()),
    marks: marks.bytes.map(parse_mark),
  }
}
