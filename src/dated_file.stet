// What the register and the rulings share: each is a file of dated lines, in date order, with bars
// between the fields.
import time { Date }
import ./spelling

// `label` goes before the number of one of the file's lines.
pub table File | label: Str {
  register     | "line"
  rulings      | "rulings line"
}

pub data Dated<T> { line: Int, date: Date, says: T }

// What's wrong with a line. `parse` adds where it is.
pub data Mistake { message: Text }
pub data BadLine { file: File, line: Int, message: Text }

pub const blanks = ascii_set(" \t\r")

pub spec fn in_date_order<T>(lines: [Dated<T>]) -> Bool {
  every later in 0..lines.size {
    every earlier in 0..later { lines[earlier].date <= lines[later].date }
  }
}

pub spec fn in_line_order<T>(lines: [Dated<T>]) -> Bool {
  every later in 0..lines.size {
    every earlier in 0..later { lines[earlier].line < lines[later].line }
  }
}

// Only a blank line or a comment says nothing.
spec fn is_written(line: Str) -> Bool {
  line.trim_chars(blanks).first() is some(first) and first != '#'
}

// Each line that says something is there once, and they're in date order. None is skipped.
pub spec fn are_lines_of<T>(parsed: [Dated<T>], text: Str) -> Bool {
  lines = lines_of(text)
  in_date_order(parsed)
    and in_line_order(parsed)
    and parsed.map(dated => dated.line - 1)
      == range_list(0, lines.size).filter(index => is_written(lines[index]))
}

// `parse_fields` gets all of a line's fields, of which the first is its date.
pub fn parse<T: Owned>(
  file: File,
  text: Str,
  parse_fields: fn([Str]) -> T fails Mistake,
) -> List<Dated<T>> {
  claim if succeeds { are_lines_of(result, text) }

  var parsed = List<Dated<T>>()
  for index, written in lines_of(text) {
    invariant every dated in parsed { dated.line <= index }

    line = index + 1
    found = parse_line(line, written, parse_fields) catch mistake {
      fail BadLine { file, line, message: mistake.message }
    }

    dated = take found else continue
    if parsed.last() is some(above) and dated.date < above.date {
      fail BadLine { file, line, message: "the date is before the one above it" }
    }

    parsed.push(dated)
  }

  parsed
}

fn lines_of(text: Str) -> List<Str> { text.trim_prefix("\u{feff}").lines() }

fn parse_line<T: Owned>(
  line: Int,
  written: Str,
  parse_fields: fn([Str]) -> T fails Mistake,
) -> Dated<T>? {
  fields = try fields_of(written)

  // A mistake in the other fields is named before one in the date.
  says = parse_fields(fields)
  Dated { line, date: parse_date(fields[0]), says }
}

// An editor may show these as the end of a line, and so show what follows as a line of its own.
fn is_line_break(c: Char) -> Bool {
  c is '\r' | '\u{b}' | '\u{c}' | '\u{85}' | '\u{2028}' | '\u{2029}'
}

// Returns none for a blank line or a comment.
fn fields_of(line: Str) -> List<Str>? {
  claim if succeeds { (result is not none) == is_written(line) }

  written = line.trim_chars(blanks)
  if written.chars.any(is_line_break) {
    fail Mistake { message: "there's a line break other than LF or CR LF" }
  }

  if written.is_empty() or written.starts_with("#") { return none }
  written.split('|').map(field => field.trim_chars(blanks))
}

pub fn parse_date(field: Str) -> Date {
  Date.parse(field) else fail Mistake { message: "expected a date such as 2026-09-07" }
}

pub fn parse_name(field: Str) -> Text {
  name = spelling.tidy(field)
  if name.is_empty() { fail Mistake { message: "a name is empty" } }
  name
}

pub spec fn up_to<T>(lines: [Dated<T>], last: Date?) -> [Dated<T>] {
  lines.filter(each => last is not some(date) or each.date <= date)
}

// `first` is one of the lines, and those from it down are just the ones that are after `last`.
pub spec fn is_cut_at<T: Equal>(lines: [Dated<T>], last: Date?, first: Dated<T>?) -> Bool {
  (first is not some(named) or lines.has(named)) and every each in lines {
    (last is some(date) and each.date > date) == (first is some(top) and top.line <= each.line)
  }
}

// Removes the lines that are dated after `last`, and returns the first of them.
pub fn cut_after<T: Equal + Copy>(edit lines: List<Dated<T>>, last: Date?) -> Dated<T>? {
  proved require in_date_order(lines), in_line_order(lines)
  claim lines == up_to(old lines, last) and is_cut_at(old lines, last, result)

  date = try last
  first = copy lines.first_where(each => each.date > date)
  lines.retain(each => each.date <= date)
  first
}
