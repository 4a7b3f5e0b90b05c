import time { Date }
import ./dated_file { BadLine }
import ./register

fn decision_of(fields: Str) -> Decision<Text> { parse("2026-09-07 | {fields}")[0].says }

test "each kind of ruling is read, with its name and title tidied" {
  days = Period { first: Date.parse("2026-09-01"), last: Date.parse("2026-09-30") }
  expect decision_of("excuse | Ann | 2026-09-01 | 2026-09-30") == :favour("Ann", :excuse(days))
  expect decision_of("makeup|Zoe\u{308}|Ave\u{a0}verum")
    == :favour("Zo\u{eb}", :makeup("Ave verum"))
  expect decision_of("allow | Ann  Lee | Gloria") == :favour("Ann Lee", :allow("Gloria"))
  expect decision_of("limits | Carol | 1 | 0")
    == :limits("Carol", Limits { minimum: 1, percent: 0 })
  expect decision_of("limits | Mass | 9 | 100")
    == :limits("Mass", Limits { minimum: 9, percent: 100 })
}

test "a title with a Greek question mark is the one that the register has" {
  title = "Quem pastores\u{37e}"
  expect register.parse("2026-09-07 | rehearsal | all | {title} |")[0].says is :rehearsal(rehearsal)
    and decision_of("allow | Ann | {title}") == :favour("Ann", :allow(rehearsal.pieces[0]))
}

test "rulings keep their line numbers, past comments, blank lines, CR LF and a byte-order mark" {
  text = "\u{feff}# Autumn\r\n \r\n2026-09-07 | allow | A | B\r\n2026-09-07 | allow | A | B"
  expect parse(text).map(ruling => ruling.line) == [3, 4]
  expect parse("").is_empty()
}

test "a malformed ruling is reported with its line" {
  bad_fields = "expected excuse, makeup, allow or limits, with its fields"
  empty_title = "a piece is empty"
  several_titles = "a ruling is about one piece, with no semicolon"
  minimum_message = "a minimum is a whole number, at least 1"
  percent_message = "a percent is a whole number from 0 to 100"
  bad_date = "expected a date such as 2026-09-07"
  (written, message) = each(
    ("2026-09-07", bad_fields),
    ("2026-09-07 | leave | Ann", bad_fields),
    ("2026-09-07 | excuse | Ann | 2026-09-07", bad_fields),
    ("2026-09-07 | allow | Ann | Gloria | Kyrie", bad_fields),
    ("2026-09-07 | excuse | Ann | 2026-09-08 | 2026-09-07", "the first day is after the last"),
    ("2026-09-07 | makeup | Ann | \u{a0}\u{200b}", empty_title),
    ("2026-09-07 | limits | | 1 | 50", empty_title),
    ("2026-09-07 | allow | Ann | Gloria;", several_titles),
    ("2026-09-07 | limits | Gloria; Kyrie | 1 | 50", several_titles),
    ("2026-09-07 | limits | Gloria | 0 | 50", minimum_message),
    ("2026-09-07 | limits | Gloria | 99999999999999999999 | 50", minimum_message),
    ("2026-09-07 | limits | Gloria | 1 | 101", percent_message),
    ("2026-09-07 | limits | Gloria | 1 | -1", percent_message),
    ("2026-09-07 | limits | Gloria | 1 | 50%", percent_message),
    ("2026-09-31 | allow | Ann | Gloria", bad_date),
    ("2026-09-07 | excuse | Ann | 2026-09-07 |", bad_date),
    ("2026-09-07 | allow | | Gloria", "a name is empty"),
    ("2026-08-31 | allow | Ann | Gloria", "the date is before the one above it"),
    ("# Flu\r2026-09-07 | allow | Ann | Gloria", "there's a line break other than LF or CR LF"),
  )
  expect parse("2026-09-01 | allow | Ann | Gloria\n{written}") fails BadLine(bad)
    and bad == BadLine { file: :rulings, line: 2, message }
}
