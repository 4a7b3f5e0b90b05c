import ./dated_file { BadLine }

fn event_of(fields: Str) -> Event { parse("2026-09-07 | {fields}")[0].says }

test "each kind of line is read" {
  expect event_of("join | Ann Lee | alto") == :change(:join("Ann Lee", :alto))
  expect event_of("leave|Zoë") == :change(:leave("Zoë"))
  expect event_of("move | Ann | bass") == :change(:move("Ann", :bass))
  expect event_of("rename | Ann | Bea") == :change(:rename("Ann", "Bea"))
  expect event_of("rehearsal | tenor, bass | Ave verum; Gloria; | PA") == :rehearsal(Rehearsal {
    called: [:tenor, :bass],
    pieces: ["Ave verum", "Gloria"],
    marks: [:present, :absent],
  })

  expect event_of("rehearsal | all | |")
    == :rehearsal(Rehearsal { called: [:soprano, :alto, :tenor, :bass], pieces: [], marks: [] })
}

test "comments, blank lines, CR LF and a byte-order mark are skipped, and lines keep their numbers" {
  entries = parse("\u{feff}# Autumn\r\n \r\n2026-09-07 | leave | Ann\r\n2026-09-07 | leave | Bea")
  expect entries.map(entry => entry.line) == [3, 4]
  expect entries[0].says == :change(:leave("Ann")) and "{entries[0].date}" == "2026-09-07"
}

const line_kinds: List<Text> = [
  "# A comment",
  "2026-09-07 | join | Ann | alto",
  "2026-09-07 | leave | Ann",
  "2026-09-07 | rename | Ann | Bea",
  "2026-09-07 | rehearsal | all | Gloria | P",
]

// These are all of Unicode's other line breaks.
test "what an editor may show as two lines is never read as one" {
  line_break = each("\r", "\u{b}", "\u{c}", "\u{85}", "\u{2028}", "\u{2029}")
  text = "# Autumn\n{each(line_kinds)}{line_break}{each(line_kinds)}\n"
  expect parse(text) fails BadLine { line: 2, .. }
}

test "a mistake is reported with its line" {
  bad_fields = "expected join, leave, move, rename or rehearsal, with its fields"
  bad_section = "a section is soprano, alto, tenor or bass"
  empty_name = "a name is empty"
  (written, message) = each(
    ("2026-09-07", bad_fields),
    ("2026-09-07 | tea | Ann", bad_fields),
    ("2026-09-07 | leave | Ann | alto", bad_fields),
    ("2026-09-31 | leave | Ann", "expected a date such as 2026-09-07"),
    ("2026-09-07 | join | Ann | treble", bad_section),
    ("2026-09-07 | rehearsal | | Gloria | P", bad_section),
    ("2026-09-07 | rehearsal | all | Gloria | P?", "a mark is P or A"),
    ("2026-09-07 | rename | Ann |", empty_name),
    ("2026-09-07 | join | \u{a0}\u{200b} | alto", empty_name),
    ("2026-08-31 | leave | Ann", "the date is before the one above it"),
  )
  expect parse("2026-09-01 | join | Ann | alto\n{written}") fails BadLine(bad)
    and bad == BadLine { file: :register, line: 2, message }
}
