fn decision_of(fields: Str) -> Decision<Text> { parse("2026-09-07 | {fields}")[0].decision }

test "each kind of ruling is read, with its name and title tidied" {
  days = Period { first: Date.parse("2026-09-01"), last: Date.parse("2026-09-30") }
  expect decision_of("excuse | Ann | 2026-09-01 | 2026-09-30") == :favour("Ann", :excuse(days))
  expect decision_of("makeup|Zoe\u{308}|Ave\u{a0}verum")
    == :favour("Zo\u{eb}", :makeup("Ave verum"))
  expect decision_of("allow | Ann  Lee | Gloria") == :favour("Ann Lee", :allow("Gloria"))
  expect decision_of("limits | Carol | 1 | 0")
    == :limits("Carol", Limits { minimum: 1, percent: 0 })
  expect decision_of("limits | Mass | 9 | 100")
    == :limits("Mass", Limits { minimum: 9, percent: 100 })
}

test "a title with a Greek question mark is the one that the register has" {
  title = "Quem pastores\u{37e}"
  expect register.parse("2026-09-07 | rehearsal | all | {title} |")[0].event
      is :rehearsal(rehearsal)
    and decision_of("allow | Ann | {title}") == :favour("Ann", :allow(rehearsal.pieces[0]))
}

test "rulings keep their line numbers, past comments, blank lines, CR LF and a byte-order mark" {
  text = "\u{feff}# Autumn\r\n \r\n2026-09-07 | allow | A | B\r\n2026-09-07 | allow | A | B"
  expect parse(text).map(ruling => ruling.line) == [3, 4]
  expect parse("").is_empty()
}

test "a malformed ruling is reported with its line" {
  (written, message) = each(
    ("2026-09-07", Problem.bad_fields.message),
    ("2026-09-07 | leave | Ann", Problem.bad_fields.message),
    ("2026-09-07 | excuse | Ann | 2026-09-07", Problem.bad_fields.message),
    ("2026-09-07 | allow | Ann | Gloria | Kyrie", Problem.bad_fields.message),
    ("2026-09-07 | excuse | Ann | 2026-09-08 | 2026-09-07", Problem.backward_days.message),
    ("2026-09-07 | makeup | Ann | \u{a0}\u{200b}", Problem.empty_title.message),
    ("2026-09-07 | limits | | 1 | 50", Problem.empty_title.message),
    ("2026-09-07 | allow | Ann | Gloria;", Problem.several_titles.message),
    ("2026-09-07 | limits | Gloria; Kyrie | 1 | 50", Problem.several_titles.message),
    ("2026-09-07 | limits | Gloria | 0 | 50", Problem.bad_minimum.message),
    ("2026-09-07 | limits | Gloria | 99999999999999999999 | 50", Problem.bad_minimum.message),
    ("2026-09-07 | limits | Gloria | 1 | 101", Problem.bad_percent.message),
    ("2026-09-07 | limits | Gloria | 1 | -1", Problem.bad_percent.message),
    ("2026-09-07 | limits | Gloria | 1 | 50%", Problem.bad_percent.message),
    ("2026-09-31 | allow | Ann | Gloria", register.Problem.bad_date.message),
    ("2026-09-07 | excuse | Ann | 2026-09-07 |", register.Problem.bad_date.message),
    ("2026-09-07 | allow | | Gloria", register.Problem.empty_name.message),
    ("2026-08-31 | allow | Ann | Gloria", register.Problem.out_of_order.message),
    ("# Flu\r2026-09-07 | allow | Ann | Gloria", register.Problem.stray_break.message),
  )
  expect parse("2026-09-01 | allow | Ann | Gloria\n{written}") fails BadRuling(bad)
    and bad == BadRuling { line: 2, message }
}
