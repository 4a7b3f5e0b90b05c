// Words what the command prints. A table or `replace_control_chars` makes the register's text safe
// to show.
import printf
import unicode
import ./eligibility { Piece, Rule, Standing }
import ./history { Evening }
import ./register { Section }
import ./roster { Singer }

fn indented_table(rows: [List<Text>], alignments: [unicode.Align]) -> Text {
  unicode.format_table(rows, alignments).lines().map(line => "  {line}\n").join("")
}

fn miscount(evening: Evening) -> Text {
  marks = evening.rehearsal.marks.size.with_noun("mark")
  "{marks} for {evening.singers.size.with_noun("singer")}"
}

// Shows who held each position, and their marks unless the number of marks is wrong.
pub fn positions(evening: Evening) -> Text {
  rehearsal = evening.rehearsal
  called: Text = if Section.all.all(section => rehearsal.called.has(section)) {
    "all sections"
  } else {
    rehearsal.called.map(section => section.name).join(", ")
  }

  pieces: Text = if rehearsal.pieces.is_empty() { "no pieces" } else { rehearsal.pieces.join("; ") }
  var text =
    "{evening.date} (line {evening.line}), {called}: {printf.replace_control_chars(pieces)}\n"
  if evening.is_miscounted() { text.add("Not counted: {miscount(evening)}\n") }

  var rows = List<List<Text>>()
  for at, singer in evening.singers {
    var row: List<Text> = ["{at + 1}", singer.section.name, singer.name]
    if not evening.is_miscounted() {
      row.push(
        if rehearsal.called.has(singer.section) { rehearsal.marks[at].name } else { "not called" }
      )
    }

    rows.push(row)
  }

  text + indented_table(rows, [:right])
}

fn reason(standing: Standing, rule: Rule) -> Text {
  tally = standing.tally
  var text = "attended {tally.attended} of {tally.attended + tally.missed.size}"
  match standing.verdict {
    :may_sing => {}
    :too_few => text.add(", needs at least {rule.minimum}")
    :share_too_low => text.add(", below {rule.percent}%")
  }

  if not tally.missed.is_empty() {
    text.add("; missed {tally.missed.map(date => "{date}").join(", ")}")
  }

  if tally.not_member > 0 { text.add("; not in the choir for {tally.not_member}") }
  if tally.not_called > 0 { text.add("; not called to {tally.not_called}") }
  text
}

fn piece_list(piece: Piece, singers: [Singer], rule: Rule) -> Text {
  var rows = List<List<Text>>(), eligible = 0
  for singer in singers {
    standing = eligibility.standing(piece, singer, rule)
    may_sing = standing.verdict == :may_sing
    if may_sing { eligible += 1 }
    rows.push([
      if may_sing { "yes" } else { "no" },
      singer.section.name,
      singer.name,
      reason(standing, rule),
    ])
  }

  title = printf.replace_control_chars(piece.title)
  "{title}: {eligible} of {singers.size} may sing\n{indented_table(rows, [])}"
}

// `evenings` have all passed the check against the old reader, as the last line says.
pub fn concert_list(evenings: [Evening], pieces: [Piece], singers: [Singer], rule: Rule) -> Text {
  needed = rule.minimum.with_noun("rehearsal")
  var parts: List<Text> = [
    "To sing a piece: at least {needed} of it, and {rule.percent}% of those called to.\n",
  ]
  for piece in pieces { parts.push(piece_list(piece, singers, rule)) }

  miscounted = evenings.filter(evening => evening.is_miscounted())
  if not miscounted.is_empty() {
    lines =
      miscounted.map(evening => "  {evening.date} (line {evening.line}): {miscount(evening)}\n")
    parts.push("Not counted for or against anyone:\n{lines.join("")}")
  }

  parts.push("Checked {evenings.size.with_noun("evening")} against the old reader.\n")
  parts.join("\n")
}
