// Words what the command prints. A table or `replace_control_chars` makes the register's text safe
// to show.
import printf
import unicode
import ./history { Evening }
import ./register { Section }

fn indented_table(rows: [List<Text>], alignments: [unicode.Align]) -> Text {
  unicode.format_table(rows, alignments).lines().map(line => "  {line}\n").join("")
}

fn miscount(evening: Evening) -> Text {
  marks = evening.rehearsal.marks.size.with_noun("mark")
  "{marks} for {evening.singers.size.with_noun("singer")}"
}

// Shows who held each position, and their marks unless the number of marks is wrong.
pub fn positions(evening: Evening) -> Text {
  rehearsal = evening.rehearsal
  called: Text = if Section.all.all(section => rehearsal.called.has(section)) {
    "all sections"
  } else {
    rehearsal.called.map(section => section.name).join(", ")
  }

  pieces: Text = if rehearsal.pieces.is_empty() { "no pieces" } else { rehearsal.pieces.join("; ") }
  var text =
    "{evening.date} (line {evening.line}), {called}: {printf.replace_control_chars(pieces)}\n"
  if evening.is_miscounted() { text.add("Not counted: {miscount(evening)}\n") }

  var rows = List<List<Text>>()
  for at, singer in evening.singers {
    var row: List<Text> = ["{at + 1}", singer.section.name, singer.name]
    if not evening.is_miscounted() {
      row.push(
        if rehearsal.called.has(singer.section) { rehearsal.marks[at].name } else { "not called" }
      )
    }

    rows.push(row)
  }

  text + indented_table(rows, [:right])
}
