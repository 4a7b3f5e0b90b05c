import ./history { History }
import ./register

// Returns the line and the doubt of each note, if these lines are all on one date.
fn doubts_in(lines: [Str]) -> List<(Int, Doubt)> {
  entries = register.parse(lines.map(line => "2026-09-07 | {line}").join("\n"))
  repeats(History.replay(entries).evenings).map(note => (note.line, note.doubt))
}

test "a repeat names the first line that shares a section and a piece, which may be a repeat too" {
  lines = [
    "rehearsal | alto | Kyrie |",
    "rehearsal | alto, bass | Gloria; Kyrie |",
    "rehearsal | all | Gloria; Kyrie |",
    "rehearsal | bass | Gloria |",
  ]
  expect doubts_in(lines) == [(2, :may_repeat(1)), (3, :may_repeat(1)), (4, :may_repeat(2))]
}

test "the section and the piece have to be shared with the same line" {
  lines = [
    "rehearsal | alto | Kyrie |",
    "rehearsal | bass | Gloria |",
    "rehearsal | alto | Gloria |",
  ]
  expect doubts_in(lines).is_empty()
}

test "a rehearsal doesn't repeat itself, and one with no pieces repeats nothing" {
  expect doubts_in(["rehearsal | alto, alto | Kyrie; kyrie |"]).is_empty()
  expect doubts_in(["rehearsal | all | |", "rehearsal | all | |"]).is_empty()
}
