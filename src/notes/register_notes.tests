import ../history { History }
import ../register

// Returns the line and the doubt of each note, if these lines are all on one date.
fn doubts_in(lines: [Str]) -> List<(Int, Remark)> {
  entries = register.parse(lines.map(line => "2026-09-07 | {line}").join("\n"))
  find(entries, Period {}, History.replay(entries).evenings).map(note => (note.line, note.remark))
}

test "a repeat names the first line that shares a section and a piece, which may be a repeat too" {
  lines = [
    "rehearsal | alto | Kyrie |",
    "rehearsal | alto, bass | Gloria; Kyrie |",
    "rehearsal | all | Gloria; Kyrie |",
    "rehearsal | bass | Gloria |",
  ]
  expect doubts_in(lines) == [(2, :may_repeat(1)), (3, :may_repeat(1)), (4, :may_repeat(2))]
}

test "the section and the piece have to be shared with the same line" {
  lines = [
    "rehearsal | alto | Kyrie |",
    "rehearsal | bass | Gloria |",
    "rehearsal | alto | Gloria |",
  ]
  expect doubts_in(lines).is_empty()
}

test "a rehearsal doesn't repeat itself, and one with no pieces repeats nothing" {
  expect doubts_in(["rehearsal | alto, alto | Kyrie; kyrie |"]).is_empty()
  expect doubts_in(["rehearsal | all | |", "rehearsal | all | |"]).is_empty()
}

test "a name that a returning singer then gave up is a newcomer's" {
  lines = [
    "join | Ann | alto", "leave | Ann", "join | Ann | alto", "rename | Ann | Bea",
    "join | Ann | alto",
  ]
  expect doubts_in(lines) == [(3, :former_singer("Ann", 2)), (5, :used_name("Ann"))]
}

test "a singer comes back under the name that they left with" {
  lines = ["join | Ann | alto", "rename | Ann | Bea", "leave | Bea", "join | Bea | bass"]
  expect doubts_in(lines) == [(4, :former_singer("Bea", 3))]
}

test "a name was used even if a member still has it, or took it by a change of name" {
  lines = ["join | Ann | alto", "rename | Ann | Zo\u{eb}", "join | ZO\u{cb} | alto"]
  expect doubts_in(lines) == [(3, :used_name("ZO\u{cb}"))]
}

test "case counts in telling who came back" {
  lines = [
    "join | Ann | alto", "leave | Ann", "join | ann | alto", "leave | ann", "join | Ann | alto",
  ]
  expect doubts_in(lines) == [(3, :used_name("ann")), (5, :former_singer("Ann", 2))]
}

test "a change of name, or a misspelled name, gets no note" {
  lines = ["join | Ann | alto", "leave | Ann", "join | Anne | alto", "rename | Anne | ANN"]
  expect doubts_in(lines).is_empty()
}
