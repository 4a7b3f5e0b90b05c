// These tests run the real Python reader.
import ./history { History }
import ./register

const register_text = """
  2026-09-01 | join | Tom | tenor
  2026-09-01 | join | Zoë | soprano
  2026-09-07 | rehearsal | all | Gloria | PA
  2026-09-08 | move | Zoë | bass
  2026-09-14 | rehearsal | tenor, bass | Kyrie; Sanctus | P
  """

// Gives the old reader the register, and reads `ours` ourselves.
fn check_against(ours: Str) {
  check(register_text, History.replay(register.parse(ours)).evenings)
}

test "the two readers agree on a register" { check_against(register_text) }

test "each way of misreading an evening is caught" {
  (right, wrong, line, found) = each(
    ("09-07", "09-06", 3, Difference.date),
    ("all", "alto", 3, Difference.sections),
    ("Sanctus", "Credo", 5, Difference.pieces),
    ("PA", "AP", 3, Difference.marks),
    ("Tom", "Tim", 3, Difference.position(2)),
    ("Zoë | bass", "Zoë | alto", 5, Difference.position(1)),
    ("move | Zoë | bass", "leave | Zoë", 5, Difference.position(2)),
  )
  expect check_against(register_text.replace(right, wrong)) fails CheckError(error)
    and error == :differs(line, found)
}

test "a register that only the old reader refuses doesn't pass" {
  expect check("tea", []) fails :refused(message) and message.contains("line 1")
}
