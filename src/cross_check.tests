// These tests run the real Python reader.
import time { Date }
import ./history { History }
import ./register

const register_text = """
  2026-09-01 | join | Tom | tenor
  2026-09-01 | join | Zoë | soprano
  2026-09-07 | rehearsal | all | Gloria | PA
  2026-09-08 | move | Zoë | bass
  2026-09-14 | rehearsal | tenor, bass | Kyrie; Sanctus | P
  """

// Gives the old reader the register, and reads `ours` ourselves.
fn check_against(ours: Str) {
  check(register_text, Period {}, History.replay(register.parse(ours)).evenings)
}

test "the two readers agree on a register" { check_against(register_text) }

test "each way of misreading an evening is caught" {
  (right, wrong, line, found) = each(
    ("2026-09-07", "# 2026-09-07", 3, Difference.existence),
    ("2026-09-14", "# 2026-09-14", 5, Difference.existence),
    ("move | Zoë | bass", "rehearsal | all | Gloria | PA", 4, Difference.existence),
    ("09-07", "09-06", 3, Difference.date),
    ("all", "alto", 3, Difference.sections),
    ("Sanctus", "Credo", 5, Difference.pieces),
    ("PA", "AP", 3, Difference.marks),
    ("Tom", "Tim", 3, Difference.position(2)),
    ("Zoë | bass", "Zoë | alto", 5, Difference.position(1)),
    ("move | Zoë | bass", "leave | Zoë", 5, Difference.position(2)),
  )
  expect check_against(register_text.replace(right, wrong)) fails CheckError(error)
    and error == :differs(line, found)
}

fn september(day: Int) -> Date {
  Date.parse("2026-09-{day.zero_pad(2)}") else panic("that's a date")
}

test "the evenings have to be all of the period's, and no others" {
  [early, late] = History.replay(register.parse(register_text)).evenings else panic("there are two")
  check(register_text, Period { first: september(7), last: september(14) }, [early, late])
  check(register_text, Period { first: september(8) }, [late])
  check(register_text, Period { last: september(13) }, [early])
  check(register_text, Period { first: september(8), last: september(13) }, [])

  expect check(register_text, Period {}, []) fails :differs(3, :existence)
  expect check(register_text, Period { first: september(7) }, [late]) fails :differs(3, :existence)
  expect check(register_text, Period { last: september(14) }, [early]) fails :differs(5, :existence)
  expect check(register_text, Period { last: september(13) }, [early, late]) fails :differs(
    5,
    :existence,
  )
  expect check(register_text, Period {}, [early, late, late]) fails :differs(5, :existence)
}

test "a register that only the old reader refuses doesn't pass" {
  expect check("tea", Period {}, []) fails :refused(message) and message.contains("line 1")
}
