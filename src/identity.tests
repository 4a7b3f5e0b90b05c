import ./register

const register_text = """
  2026-09-01 | join | Ann | alto
  2026-09-01 | join | Bob | tenor
  2026-09-10 | rename | Ann | Bea
  2026-09-12 | join | Ann | soprano
  2026-09-14 | leave | Bob
  2026-09-20 | join | Bob | bass
  """

fn id_on(date: Str, name: Str) -> SingerId? {
  written = rulings.parse("2026-08-01 | limits | Gloria | 1 | 0\n{date} | allow | {name} | Gloria")
  resolved = resolve(
    written,
    register.parse(register_text),
  ) catch BadLine { file: :rulings, line: 2, .. } {
    return none
  }

  :favour(id, _) = resolved[1].says else panic("that's an allowance")
  id
}

test "a name means whoever has it at the end of the ruling's day" {
  expect id_on("2026-09-01", "Ann") == 0 and id_on("2026-09-09", "Ann") == 0
  expect id_on("2026-09-10", "Bea") == 0 and id_on("2026-09-12", "Ann") == 2
  expect id_on("2026-09-13", "Bob") == 1 and id_on("9999-12-31", "Bob") == 1
}

test "a ruling can't name someone who isn't on that day's roster" {
  expect id_on("2026-08-31", "Ann") is none and id_on("2026-09-09", "Bea") is none
  expect id_on("2026-09-10", "Ann") is none and id_on("2026-09-14", "Bob") is none
  expect id_on("2026-09-01", "ann") is none
}
