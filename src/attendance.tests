import ./history { History }

// Ann is singer 0, and Bob is singer 1.
const founders = "2026-09-01 | join | Ann | alto\n2026-09-01 | join | Bob | tenor\n"

// Returns how many of these evenings the singer attended, and how many they missed.
fn counts(id: SingerId, lines: [Str]) -> (Int, Int) {
  text = founders + lines.map(line => "2026-09-07 | {line}").join("\n")
  total = tally(History.replay(register.parse(text)).evenings, id)
  (total.present, total.absent_on.size)
}

test "marks follow a singer through a new name and a new section" {
  lines = [
    "rehearsal | all | Gloria | PA",
    "rename | Ann | Andy",
    "rehearsal | all | Gloria | PA",
    "move | Andy | bass",
    "rehearsal | all | Gloria | AP",
  ]
  expect counts(0, lines) == (3, 0) and counts(1, lines) == (0, 3)
}

test "nobody is absent before joining, or while they're away" {
  lines = [
    "rehearsal | all | Gloria | AA",
    "join | Sue | soprano",
    "rehearsal | all | Gloria | PAA",
    "leave | Sue",
    "rehearsal | all | Gloria | AA",
    "join | Sue | bass",
    "rehearsal | all | Gloria | AAP",
  ]
  expect counts(2, lines) == (2, 0)
}

test "a section's rehearsal counts for those who were in it that evening" {
  lines = [
    "rehearsal | tenor | Gloria | AP",
    "rehearsal | tenor | Gloria | PP",
    "move | Ann | tenor",
    "rehearsal | tenor | Gloria | PA",
  ]
  expect counts(0, lines) == (0, 1) and counts(1, lines) == (3, 0)
}

test "the wrong number of marks counts for nobody and against nobody" {
  marks = each("", "P", "A", "PPP", "AAA")
  expect counts(each(0, 1), ["rehearsal | all | Gloria | {marks}"]) == (0, 0)
}
