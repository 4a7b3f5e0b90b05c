fn september(day: Int) -> Date {
  Date.parse("2026-09-{day.zero_pad(2)}") else panic("that's a date")
}

fn statuses(missed: [Int], excused: [Int], makeups: [Int]) -> List<Status> {
  excuses = excused.map(day => Period { first: september(day), last: september(day) })
  settle(missed.map(september), excuses, makeups.map(september)).map(absence => absence.status)
}

test "a make-up takes the earliest absence that isn't excused, or else the earliest that is" {
  expect statuses([1, 2, 3, 4], [1, 3], [4]) == [:excused, :made_up, :excused, :missed]
  expect statuses([1, 2, 3, 4], [1, 3], [4, 4]) == [:excused, :made_up, :excused, :made_up]
  expect statuses([1, 2, 3, 4], [1, 3], [4, 4, 4]) == [:made_up, :made_up, :excused, :made_up]
}

test "a make-up isn't saved for a later absence" {
  expect statuses([1, 3], [], [2, 2]) == [:made_up, :missed]
  expect statuses([1, 3], [1], [2]) == [:made_up, :missed]
}

test "two absences on one day share an excuse, but not a make-up" {
  expect statuses([1, 1], [1], []) == [:excused, :excused]
  expect statuses([1, 1], [], [1]) == [:made_up, :missed]
}
