import ./history { History }
import ./register

test "the limits are met exactly, with no rounding" {
  limits = Limits { minimum: 2, percent: 75 }
  expect limits.shortfall(0, 0) == :too_few and limits.shortfall(1, 0) == :too_few
  expect limits.shortfall(2, 0) is none and limits.shortfall(3, 1) is none
  expect limits.shortfall(2, 1) == :share_too_low and limits.shortfall(749, 250) == :share_too_low
  expect Limits { minimum: 1, percent: 0 }.shortfall(1, 99) is none
  expect Limits { minimum: 1, percent: 100 }.shortfall(99, 1) == :share_too_low
}

const register_text = """
  2026-09-07 | rehearsal | all | Kyrie; Gloria; kyrie |
  2026-09-14 | rehearsal | all | GLORIA |
  """

// Shows each piece with the lines that it was rehearsed on.
fn pieces_for(titles: [Text]) -> List<Text> {
  pieces = programme(History.replay(register.parse(register_text)).evenings, titles)
  pieces.map(piece => "{piece.title} {piece.evenings.map(evening => evening.line)}")
}

test "a piece counts once an evening, whatever its case" {
  expect pieces_for([]) == ["Kyrie [1]", "Gloria [1, 2]"]
}

test "a programme keeps its own order, and has only pieces that were rehearsed" {
  expect pieces_for(["gloria", "Kyrie"]) == ["Gloria [1, 2]", "Kyrie [1]"]
  expect pieces_for(["Credo"]) fails NeverRehearsed { title: "Credo" }
}
