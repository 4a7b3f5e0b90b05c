import ./history { History }
import ./register

const register_text = """
  2026-09-07 | rehearsal | all | Kyrie; Gloria; kyrie |
  2026-09-14 | rehearsal | all | GLORIA |
  """

// Shows each piece with the lines that it was rehearsed on.
fn pieces_for(titles: [Text]) -> List<Text> {
  pieces = select(History.replay(register.parse(register_text)).evenings, titles)
  pieces.map(piece => "{piece.title} {piece.evenings.map(evening => evening.line)}")
}

test "a piece counts once an evening, whatever its case" {
  expect pieces_for([]) == ["Kyrie [1]", "Gloria [1, 2]"]
}

test "a programme keeps its own order, and has only pieces that were rehearsed" {
  expect pieces_for(["gloria", "Kyrie"]) == ["Gloria [1, 2]", "Kyrie [1]"]
  expect pieces_for(["Credo"]) fails NeverRehearsed { title: "Credo" }
}
