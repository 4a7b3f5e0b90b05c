const register_text = """
  2026-09-01 | join | Tom | tenor
  2026-09-07 | rehearsal | all | Gloria | P
  2026-09-07 | join | Sue | soprano
  2026-09-07 | rehearsal | all | Gloria | P
  2026-09-10 | rename | Sue | Zoe
  2026-09-10 | move | Zoe | bass
  2026-09-14 | rehearsal | all | Gloria | PA
  2026-09-15 | leave | Tom
  """

test "each evening has the roster of the lines above it, even within one date" {
  history = History.replay(register.parse(register_text))
  tom = Singer { id: 0, name: "Tom", section: :tenor }
  sue = Singer { id: 1, name: "Sue", section: :soprano }
  zoe = Singer { id: 1, name: "Zoe", section: :bass }
  rosters = history.evenings.map(evening => copy evening.singers.value)
  expect rosters == [[tom], [sue, tom], [tom, zoe]]
  expect history.evenings.map(evening => evening.is_miscounted()) == [false, true, false]
  expect history.roster.singers() == [zoe]
}

test "a change that doesn't fit is reported with its line" {
  entries = register.parse("{register_text}\n2026-09-16 | leave | Sue")
  expect History.replay(entries) fails BadChange { line: 9, misfit: :not_member }
}
