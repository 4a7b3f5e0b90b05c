test "spellings that a reader can tell apart stay apart" {
  name = each("Zoë Roy", "Zoe Roy", "zoë roy", "ZoëRoy", "Zoë-Roy", "علی\u{200c}رضا")
  expect tidy(name) == name
}

test "a name that's copied from the list is the same name" (typed: Text) {
  expect tidy(tidy(typed)) == tidy(typed)
}
