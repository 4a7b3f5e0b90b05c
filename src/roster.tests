const founders: List<Change> = [
  :join("Tom", :tenor),
  :join("Sue", :soprano),
  :join("Ann", :soprano),
]

// Shows each position as its singer's name and number.
fn roster_after(changes: [Change]) -> Text {
  var roster = Roster.new()
  for change in founders + changes { roster.apply(change) }
  roster.singers().map(singer => "{singer.name}{singer.id}").join(" ")
}

test "a newcomer goes to the end of their section" {
  expect roster_after([]) == "Sue1 Ann2 Tom0"
  expect roster_after([:join("Bob", :bass), :join("Al", :alto)]) == "Sue1 Ann2 Al4 Tom0 Bob3"
}

test "a singer keeps their number through every change" {
  expect roster_after([:rename("Sue", "Zoe")]) == "Zoe1 Ann2 Tom0"
  expect roster_after([:move("Sue", :tenor)]) == "Ann2 Tom0 Sue1"
  expect roster_after([:leave("Sue")]) == "Ann2 Tom0"
  expect roster_after([:leave("Sue"), :join("Sue", :soprano)]) == "Ann2 Sue1 Tom0"
}

test "whoever takes a name that was given up is someone else" {
  expect roster_after([:rename("Sue", "Zoe"), :join("Sue", :alto)]) == "Zoe1 Ann2 Sue3 Tom0"
}

test "a change that doesn't fit the roster is refused" {
  expect roster_after([:join("Sue", :alto)]) fails :already_member
  expect roster_after([:leave("Sue"), :leave("Sue")]) fails :not_member
  expect roster_after([:rename("Sue", "Zoe"), :move("Sue", :alto)]) fails :not_member
  expect roster_after([:rename("Al", "Bob")]) fails :not_member
  expect roster_after([:move("Sue", :soprano)]) fails :same_section
  expect roster_after([:rename("Sue", "Ann")]) fails :name_taken
  expect roster_after([:leave("Ann"), :rename("Sue", "Ann")]) fails :name_taken
}
