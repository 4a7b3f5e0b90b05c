// Joins the roster's changes to the marks, to prove the rules for a whole register.
part proofs/whole_register

import ./attendance
import ./history { Evening, History }
import ./register { Change, Entry, Mark, Section }
import ./rulebook { Choir, choir_above, final_name }

// Rules 1 and 2. The marks that the program finds under a singer's number are the ones that the
// register gave them, under any of their names and in any of their sections, and nobody else's.
pub proof fn marks_follow_their_singer(
  entries: [Entry],
  replayed: History,
  at: Size,
  evening: Evening,
  id: Size,
  mark: Mark,
) {
  require replayed.is_replay_of(entries), history.is_evening_at(entries, at, evening)
  require id < replayed.roster.names.size

  claim attendance.is_marked(evening, id, mark)
    == rulebook.gives_mark(entries, at, replayed.roster.names[id], mark)

  prove every singer in evening.singers {
    replayed.roster.names.get(singer.id) == final_name(entries, at, singer.name)
  } by {
    numbers_last(entries, at, singer.id)
  }
}

// The section of the singer whose final name is `name`, by their own latest line above
// `entries[at]`. It's none before they join, and while they're away. It looks at no roster.
pub spec fn own_section(entries: [Entry], at: Int, name: Text) -> Section? {
  if at <= 0 or at > entries.size { return none }
  match entries[at - 1].event {
    :change(:join(who, section)) | :change(:move(who, section))
      if final_name(entries, at, who) == name => section
    :change(:leave(who)) if final_name(entries, at, who) == name => none
    else => own_section(entries, at - 1, name)
  }
}

// Rules 3 and 4. Nobody is marked absent, or present, before they joined, while they were away, or
// at a rehearsal that their section of that time wasn't called to.
pub proof fn only_called_members_are_marked(entries: [Entry], at: Size, name: Text, mark: Mark) {
  require rulebook.all_fit(entries), rulebook.gives_mark(entries, at, name, mark)

  claim own_section(entries, at, name) is some(section)
    and entries[at].event is :rehearsal(rehearsal)
    and rehearsal.called.has(section)

  members_follow_their_lines(entries, at)
}
