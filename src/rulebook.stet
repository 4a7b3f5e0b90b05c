// What a register means, in the terms of NOTES.md: names, sections and positions. Only claims use
// this module. It shares no code with the program, and knows nothing of the numbers that the
// program gives to singers.
import ./register { Change, Entry, Mark, Section }

pub data Member { name: Text, section: Section }

// `members` is in roster order. `known` has the latest name of each present or former singer.
pub spec data Choir { members: List<Member>, known: List<Text> }

pub spec fn position(members: [Member], name: Text) -> Int? {
  members.find_where(member => member.name == name)
}

// The newcomer goes to the end of their section.
pub spec fn with_member(members: [Member], newcomer: Member) -> [Member] {
  at = members.find_where(member => Int(member.section) > Int(newcomer.section)) else members.size
  members[..at] + [newcomer] + members[at..]
}

// Those behind the singer close the gap.
pub spec fn without_member(members: [Member], name: Text) -> [Member] {
  at = position(members, name) else return members
  members[..at] + members[at + 1..]
}

// What the singer who had this name is called after the change.
pub spec fn name_after(change: Change, name: Text) -> Text {
  if change is :rename(was, now) and was == name { now } else { name }
}

pub spec fn fits(choir: Choir, change: Change) -> Bool {
  match change {
    :join(name, _) => position(choir.members, name) is none
    :leave(name) => position(choir.members, name) is not none
    :move(name, section) =>
      position(choir.members, name) is some(at) and choir.members[at].section != section
    :rename(name, new_name) =>
      position(choir.members, name) is not none and not choir.known.has(new_name)
  }
}

pub spec fn members_after(members: [Member], change: Change) -> [Member] {
  match change {
    :join(name, section) => with_member(members, Member { name, section })
    :leave(name) => without_member(members, name)
    :move(name, section) => with_member(without_member(members, name), Member { name, section })
    :rename(_, _) =>
      members.map(member => Member { ..member, name: name_after(change, member.name) })
  }
}

pub spec fn known_after(known: [Text], change: Change) -> [Text] {
  match change {
    :join(name, _) if not known.has(name) => known + [name]
    :rename(_, _) => known.map(name => name_after(change, name))
    else => known
  }
}

pub spec fn after(choir: Choir, change: Change) -> Choir {
  Choir { members: members_after(choir.members, change), known: known_after(choir.known, change) }
}

// The choir as the first `count` entries leave it.
pub spec fn choir_above(entries: [Entry], count: Int) -> Choir {
  if count <= 0 or count > entries.size { return Choir { members: [], known: [] } }
  above = choir_above(entries, count - 1)
  if entries[count - 1].says is :change(change) { after(above, change) } else { above }
}

pub spec fn fits_at(entries: [Entry], at: Int) -> Bool {
  entries.get(at) is not some(entry)
    or entry.says is not :change(change)
    or fits(choir_above(entries, at), change)
}

pub spec fn all_fit(entries: [Entry]) -> Bool {
  every at in 0..entries.size { fits_at(entries, at) }
}

// What the singer who had this name just above `entries[at]` is called at the end of the register.
pub spec fn final_name(entries: [Entry], at: Int, name: Text) -> Text {
  decreases entries.size - at

  entry = entries.get(at) else return name
  final_name(
    entries,
    at + 1,
    if entry.says is :change(change) { name_after(change, name) } else { name },
  )
}

// `entries[at]` is a rehearsal with the right number of marks, and it has this mark for the singer
// whose final name is `name`, whatever they were called then, in a section that was called.
pub spec fn gives_mark(entries: [Entry], at: Int, name: Text, mark: Mark) -> Bool {
  entry = entries.get(at) else return false
  :rehearsal(rehearsal) = entry.says else return false
  members = choir_above(entries, at).members
  rehearsal.marks.size == members.size and any place, member in members {
    final_name(entries, at, member.name) == name
      and rehearsal.called.has(member.section)
      and rehearsal.marks[place] == mark
  }
}
