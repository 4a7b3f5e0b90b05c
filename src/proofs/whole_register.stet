// The inductions behind whole_register.stet.
part of whole_register

// A singer's place in `known`, which is their number, stays theirs to the end of the register.
proof fn numbers_last(entries: [Entry], at: Int, id: Int) {
  require 0 <= at <= entries.size, 0 <= id < choir_above(entries, at).known.size
  decreases entries.size - at

  claim choir_above(entries, entries.size).known.get(id)
    == final_name(entries, at, choir_above(entries, at).known[id])

  if at < entries.size { numbers_last(entries, at + 1, id) }
}

// Every member is known, and no name stands for two singers.
spec fn is_sound(choir: Choir) -> Bool {
  (every member in choir.members { choir.known.has(member.name) })
    and (every j in 0..choir.members.size {
      every i in 0..j { choir.members[i].name != choir.members[j].name }
    })
    and every j in 0..choir.known.size {
      every i in 0..j { choir.known[i] != choir.known[j] }
    }
}

proof fn stays_sound(choir: Choir, change: Change) {
  require is_sound(choir), rulebook.fits(choir, change)

  claim is_sound(rulebook.after(choir, change))
}

proof fn always_sound(entries: [Entry], at: Int) {
  require rulebook.all_fit(entries), 0 <= at <= entries.size

  claim is_sound(choir_above(entries, at))

  if at > 0 {
    always_sound(entries, at - 1)
    if entries[at - 1].says is :change(change) { stays_sound(choir_above(entries, at - 1), change) }
  }
}

// Two singers never end up with one name.
proof fn names_stay_apart(entries: [Entry], at: Int, a: Text, b: Text) {
  require rulebook.all_fit(entries), 0 <= at <= entries.size, a != b
  require choir_above(entries, at).known.has(a), choir_above(entries, at).known.has(b)

  claim final_name(entries, at, a) != final_name(entries, at, b)

  always_sound(entries, entries.size)
  if choir_above(entries, at).known.find(a) is some(id) { numbers_last(entries, at, id) }
  if choir_above(entries, at).known.find(b) is some(id) { numbers_last(entries, at, id) }
}

proof fn members_follow_their_lines(entries: [Entry], at: Int) {
  require rulebook.all_fit(entries), 0 <= at <= entries.size

  claim every member in choir_above(entries, at).members {
    own_section(entries, at, final_name(entries, at, member.name)) == member.section
  }

  if at > 0 {
    members_follow_their_lines(entries, at - 1)
    always_sound(entries, at - 1)
    always_sound(entries, at)
    prove rulebook.fits_at(entries, at - 1)
    if entries[at - 1].says is :change(:join(who, _))
        | :change(:move(who, _))
        | :change(:leave(who)) {
      prove choir_above(entries, at).known.has(who)
      prove every member in choir_above(entries, at).members {
        if member.name != who {
          final_name(entries, at, member.name) != final_name(entries, at, who)
        }
      } by {
        names_stay_apart(entries, at, member.name, who)
      }
    }
  }
}

proof fn former_singers_are_away(entries: [Entry], at: Int, name: Text) {
  require rulebook.all_fit(entries), 0 <= at <= entries.size

  spec choir = choir_above(entries, at)
  claim (register_notes.away_since(entries, at, name) is not none)
    == (choir.known.has(name) and rulebook.position(choir.members, name) is none)

  if at > 0 {
    former_singers_are_away(entries, at - 1, name)
    always_sound(entries, at - 1)
    prove rulebook.fits_at(entries, at - 1)
  }
}

proof fn dates_agree(
  entries: [Entry],
  replayed: History,
  count: Int,
  evenings: [Evening],
  period: Period,
  key: Text,
  id: Size,
  mark: Mark,
) {
  require replayed.is_replay_of(entries), id < replayed.roster.names.size
  require 0 <= count <= entries.size, history.are_evenings(entries, count, evenings)

  spec chosen = programme.evenings_of(evenings.filter(evening => period.has(evening.date)), key)
  claim attendance.marked_dates(chosen, id, mark)
    == dates_marked(entries, count, period, key, replayed.roster.names[id], mark)

  if count > 0 {
    if entries[count - 1].says is :change(_) {
      dates_agree(entries, replayed, count - 1, evenings, period, key, id, mark)
    } else {
      last = evenings.size - 1
      dates_agree(entries, replayed, count - 1, evenings[..last], period, key, id, mark)
      marks_follow_their_singer(entries, replayed, count - 1, evenings[last], id, mark)
      prove evenings == evenings[..last] + [evenings[last]]
    }
  }
}

// What's granted to a singer's number is what the rulings grant them under any of their names.
proof fn grants_agree(
  entries: [Entry],
  replayed: History,
  written: [Ruling<Text>],
  resolved: [Ruling<SingerId>],
  id: SingerId,
) {
  require replayed.is_replay_of(entries), id < replayed.roster.names.size
  require identity.are_resolved(entries, written, resolved)

  claim terms.grants_to(resolved, id)
    == ruling_book.grants(entries, written, replayed.roster.names[id])

  if written.size > 0 {
    last = written.size - 1
    grants_agree(entries, replayed, written[..last], resolved[..last], id)
    if resolved[last].says is :favour(who, _) {
      numbers_last(entries, ruling_book.count_through(entries, written[last].date), who)
    }
  }
}

proof fn limits_agree(
  entries: [Entry],
  written: [Ruling<Text>],
  resolved: [Ruling<SingerId>],
  key: Text,
) {
  require identity.are_resolved(entries, written, resolved)

  claim ruling_book.last_limits(resolved, key) == ruling_book.last_limits(written, key)

  if written.size > 0 {
    last = written.size - 1
    limits_agree(entries, written[..last], resolved[..last], key)
  }
}

proof fn standing_is_true(
  entries: [Entry],
  replayed: History,
  written: [Ruling<Text>],
  resolved: [Ruling<SingerId>],
  period: Period,
  key: Text,
  piece: Piece,
  singer: Singer,
  given: Terms,
) {
  spec evenings = replayed.evenings.filter(evening => period.has(evening.date))

  require replayed.is_replay_of(entries), replayed.roster.names.get(singer.id) == singer.name
  require unicode.name_key(piece.title) == key
  require piece.evenings == programme.evenings_of(evenings, key)
  require given.are_from(resolved, period)
  require terms.grants_to(resolved, singer.id) == ruling_book.grants(entries, written, singer.name)
  require ruling_book.last_limits(resolved, key) == ruling_book.last_limits(written, key)

  claim if given.standing(piece, singer) returns standing {
    question = Question {
      entries,
      written,
      period,
      key,
      name: singer.name,
      usual: given.usual,
      dress: given.dress,
    }

    is_true_standing(question, standing)
  }

  terms.standing_is_judged(given, resolved, period, key, piece, singer)
  prove every evening in piece.evenings { history.has_each_once(evening.singers) }
  dates_agree(entries, replayed, entries.size, replayed.evenings, period, key, singer.id, :present)
  dates_agree(entries, replayed, entries.size, replayed.evenings, period, key, singer.id, :absent)
}
