// Joins the roster's changes to the marks, to prove the rules for a whole register.
part proofs/whole_register

import time { Date }
import unicode
import ./attendance
import ./doubts
import ./eligibility { Piece, Rule, Standing }
import ./history { Evening, History }
import ./period { Period }
import ./register { Change, Entry, Mark, Section }
import ./roster { Singer }
import ./rulebook { Choir, choir_above, final_name }

// Rules 1 and 2. The marks that the program finds under a singer's number are the ones that the
// register gave them, under any of their names and in any of their sections, and nobody else's.
pub proof fn marks_follow_their_singer(
  entries: [Entry],
  replayed: History,
  at: Int,
  evening: Evening,
  id: Size,
  mark: Mark,
) {
  require replayed.is_replay_of(entries), history.is_evening_at(entries, at, evening)
  require id < replayed.roster.names.size

  claim attendance.is_marked(evening, id, mark)
    == rulebook.gives_mark(entries, at, replayed.roster.names[id], mark)

  prove every singer in evening.singers {
    replayed.roster.names.get(singer.id) == final_name(entries, at, singer.name)
  } by {
    numbers_last(entries, at, singer.id)
  }
}

// The section of the singer whose final name is `name`, by their own latest line above
// `entries[at]`. It's none before they join, and while they're away. It looks at no roster.
pub spec fn own_section(entries: [Entry], at: Int, name: Text) -> Section? {
  if at <= 0 or at > entries.size { return none }
  match entries[at - 1].event {
    :change(:join(who, section)) | :change(:move(who, section))
      if final_name(entries, at, who) == name => section
    :change(:leave(who)) if final_name(entries, at, who) == name => none
    else => own_section(entries, at - 1, name)
  }
}

// Rules 3 and 4. Nobody is marked absent, or present, before they joined, while they were away, or
// at a rehearsal that their section of that time wasn't called to.
pub proof fn only_called_members_are_marked(entries: [Entry], at: Size, name: Text, mark: Mark) {
  require rulebook.all_fit(entries), rulebook.gives_mark(entries, at, name, mark)

  claim own_section(entries, at, name) is some(section)
    and entries[at].event is :rehearsal(rehearsal)
    and rehearsal.called.has(section)

  members_follow_their_lines(entries, at)
}

// The notes take a join for a former singer's exactly when the rulebook does. So nobody comes by
// earlier marks without that note, and nobody who starts with no marks has it.
pub proof fn notes_know_who_returns(entries: [Entry], at: Size, name: Text) {
  require rulebook.all_fit(entries), at < entries.size
  require entries[at].event is :change(:join(who, _)) and who == name

  claim (doubts.away_since(entries, at, name) is not none)
    == choir_above(entries, at).known.has(name)

  former_singers_are_away(entries, at, name)
}

// The dates of the rehearsals among the first `count` entries that are in the period, have the
// piece with this key, and give the singer this mark.
pub spec fn dates_marked(
  entries: [Entry],
  count: Int,
  period: Period,
  key: Text,
  name: Text,
  mark: Mark,
) -> [Date] {
  if count <= 0 or count > entries.size { return [] }
  entry = entries[count - 1]
  earlier = dates_marked(entries, count - 1, period, key, name, mark)
  counts = entry.event is :rehearsal(rehearsal)
    and period.has(entry.date)
    and eligibility.includes(rehearsal.pieces, key)
    and rulebook.gives_mark(entries, count - 1, name, mark)
  if counts { earlier + [entry.date] } else { earlier }
}

// The standing has the rehearsals that the register's lines say the singer attended and missed, and
// they may sing exactly when those reach both limits.
pub spec fn is_true_standing(
  entries: [Entry],
  period: Period,
  key: Text,
  name: Text,
  rule: Rule,
  standing: Standing,
) -> Bool {
  attended = dates_marked(entries, entries.size, period, key, name, :present).size
  missed = dates_marked(entries, entries.size, period, key, name, :absent)
  is_enough = attended >= rule.minimum and 100 * attended >= rule.percent * (attended + missed.size)
  standing.tally.attended == attended
    and standing.tally.missed == missed
    and standing.may_sing == is_enough
}

// The singers are the roster at the end of the entries, and each has a true standing for each
// piece.
pub spec fn is_true_list(
  entries: [Entry],
  period: Period,
  pieces: [Piece],
  singers: [Singer],
  rule: Rule,
) -> Bool {
  roster.are_members(singers, choir_above(entries, entries.size)) and every piece in pieces {
    every singer in singers {
      if unicode.name_key(piece.title) returns key
          and eligibility.standing(piece, singer, rule, eligibility.Favours {
            excuses: [],
            makeups: [],
            is_allowed: false,
          }) returns standing {
        is_true_standing(entries, period, key, singer.name, rule, standing)
      }
    }
  }
}

// Rules 1, 2, 5 and 6, for a whole list.
pub proof fn list_is_true(
  entries: [Entry],
  replayed: History,
  period: Period,
  pieces: [Piece],
  singers: [Singer],
  rule: Rule,
) {
  spec evenings = replayed.evenings.filter(evening => period.has(evening.date))

  require replayed.is_replay_of(entries), roster.are_members(singers, replayed.roster.choir())
  require every piece in pieces {
    if unicode.name_key(piece.title) returns key {
      piece.evenings == eligibility.evenings_of(evenings, key)
    }
  }

  claim is_true_list(entries, period, pieces, singers, rule)

  prove every piece in pieces {
    every singer in singers {
      if unicode.name_key(piece.title) returns key
          and eligibility.standing(piece, singer, rule, eligibility.Favours {
            excuses: [],
            makeups: [],
            is_allowed: false,
          }) returns standing {
        is_true_standing(entries, period, key, singer.name, rule, standing)
      }
    }
  } by {
    if unicode.name_key(piece.title) returns key {
      standing_is_true(entries, replayed, period, key, piece, singer, rule)
    }
  }
}
