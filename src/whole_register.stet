// Joins the roster's changes to the marks, to prove the rules for a whole register.
part proofs/whole_register

import time { Date }
import unicode
import ./attendance
import ./eligibility { Limits, Standing }
import ./history { Evening, History }
import ./identity
import ./notes/register_notes
import ./period { Period }
import ./programme { Piece }
import ./register { Change, Entry, Mark, Section }
import ./roster { Singer, SingerId }
import ./rulebook { Choir, choir_above, final_name }
import ./ruling_book { Grant, Judgement }
import ./rulings { Ruling }
import ./terms { Terms }

// Rule 1. The marks that the program finds under a singer's number are the ones that the
// register gave them, under any of their names and in any of their sections, and nobody else's.
pub proof fn marks_follow_their_singer(
  entries: [Entry],
  replayed: History,
  at: Int,
  evening: Evening,
  id: Size,
  mark: Mark,
) {
  require replayed.is_replay_of(entries), history.is_evening_at(entries, at, evening)
  require id < replayed.roster.names.size

  claim attendance.is_marked(evening, id, mark)
    == rulebook.gives_mark(entries, at, replayed.roster.names[id], mark)

  prove every singer in evening.singers {
    replayed.roster.names.get(singer.id) == final_name(entries, at, singer.name)
  } by {
    numbers_last(entries, at, singer.id)
  }
}

// The section of the singer whose final name is `name`, by their own latest line above
// `entries[at]`. It's none before they join, and while they're away. It looks at no roster.
pub spec fn own_section(entries: [Entry], at: Int, name: Text) -> Section? {
  if at <= 0 or at > entries.size { return none }
  match entries[at - 1].says {
    :change(:join(who, section)) | :change(:move(who, section))
      if final_name(entries, at, who) == name => section
    :change(:leave(who)) if final_name(entries, at, who) == name => none
    else => own_section(entries, at - 1, name)
  }
}

// Rule 2. Nobody is marked absent, or present, before they joined, while they were away, or
// at a rehearsal that their section of that time wasn't called to.
pub proof fn only_called_members_are_marked(entries: [Entry], at: Size, name: Text, mark: Mark) {
  require rulebook.all_fit(entries), rulebook.gives_mark(entries, at, name, mark)

  claim own_section(entries, at, name) is some(section)
    and entries[at].says is :rehearsal(rehearsal)
    and rehearsal.called.has(section)

  members_follow_their_lines(entries, at)
}

// The notes take a join for a former singer's exactly when the rulebook does. So nobody comes by
// earlier marks without that note, and nobody who starts with no marks has it.
pub proof fn notes_know_who_returns(entries: [Entry], at: Size, name: Text) {
  require rulebook.all_fit(entries), at < entries.size
  require entries[at].says is :change(:join(who, _)) and who == name

  claim (register_notes.away_since(entries, at, name) is not none)
    == choir_above(entries, at).known.has(name)

  former_singers_are_away(entries, at, name)
}

// May this singer sing this piece? These are all that the answer depends on. The singer goes by
// their final name, and the piece by its title's key.
pub spec data Question {
  entries: List<Entry>,
  written: List<Ruling<Text>>,
  period: Period,
  key: Text,
  name: Text,
  usual: Limits,
  dress: Date?,
}

// The dates of the rehearsals among the first `count` entries that are in the period, have the
// piece with this key, and give the singer this mark.
spec fn dates_marked(
  entries: [Entry],
  count: Int,
  period: Period,
  key: Text,
  name: Text,
  mark: Mark,
) -> [Date] {
  if count <= 0 or count > entries.size { return [] }
  entry = entries[count - 1]
  earlier = dates_marked(entries, count - 1, period, key, name, mark)
  counts = entry.says is :rehearsal(rehearsal)
    and period.has(entry.date)
    and programme.includes(rehearsal.pieces, key)
    and rulebook.gives_mark(entries, count - 1, name, mark)
  if counts { earlier + [entry.date] } else { earlier }
}

// The dates of the singer's counted marks of this kind for the piece.
pub spec fn Question.dates(self, mark: Mark) -> [Date] { @dates_above(@entries.size, mark) }

pub spec fn Question.dates_above(self, count: Int, mark: Mark) -> [Date] {
  dates_marked(@entries, count, @period, @key, @name, mark)
}

// On the day of the dress rehearsal, the singer has a mark of absent for the piece, and no mark of
// present for it.
pub spec fn Question.missed_dress(self) -> Bool {
  @dress is some(day) and @dates(:absent).has(day) and not @dates(:present).has(day)
}

// The piece's limits are those of its last ruling, or else the options.
pub spec fn Question.limits(self) -> Limits { ruling_book.last_limits(@written, @key) else @usual }

pub spec fn Question.grants(self) -> [Grant] { ruling_book.grants(@entries, @written, @name) }

// What the register's lines and the rulings' lines make of the singer and the piece.
pub spec fn judgement(question: Question) -> Judgement {
  ruling_book.judge(
    question.dates(:present).size,
    question.dates(:absent),
    question.missed_dress(),
    question.grants(),
    question.period,
    question.key,
    question.limits(),
  )
}

// The standing has the marks that the register's lines give the singer, and the absences and the
// verdict that the rulings make of those.
pub spec fn is_true_standing(question: Question, standing: Standing) -> Bool {
  judged = judgement(question)
  standing.tally.present == question.dates(:present).size
    and standing.tally.absent_on == question.dates(:absent)
    and standing.absences == judged.absences
    and (standing.shortfall is none) == judged.is_enough
    and standing.missed_dress == judged.missed_dress
    and standing.may_sing == judged.may_sing
}

// The singers are the roster at the end of the entries, and each has a true standing for each
// piece.
pub spec fn is_true_list(
  entries: [Entry],
  written: [Ruling<Text>],
  period: Period,
  pieces: [Piece],
  singers: [Singer],
  given: Terms,
) -> Bool {
  roster.are_members(singers, choir_above(entries, entries.size)) and every piece in pieces {
    every singer in singers {
      if unicode.name_key(piece.title) returns key
          and given.standing(piece, singer) returns standing {
        question = Question {
          entries,
          written,
          period,
          key,
          name: singer.name,
          usual: given.usual,
          dress: given.dress,
        }

        is_true_standing(question, standing)
      }
    }
  }
}

// Rules 1, 3 and 4, and the first half of rule 9, for a whole list.
pub proof fn list_is_true(
  entries: [Entry],
  replayed: History,
  written: [Ruling<Text>],
  resolved: [Ruling<SingerId>],
  period: Period,
  pieces: [Piece],
  singers: [Singer],
  given: Terms,
) {
  spec evenings = replayed.evenings.filter(evening => period.has(evening.date))

  require replayed.is_replay_of(entries), roster.are_members(singers, replayed.roster.choir())
  require identity.are_resolved(entries, written, resolved), given.are_from(resolved, period)
  require programme.are_pieces_of(pieces, evenings)

  claim is_true_list(entries, written, period, pieces, singers, given)

  prove every piece in pieces {
    every singer in singers {
      if unicode.name_key(piece.title) returns key
          and given.standing(piece, singer) returns standing {
        question = Question {
          entries,
          written,
          period,
          key,
          name: singer.name,
          usual: given.usual,
          dress: given.dress,
        }

        is_true_standing(question, standing)
      }
    }
  } by {
    if unicode.name_key(piece.title) returns key {
      grants_agree(entries, replayed, written, resolved, singer.id)
      limits_agree(entries, written, resolved, key)
      standing_is_true(entries, replayed, written, resolved, period, key, piece, singer, given)
    }
  }
}
