// What `--dress` can never do. whole_register.stet proves that the list follows `judgement`, so
// these hold of the list.
import time { Date }
import ./programme
import ./register { Mark }
import ./rulebook
import ./ruling_book
import ./whole_register { Question, judgement, own_section }

// The entry at `at` is a rehearsal of the piece on this day.
pub spec fn rehearses(question: Question, at: Int, day: Date) -> Bool {
  question.entries.get(at) is some(entry)
    and entry.date == day
    and entry.says is :rehearsal(rehearsal)
    and programme.includes(rehearsal.pieces, question.key)
}

// The entry at `at` is a rehearsal of the piece on this day, and gives the singer this mark.
pub spec fn is_marked_at(question: Question, at: Int, day: Date, mark: Mark) -> Bool {
  opaque

  rehearses(question, at, day) and rulebook.gives_mark(question.entries, at, question.name, mark)
}

pub spec fn is_marked_on(question: Question, day: Date, mark: Mark) -> Bool {
  any at in 0..question.entries.size { is_marked_at(question, at, day, mark) }
}

// Rule 11. It changes nobody's absences or whether they reach the limits, and wins nobody a place.
// It changes nothing at all for a singer who came.
pub proof fn it_never_wins_a_place(question: Question, day: Date) {
  spec plain = judgement(Question { ..question, dress: none })
  spec dressed = judgement(Question { ..question, dress: day })

  claim not plain.missed_dress
  claim dressed.absences == plain.absences and dressed.is_enough == plain.is_enough
  claim if dressed.may_sing { plain.may_sing }
  claim if is_marked_on(question, day, :present) { dressed == plain }

  marked_on_day(question, day, :present)
}

// Rule 11. It changes nothing for a piece that wasn't rehearsed that day.
pub proof fn it_leaves_other_pieces_alone(question: Question, day: Date) {
  require every at in 0..question.entries.size { not rehearses(question, at, day) }

  claim judgement(Question { ..question, dress: day })
    == judgement(Question { ..question, dress: none })

  marked_on_day(question, day, :absent)
}

// Rules 2 and 3. It changes nothing for a singer unless one of that day's rehearsals of the piece
// has the right number of marks, and called the section that their own lines had put them in.
pub proof fn it_spares_those_who_were_not_expected(question: Question, day: Date) {
  spec entries = question.entries

  require rulebook.all_fit(entries)
  require every at, entry in entries {
    if rehearses(question, at, day) and entry.says is :rehearsal(rehearsal) {
      rehearsal.marks.size != rulebook.choir_above(entries, at).members.size
        or own_section(entries, at, question.name) is not some(section)
        or not rehearsal.called.has(section)
    }
  }

  claim judgement(Question { ..question, dress: day })
    == judgement(Question { ..question, dress: none })

  marked_on_day(question, day, :absent)
  prove every at in 0..entries.size { not is_marked_at(question, at, day, :absent) } by {
    if rulebook.gives_mark(entries, at, question.name, :absent) {
      whole_register.only_called_members_are_marked(entries, at, question.name, :absent)
    }
  }
}

// Rule 4. Whatever their attendance, excuses, make-ups and limits, a singer who missed it may sing
// only by an allowance.
pub proof fn only_an_allowance_lets_a_singer_off(question: Question, day: Date) {
  require question.dress == day, question.period.has(day)
  require is_marked_on(question, day, :absent), not is_marked_on(question, day, :present)

  claim judgement(question).may_sing
    == (ruling_book.is_allowed(question.grants(), question.period, question.key)
      and question.dates(:present).size > 0)

  // The day is among their dates of absent and not among those of present, so they missed it.
  marked_on_day(question, day, :absent)
  marked_on_day(question, day, :present)
}

// The singer's dates have the day just when it's in the period and they were so marked on it.
proof fn marked_on_day(question: Question, day: Date, mark: Mark) {
  claim question.dates(mark).has(day)
    == (question.period.has(day) and is_marked_on(question, day, mark))

  marked_above(question, question.entries.size, day, mark)
}

proof fn marked_above(question: Question, count: Int, day: Date, mark: Mark) {
  require 0 <= count <= question.entries.size

  claim question.dates_above(count, mark).has(day)
    == (question.period.has(day) and any at in 0..count { is_marked_at(question, at, day, mark) })

  if count > 0 { marked_above(question, count - 1, day, mark) }
}
