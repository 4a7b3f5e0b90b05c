// What `--dress` can never do. whole_register.stet proves that the list follows `judgement`, so
// these hold of the list.
import time { Date }
import ./eligibility { Limits }
import ./period { Period }
import ./programme
import ./register { Entry, Mark }
import ./rulebook
import ./ruling_book
import ./rulings { Ruling }
import ./whole_register { dates_marked, judgement, own_section }

// `entries[at]` is a rehearsal on this day of the piece with this key.
pub spec fn rehearses(entries: [Entry], at: Int, day: Date, key: Text) -> Bool {
  entries.get(at) is some(entry)
    and entry.date == day
    and entry.says is :rehearsal(rehearsal)
    and programme.includes(rehearsal.pieces, key)
}

// One of the day's rehearsals of the piece, among the first `count` entries, gives the singer this
// mark.
pub spec fn is_marked_on(
  entries: [Entry],
  count: Int,
  day: Date,
  key: Text,
  name: Text,
  mark: Mark,
) -> Bool {
  any at in 0..count {
    rehearses(entries, at, day, key) and rulebook.gives_mark(entries, at, name, mark)
  }
}

// Rule 11. It changes nobody's absences or whether they reach the limits, and wins nobody a place.
// It changes nothing at all for a singer who came.
pub proof fn it_never_wins_a_place(
  entries: [Entry],
  written: [Ruling<Text>],
  period: Period,
  key: Text,
  name: Text,
  usual: Limits,
  day: Date,
) {
  spec plain = judgement(entries, written, period, key, name, usual, none)
  spec dressed = judgement(entries, written, period, key, name, usual, day)

  claim not plain.missed_dress
  claim dressed.absences == plain.absences and dressed.is_enough == plain.is_enough
  claim if dressed.may_sing { plain.may_sing }
  claim if is_marked_on(entries, entries.size, day, key, name, :present) { dressed == plain }

  marked_on_day(entries, entries.size, period, day, key, name, :present)
  marked_on_day(entries, entries.size, period, day, key, name, :absent)
}

// Rule 11. It changes nothing for a piece that wasn't rehearsed that day.
pub proof fn it_leaves_other_pieces_alone(
  entries: [Entry],
  written: [Ruling<Text>],
  period: Period,
  key: Text,
  name: Text,
  usual: Limits,
  day: Date,
) {
  require every at in 0..entries.size { not rehearses(entries, at, day, key) }

  claim judgement(entries, written, period, key, name, usual, day)
    == judgement(entries, written, period, key, name, usual, none)

  marked_on_day(entries, entries.size, period, day, key, name, :absent)
}

// Rules 2 and 3. It changes nothing for a singer unless one of that day's rehearsals of the
// piece has the right number of marks, and called the section that their own lines had put them in.
pub proof fn it_spares_those_who_were_not_expected(
  entries: [Entry],
  written: [Ruling<Text>],
  period: Period,
  key: Text,
  name: Text,
  usual: Limits,
  day: Date,
) {
  require rulebook.all_fit(entries)
  require every at, entry in entries {
    if rehearses(entries, at, day, key) and entry.says is :rehearsal(rehearsal) {
      rehearsal.marks.size != rulebook.choir_above(entries, at).members.size
        or own_section(entries, at, name) is not some(section)
        or not rehearsal.called.has(section)
    }
  }

  claim judgement(entries, written, period, key, name, usual, day)
    == judgement(entries, written, period, key, name, usual, none)

  marked_on_day(entries, entries.size, period, day, key, name, :absent)
  prove every at in 0..entries.size {
    not (rehearses(entries, at, day, key) and rulebook.gives_mark(entries, at, name, :absent))
  } by {
    if rulebook.gives_mark(entries, at, name, :absent) {
      whole_register.only_called_members_are_marked(entries, at, name, :absent)
    }
  }
}

// Rule 4. Whatever their attendance, excuses, make-ups and limits, a singer who missed it may sing
// only by an allowance.
pub proof fn only_an_allowance_lets_a_singer_off(
  entries: [Entry],
  written: [Ruling<Text>],
  period: Period,
  key: Text,
  name: Text,
  usual: Limits,
  day: Date,
) {
  require period.has(day), is_marked_on(entries, entries.size, day, key, name, :absent)
  require not is_marked_on(entries, entries.size, day, key, name, :present)

  claim judgement(entries, written, period, key, name, usual, day).may_sing
    == (ruling_book.is_allowed(ruling_book.grants(entries, written, name), period, key)
      and dates_marked(entries, entries.size, period, key, name, :present).size > 0)

  marked_on_day(entries, entries.size, period, day, key, name, :present)
  marked_on_day(entries, entries.size, period, day, key, name, :absent)
}

proof fn marked_on_day(
  entries: [Entry],
  count: Int,
  period: Period,
  day: Date,
  key: Text,
  name: Text,
  mark: Mark,
) {
  require 0 <= count <= entries.size

  claim dates_marked(entries, count, period, key, name, mark).has(day)
    == (period.has(day) and is_marked_on(entries, count, day, key, name, mark))

  if count > 0 {
    marked_on_day(entries, count - 1, period, day, key, name, mark)
  }
}
