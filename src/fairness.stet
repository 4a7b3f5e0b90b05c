// What rulings can never do. whole_register.stet proves that the list follows `judgement`, so these
// hold of the list.
part proofs/fairness

import time { Date }
import ./absences { Absence }
import ./dated_file
import ./eligibility { Limits }
import ./period { Period }
import ./register { Entry }
import ./ruling_book { Grant, count, is_excused, settled }
import ./rulings { Ruling }
import ./whole_register { dates_marked, judgement, missed_dress, limits_for }

// Rule 4. Whatever the rulings, nobody may sing a piece without a counted mark of present for it.
pub proof fn nobody_sings_unrehearsed(
  entries: [Entry],
  written: [Ruling<Text>],
  period: Period,
  key: Text,
  name: Text,
  usual: Limits,
  dress: Date?,
) {
  require dates_marked(entries, entries.size, period, key, name, :present).size == 0

  claim not judgement(entries, written, period, key, name, usual, dress).may_sing
}

// With no rulings, every absence is missed, and a singer may sing exactly when their marks reach
// both limits and they didn't miss the dress rehearsal.
pub proof fn marks_alone_decide_without_rulings(
  entries: [Entry],
  period: Period,
  key: Text,
  name: Text,
  usual: Limits,
  dress: Date?,
) {
  spec present = dates_marked(entries, entries.size, period, key, name, :present).size
  spec absent = dates_marked(entries, entries.size, period, key, name, :absent).size
  spec judged = judgement(entries, [], period, key, name, usual, dress)

  claim every absence in judged.absences { absence.status == :missed }
  claim judged.may_sing
    == (present >= usual.minimum
      and 100 * present >= usual.percent * (present + absent)
      and not missed_dress(entries, period, key, name, dress))
}

// Rule 9. A ruling about someone else could be struck out, and a singer would have the same
// verdict, the same absences and the same limits.
pub proof fn a_ruling_touches_nobody_else(
  entries: [Entry],
  above: [Ruling<Text>],
  ruling: Ruling<Text>,
  below: [Ruling<Text>],
  period: Period,
  key: Text,
  name: Text,
  usual: Limits,
  dress: Date?,
) {
  require ruling.says is :favour(who, _) and ruling_book.meant(entries, ruling.date, who) != name

  claim judgement(entries, above + [ruling] + below, period, key, name, usual, dress)
    == judgement(entries, above + below, period, key, name, usual, dress)
  claim limits_for(above + [ruling] + below, key, usual) == limits_for(above + below, key, usual)

  favours_set_no_limits(above, ruling, below, key)
  grants_split(entries, above, ruling, below, name)
}

// Rule 10. Wherever an excuse, a make-up or an allowance is added to the file, and whoever it's
// for, everyone who could sing a piece still may.
pub proof fn a_favour_never_costs_a_place(
  entries: [Entry],
  above: [Ruling<Text>],
  ruling: Ruling<Text>,
  below: [Ruling<Text>],
  period: Period,
  key: Text,
  name: Text,
  usual: Limits,
  dress: Date?,
) {
  require ruling.says is :favour(_, _), dated_file.in_date_order(above + [ruling] + below)

  claim if judgement(entries, above + below, period, key, name, usual, dress).may_sing {
    judgement(entries, above + [ruling] + below, period, key, name, usual, dress).may_sing
  }

  favours_set_no_limits(above, ruling, below, key)
  grants_split(entries, above, ruling, below, name)
  grants_keep_order(entries, above + [ruling] + below, name)
  if ruling_book.grant(entries, ruling, name) is some(added) {
    a_grant_never_hurts(
      dates_marked(entries, entries.size, period, key, name, :present).size,
      dates_marked(entries, entries.size, period, key, name, :absent),
      missed_dress(entries, period, key, name, dress),
      ruling_book.grants(entries, above, name),
      added,
      ruling_book.grants(entries, below, name),
      period,
      key,
      limits_for(above + below, key, usual),
    )
  }
}
