// What rulings can never do. whole_register.stet proves that the list follows `judgement`, so these
// hold of the list.
part proofs/fairness

import time { Date }
import ./absences { Absence }
import ./dated_file
import ./eligibility { Limits }
import ./period { Period }
import ./register { Entry }
import ./ruling_book { Grant, count, is_excused, settled }
import ./rulings { Ruling }
import ./whole_register { Question, judgement }

// Rule 4. Whatever the rulings, nobody may sing a piece without a counted mark of present for it.
pub proof fn nobody_sings_unrehearsed(question: Question) {
  require question.dates(:present).size == 0

  claim not judgement(question).may_sing
}

// With no rulings, every absence is missed, and a singer may sing exactly when their marks reach
// both limits and they didn't miss the dress rehearsal.
pub proof fn marks_alone_decide_without_rulings(question: Question) {
  require question.written == []

  spec present = question.dates(:present).size
  spec absent = question.dates(:absent).size

  claim every absence in judgement(question).absences { absence.status == :missed }
  claim judgement(question).may_sing
    == (present >= question.usual.minimum
      and 100 * present >= question.usual.percent * (present + absent)
      and not question.missed_dress())
}

// Rule 9. With or without a ruling about someone else, a singer has the same verdict, the same
// absences and the same limits.
pub proof fn a_ruling_touches_nobody_else(
  question: Question,
  above: [Ruling<Text>],
  ruling: Ruling<Text>,
  below: [Ruling<Text>],
) {
  spec with_ruling = Question { ..question, written: above + [ruling] + below }

  require question.written == above + below
  require ruling.says is :favour(who, _)
    and ruling_book.meant(question.entries, ruling.date, who) != question.name

  claim judgement(with_ruling) == judgement(question)
  claim with_ruling.limits() == question.limits()

  favours_set_no_limits(above, ruling, below, question.key)
  grants_split(question.entries, above, ruling, below, question.name)
}

// Rule 10. Wherever an excuse, a make-up or an allowance is added to the file, and whoever it's
// for, everyone who could sing a piece still may.
pub proof fn a_favour_never_costs_a_place(
  question: Question,
  above: [Ruling<Text>],
  ruling: Ruling<Text>,
  below: [Ruling<Text>],
) {
  spec with_ruling = Question { ..question, written: above + [ruling] + below }

  require question.written == above + below
  require ruling.says is :favour(_, _), dated_file.in_date_order(with_ruling.written)

  claim if judgement(question).may_sing { judgement(with_ruling).may_sing }

  favours_set_no_limits(above, ruling, below, question.key)
  grants_split(question.entries, above, ruling, below, question.name)
  grants_keep_order(question.entries, with_ruling.written, question.name)
  if ruling_book.grant(question.entries, ruling, question.name) is some(added) {
    a_grant_never_hurts(
      question.dates(:present).size,
      question.dates(:absent),
      question.missed_dress(),
      ruling_book.grants(question.entries, above, question.name),
      added,
      ruling_book.grants(question.entries, below, question.name),
      question.period,
      question.key,
      question.limits(),
    )
  }
}
