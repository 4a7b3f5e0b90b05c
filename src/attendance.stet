// What each evening counts as for one singer.
import time { Date }
import ./history { Evening }
import ./register { Mark }
import ./roster { SingerId }

// Only the first two count for or against the singer.
type Outcome = present | absent | miscounted | not_member | not_called

// A singer's marks, before any ruling. `not_member` and `not_called` only explain the other two.
pub data Tally { present: Size, absent_on: List<Date>, not_member: Size, not_called: Size }

// The singer held a position that evening, in a section that was called, and it has this mark.
pub spec fn is_marked(evening: Evening, id: SingerId, mark: Mark) -> Bool {
  evening.rehearsal.marks.size == evening.singers.size and any at, singer in evening.singers {
    singer.id == id
      and evening.rehearsal.called.has(singer.section)
      and evening.rehearsal.marks[at] == mark
  }
}

pub spec fn marked_dates(evenings: [Evening], id: SingerId, mark: Mark) -> [Date] {
  evenings.filter(evening => is_marked(evening, id, mark)).map(evening => evening.date)
}

fn outcome(evening: Evening, id: SingerId) -> Outcome {
  claim if history.has_each_once(evening.singers) {
    (result == :present) == is_marked(evening, id, :present)
      and (result == :absent) == is_marked(evening, id, :absent)
  }

  if evening.is_miscounted() { return :miscounted }
  at = evening.singers.find_where(singer => singer.id == id) else return :not_member
  if not evening.rehearsal.called.has(evening.singers[at].section) { return :not_called }
  match evening.rehearsal.marks[at] {
    :present => :present
    :absent => :absent
  }
}

pub fn tally(evenings: [Evening], id: SingerId) -> Tally {
  claim result.present == evenings.count(evening => outcome(evening, id) == :present)
  claim result.absent_on
    == evenings.filter(evening => outcome(evening, id) == :absent).map(evening => evening.date)

  // Those are the evenings with the singer's own marks of present, and of absent.
  claim if every evening in evenings { history.has_each_once(evening.singers) } {
    result.present == marked_dates(evenings, id, :present).size
      and result.absent_on == marked_dates(evenings, id, :absent)
  }

  var total = Tally { present: 0, absent_on: [], not_member: 0, not_called: 0 }
  for evening in evenings {
    match outcome(evening, id) {
      :present => total.present += 1
      :absent => total.absent_on.push(evening.date)
      :not_member => total.not_member += 1
      :not_called => total.not_called += 1
      :miscounted => {}
    }
  }

  total
}

// The singer was counted absent from one of the day's rehearsals, and present at none. So someone
// who wasn't in the choir or wasn't called hasn't missed the day, and a rehearsal with the wrong
// number of marks makes no difference (rules 2 and 3).
pub fn missed_day(evenings: [Evening], id: SingerId, day: Date) -> Bool {
  claim if every evening in evenings { history.has_each_once(evening.singers) } {
    result
      == (marked_dates(evenings, id, :absent).has(day)
        and not marked_dates(evenings, id, :present).has(day))
  }

  evenings.any(evening => evening.date == day and outcome(evening, id) == :absent)
    and not evenings.any(evening => evening.date == day and outcome(evening, id) == :present)
}

// An evening could be struck from the register, and a singer would be no better or worse off, if
// it has the wrong number of marks, they weren't on its roster or their section wasn't called.
pub proof fn unfair_evenings_never_count(
  evenings: [Evening],
  struck: [Evening],
  at: Size,
  id: SingerId,
  day: Date,
) {
  require at < evenings.size, struck == evenings[..at] + evenings[at + 1..]
  require evenings[at].rehearsal.marks.size != evenings[at].singers.size
    or every singer in evenings[at].singers {
      singer.id != id or not evenings[at].rehearsal.called.has(singer.section)
    }

  claim tally(evenings, id).present == tally(struck, id).present
  claim tally(evenings, id).absent_on == tally(struck, id).absent_on
  claim missed_day(evenings, id, day) == missed_day(struck, id, day)
}
