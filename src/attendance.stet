// What each evening counts as for one singer.
import time { Date }
import ./history { Evening }
import ./register { Mark }
import ./roster { SingerId }

// Only the first two count for or against the singer.
type Outcome = attended | missed | miscounted | not_member | not_called

// `not_member` and `not_called` are kept only to explain the other two.
pub data Tally { attended: Size, missed: List<Date>, not_member: Size, not_called: Size }

// The singer held a position that evening, in a section that was called, and it has this mark.
pub spec fn is_marked(evening: Evening, id: SingerId, mark: Mark) -> Bool {
  evening.rehearsal.marks.size == evening.singers.size and any at, singer in evening.singers {
    singer.id == id
      and evening.rehearsal.called.has(singer.section)
      and evening.rehearsal.marks[at] == mark
  }
}

pub spec fn marked_dates(evenings: [Evening], id: SingerId, mark: Mark) -> [Date] {
  evenings.filter(evening => is_marked(evening, id, mark)).map(evening => evening.date)
}

fn outcome(evening: Evening, id: SingerId) -> Outcome {
  claim if history.has_each_once(evening.singers) {
    (result == :attended) == is_marked(evening, id, :present)
      and (result == :missed) == is_marked(evening, id, :absent)
  }

  if evening.is_miscounted() { return :miscounted }
  at = evening.singers.find_where(singer => singer.id == id) else return :not_member
  if not evening.rehearsal.called.has(evening.singers[at].section) { return :not_called }
  match evening.rehearsal.marks[at] {
    :present => :attended
    :absent => :missed
  }
}

pub fn tally(evenings: [Evening], id: SingerId) -> Tally {
  claim result.attended == evenings.count(evening => outcome(evening, id) == :attended)
  claim result.missed
    == evenings.filter(evening => outcome(evening, id) == :missed).map(evening => evening.date)

  // Those are the evenings with the singer's own marks of present, and of absent.
  claim if every evening in evenings { history.has_each_once(evening.singers) } {
    result.attended == marked_dates(evenings, id, :present).size
      and result.missed == marked_dates(evenings, id, :absent)
  }

  var total = Tally { attended: 0, missed: [], not_member: 0, not_called: 0 }
  for evening in evenings {
    match outcome(evening, id) {
      :attended => total.attended += 1
      :missed => total.missed.push(evening.date)
      :not_member => total.not_member += 1
      :not_called => total.not_called += 1
      :miscounted => {}
    }
  }

  total
}

// The singer was counted absent from one of the day's rehearsals, and present at none. So someone
// who wasn't in the choir or wasn't called hasn't missed the day, and a rehearsal with the wrong
// number of marks makes no difference (rules 2 and 3).
pub fn missed_day(evenings: [Evening], id: SingerId, day: Date) -> Bool {
  claim if every evening in evenings { history.has_each_once(evening.singers) } {
    result
      == (marked_dates(evenings, id, :absent).has(day)
        and not marked_dates(evenings, id, :present).has(day))
  }

  evenings.any(evening => evening.date == day and outcome(evening, id) == :missed)
    and not evenings.any(evening => evening.date == day and outcome(evening, id) == :attended)
}

// An evening could be struck from the register, and a singer would be no better or worse off, if
// it has the wrong number of marks, they weren't on its roster or their section wasn't called.
pub proof fn unfair_evenings_never_count(
  evenings: [Evening],
  struck: [Evening],
  at: Size,
  id: SingerId,
  day: Date,
) {
  require at < evenings.size, struck == evenings[..at] + evenings[at + 1..]
  require evenings[at].rehearsal.marks.size != evenings[at].singers.size
    or every singer in evenings[at].singers {
      singer.id != id or not evenings[at].rehearsal.called.has(singer.section)
    }

  claim tally(evenings, id).attended == tally(struck, id).attended
  claim tally(evenings, id).missed == tally(struck, id).missed
  claim missed_day(evenings, id, day) == missed_day(struck, id, day)
}
