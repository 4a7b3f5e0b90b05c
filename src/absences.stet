// What the rulings make of one singer's absences from one piece.
import time { Date }
import ./period { Period }
import ./ruling_book

pub type Status = missed | made_up | excused
pub data Absence { date: Date, status: Status }

pub fn count(absences: [Absence], status: Status) -> Size {
  claim result == ruling_book.count(absences, status)

  absences.count(absence => absence.status == status)
}

// Returns an absence for each of the dates, in the same order. `makeups` has the day of each one.
pub fn settle(dates: [Date], excuses: [Period], makeups: [Date]) -> List<Absence> {
  claim result == ruling_book.settled(dates, excuses, makeups)

  var absences = dates.map(date => Absence {
    date,
    status: if excuses.any(days => days.has(date)) { :excused } else { :missed },
  })

  for at, day in makeups {
    invariant absences == ruling_book.settled(dates, excuses, makeups[..at])

    _ = make_up(edit absences, day)
  }

  absences
}

// Returns false if no absence on or before the day is left to make up.
pub fn make_up(edit absences: List<Absence>, day: Date) -> Bool {
  claim absences == ruling_book.after_makeup(old absences, day)
  claim result == any absence in old absences { absence.status != :made_up and absence.date <= day }

  at = earliest(absences, :missed, day) else earliest(absences, :excused, day) else return false
  absences[at].status = :made_up
  true
}

fn earliest(absences: [Absence], status: Status, day: Date) -> Size? {
  absences.find_where(absence => absence.status == status and absence.date <= day)
}
