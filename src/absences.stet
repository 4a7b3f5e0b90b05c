// What the rulings make of one singer's absences from one piece.
import time { Date }
import ./period { Period }

pub type Status = missed | excused
pub data Absence { date: Date, status: Status }

pub fn count(absences: [Absence], status: Status) -> Size {
  absences.count(absence => absence.status == status)
}

// Returns an absence for each of the dates, in the same order.
pub fn settle(dates: [Date], excuses: [Period]) -> List<Absence> {
  dates.map(date => Absence {
    date,
    status: if excuses.any(days => days.has(date)) { :excused } else { :missed },
  })
}
