// Who has rehearsed enough to sing each piece.
import time { Date }
import ./absences { Absence }
import ./attendance { Tally }
import ./period { Period }
import ./programme { Piece }
import ./roster { Singer }
import ./ruling_book

pub type Minimum = Int where it >= 1, "has to be at least 1"
pub type Percent = Int where 0 <= it <= 100, "has to be from 0 to 100"

// A singer needs `minimum` rehearsals of a piece, and `percent` of those that they were called to.
pub data Limits { minimum: Minimum, percent: Percent }

// The first of the limits that a singer doesn't reach.
pub type Shortfall = too_few | share_too_low

// What the director has granted one singer, as it bears on one piece.
pub data Favours { excuses: List<Period>, makeups: List<Date>, is_allowed: Bool }

// `tally` and `missed_dress` are by the marks alone, and the rest is after the rulings. The verdict
// is `may_sing`.
pub data Standing {
  singer: Singer,
  tally: Tally,
  absences: List<Absence>,
  shortfall: Shortfall?,
  missed_dress: Bool,
  may_sing: Bool,
}

// As in a reason, a rehearsal that was made up counts as attended, and one that was excused counts
// as neither attended nor missed.
pub fn Standing.attended(self) -> Size { @tally.present + absences.count(@absences, :made_up) }

pub fn Standing.missed(self) -> Size { absences.count(@absences, :missed) }

pub fn Standing.needs_allowance(self) -> Bool { @shortfall is not none or @missed_dress }

fn Limits.shortfall(self, attended: Size, missed: Size) -> Shortfall? {
  if attended < @minimum { return :too_few }
  if attended * 100 < @percent * (attended + missed) { return :share_too_low }
  none
}

// Coming to one more rehearsal, or missing one fewer, never costs a singer their place.
pub proof fn attending_never_hurts(limits: Limits, worse: (Size, Size), better: (Size, Size)) {
  require better.0 >= worse.0, better.1 <= worse.1

  claim if limits.shortfall(worse.0, worse.1) is none {
    limits.shortfall(better.0, better.1) is none
  }
}

pub fn standing(
  piece: Piece,
  singer: Singer,
  limits: Limits,
  dress: Date?,
  favours: Favours,
) -> Standing {
  claim result.singer == singer and result.tally == attendance.tally(piece.evenings, singer.id)
  claim result.absences == ruling_book.settled(
    result.tally.absent_on,
    favours.excuses,
    if result.tally.present > 0 { favours.makeups } else { [] },
  )
  claim (result.shortfall is none)
    == (result.attended() >= limits.minimum
      and result.attended() * (100 - limits.percent) >= result.missed() * limits.percent)

  claim result.missed_dress
    == (dress is some(day) and attendance.missed_day(piece.evenings, singer.id, day))
  claim result.may_sing
    == ((result.shortfall is none and not result.missed_dress)
      or (favours.is_allowed and result.tally.present > 0))

  // Whatever the options and the rulings, nobody sings a piece that they never rehearsed.
  claim if result.may_sing {
    any evening in piece.evenings { attendance.is_marked(evening, singer.id, :present) }
  }

  tally = attendance.tally(piece.evenings, singer.id)
  has_mark = tally.present > 0

  // Everything that can stand in for a rehearsal depends on this, and the minimum is at least 1.
  prove if has_mark {
    any evening in piece.evenings { attendance.is_marked(evening, singer.id, :present) }
  }

  makeups: [Date] = if has_mark { favours.makeups } else { [] }
  settled = absences.settle(tally.absent_on, favours.excuses, makeups)
  attended = tally.present + absences.count(settled, :made_up)
  shortfall = limits.shortfall(attended, absences.count(settled, :missed))
  missed_dress = dress is some(day) and attendance.missed_day(piece.evenings, singer.id, day)
  may_sing = (shortfall is none and not missed_dress) or (favours.is_allowed and has_mark)

  // Reaching the limits takes a mark of present, and so does an allowance.
  prove if may_sing { has_mark }
  Standing { singer, tally, absences: settled, shortfall, missed_dress, may_sing }
}
