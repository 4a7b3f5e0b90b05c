// Finds the rulings that had nothing to apply to, which may be slips. They're only pointed out.
import time { Date }
import unicode
import ./attendance
import ./eligibility { Piece }
import ./history { Evening }
import ./period { Period }
import ./roster { SingerId }
import ./rulings { Decision, Ruling }

pub type Lack = no_rehearsal(title: Text) | nothing_to_excuse
pub data Unused { line: Int, date: Date, lack: Lack }

// What the evenings in the dates have for rulings to apply to. `missed` has the dates of a singer's
// absences from any piece, and is filled in when a ruling names them.
type Search {
  pieces: Map<Text, Piece>,
  with_pieces: List<Evening>,
  missed: Map<SingerId, List<Date>> = Map(),
}

// Covers the rulings that are dated in the period, in order. `evenings` are those in the period.
pub fn find(resolved: [Ruling<SingerId>], period: Period, evenings: [Evening]) -> List<Unused> {
  in_period = resolved.filter(ruling => period.has(ruling.date))
  if in_period.is_empty() { return [] }

  var search = Search {
    pieces: eligibility.pieces_by_key(evenings),
    with_pieces: evenings.filter(evening => not evening.rehearsal.pieces.is_empty()),
  }

  var found = List<Unused>()
  for ruling in in_period {
    if search.lack(ruling) is some(lack) {
      found.push(Unused { line: ruling.line, date: ruling.date, lack })
    }
  }

  found
}

fn Search.lack(edit self, ruling: Ruling<SingerId>) -> Lack? {
  match ruling.decision {
    :favour(id, :excuse(days)) => @excuse_lack(id, days)
    :favour(_, _) => none
    :limits(title, _) => if @pieces.has(unicode.name_key(title)) {
      none
    } else {
      :no_rehearsal(title)
    }
  }
}

fn Search.excuse_lack(edit self, id: SingerId, days: Period) -> Lack? {
  dates = @missed.get_or_insert_by(id, () => attendance.tally(@with_pieces, id).missed)
  if dates.any(date => days.has(date)) { none } else { :nothing_to_excuse }
}
