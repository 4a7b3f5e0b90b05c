// Finds the rulings that had nothing to apply to, which may be slips. They're only pointed out.
import time { Date }
import unicode
import ./eligibility { Piece }
import ./history { Evening }
import ./period { Period }
import ./roster { SingerId }
import ./rulings { Decision, Ruling }

pub type Lack = no_rehearsal(title: Text)
pub data Unused { line: Int, date: Date, lack: Lack }

// What the evenings in the dates have for rulings to apply to.
type Search { pieces: Map<Text, Piece> }

// Covers the rulings that are dated in the period, in order. `evenings` are those in the period.
pub fn find(resolved: [Ruling<SingerId>], period: Period, evenings: [Evening]) -> List<Unused> {
  in_period = resolved.filter(ruling => period.has(ruling.date))
  if in_period.is_empty() { return [] }

  var found = List<Unused>(), search = Search { pieces: eligibility.pieces_by_key(evenings) }
  for ruling in in_period {
    if search.lack(ruling) is some(lack) {
      found.push(Unused { line: ruling.line, date: ruling.date, lack })
    }
  }

  found
}

fn Search.lack(self, ruling: Ruling<SingerId>) -> Lack? {
  match ruling.decision {
    :favour(_, _) => none
    :limits(title, _) => if @pieces.has(unicode.name_key(title)) {
      none
    } else {
      :no_rehearsal(title)
    }
  }
}
