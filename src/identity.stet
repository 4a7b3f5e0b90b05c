// Finds the singer that each ruling is about. From then on it goes by their number, and so follows
// them as their marks do.
import ./register { Entry }
import ./roster { Misfit, Roster, SingerId }
import ./rulings { BadRuling, Decision, Ruling }

// A name means whoever has it on the roster at the end of the ruling's date.
pub fn resolve(written: [Ruling<Text>], entries: [Entry]) -> List<Ruling<SingerId>> {
  var resolved = List<Ruling<SingerId>>(), current = Roster.new(), done = 0
  for ruling in written {
    while entries.get(done) is some(entry) and entry.date <= ruling.date {
      if entry.event is :change(change) {
        current.apply(change) catch _ {
          panic("the register has been replayed, so each change fits")
        }
      }

      done += 1
    }

    resolved.push(by_number(ruling, current))
  }

  resolved
}

fn by_number(ruling: Ruling<Text>, current: Roster) -> Ruling<SingerId> {
  decision: Decision<SingerId> = match ruling.decision {
    :favour(name, favour) => {
      id = current.id_of(name)
        else fail BadRuling { line: ruling.line, message: Misfit.not_member.message }
      :favour(id, favour)
    }
    :limits(title, rule) => :limits(title, rule)
  }

  Ruling { line: ruling.line, date: ruling.date, decision }
}
