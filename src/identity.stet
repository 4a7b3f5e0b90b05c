// Finds the singer that each ruling is about. From then on it goes by their number, and so follows
// them as their marks do.
import ./dated_file { BadLine, Dated }
import ./register { Entry }
import ./roster { Misfit, Roster, SingerId }
import ./rulebook { choir_above }
import ./ruling_book
import ./rulings { Decision, Ruling }

// `resolved` is the same ruling, with the number of whoever has its name at the end of its day.
pub spec fn is_resolved(
  entries: [Entry],
  written: Ruling<Text>,
  resolved: Ruling<SingerId>,
) -> Bool {
  known = choir_above(entries, ruling_book.count_through(entries, written.date)).known
  resolved.line == written.line and resolved.date == written.date and match written.says {
    :favour(name, favour) =>
      resolved.says is :favour(id, same) and same == favour and known.get(id) == name
    :limits(title, limits) => resolved.says == :limits(title, limits)
  }
}

pub spec fn are_resolved(
  entries: [Entry],
  written: [Ruling<Text>],
  resolved: [Ruling<SingerId>],
) -> Bool {
  resolved.size == written.size
    and every at, ruling in written { is_resolved(entries, ruling, resolved[at]) }
}

// A name means whoever has it on the roster at the end of the ruling's date.
pub fn resolve(written: [Ruling<Text>], entries: [Entry]) -> List<Ruling<SingerId>> {
  proved require dated_file.in_date_order(written)
  claim succeeds == every ruling in written { ruling_book.fits(entries, ruling) }
  claim if succeeds { are_resolved(entries, written, result) }

  // A refusal names the first ruling that doesn't fit.
  claim if fails BadLine(bad) {
    any at, ruling in written {
      bad.file == :rulings
        and ruling.line == bad.line
        and not ruling_book.fits(entries, ruling)
        and every above in written[..at] { ruling_book.fits(entries, above) }
    }
  }

  var resolved = List<Ruling<SingerId>>(), current = Roster.new(), done = 0
  for at, ruling in written {
    invariant 0 <= done <= entries.size and current.choir() == choir_above(entries, done)
    invariant if at == 0 {
      done == 0
    } else {
      every entry in entries[..done] { entry.date <= written[at - 1].date }
    }

    invariant every above in written[..at] { ruling_book.fits(entries, above) }

    // Each ruling above this one has the number of the singer that it names.
    invariant are_resolved(entries, written[..at], resolved)

    while entries.get(done) is some(entry) and entry.date <= ruling.date {
      invariant 0 <= done <= entries.size and current.choir() == choir_above(entries, done)

      if entry.says is :change(change) {
        current.apply(change) catch _ {
          panic("the register has been replayed, so each change fits")
        }
      }

      done += 1
    }

    // The rulings are in date order, so the replay has never gone past this one's day.
    prove done == ruling_book.count_through(entries, ruling.date)
    resolved.push(by_number(ruling, current))
  }

  resolved
}

fn by_number(ruling: Ruling<Text>, current: Roster) -> Ruling<SingerId> {
  decision: Decision<SingerId> = match ruling.says {
    :favour(name, favour) => {
      id = current.id_of(name)
        else fail BadLine { file: :rulings, line: ruling.line, message: Misfit.not_member.message }
      :favour(id, favour)
    }
    :limits(title, limits) => :limits(title, limits)
  }

  Dated { line: ruling.line, date: ruling.date, says: decision }
}
