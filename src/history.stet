// Replays a register from the top, to find who held each position on each evening.
import time { Date }
import ./register { Entry, Rehearsal }
import ./roster { Misfit, Roster, Singer }
import ./rulebook

// `singers` is the roster as it stood at that line, with the names and sections of that time. It
// and the rehearsal are shared, since each piece that was rehearsed keeps a copy of the evening.
pub data Evening {
  line: Int,
  date: Date,
  rehearsal: Frozen<Rehearsal>,
  singers: Frozen<List<Singer>>,
}

pub fn Evening.is_miscounted(self) -> Bool { @rehearsal.marks.size != @singers.size }

pub type History { pub readonly roster: Roster, pub readonly evenings: List<Evening> }
  // A number that hasn't been given out has no position on any evening so far. So a newcomer can't
  // come by anyone's earlier marks.
  claim every evening in @evenings {
    every singer in evening.singers { singer.id < @roster.names.size }
  }
  // Nobody has two marks on one evening.
  claim every evening in @evenings { has_each_once(evening.singers) }

pub spec fn has_each_once(singers: [Singer]) -> Bool {
  every j in 0..singers.size {
    every i in 0..j { singers[i].id != singers[j].id }
  }
}

pub data BadChange { line: Int, misfit: Misfit }

// The evening is the rehearsal at `entries[at]`, with the roster that the entries above it give.
pub spec fn is_evening_at(entries: [Entry], at: Int, evening: Evening) -> Bool {
  entries.get(at) is some(entry)
    and entry.says is :rehearsal(rehearsal)
    and evening.rehearsal == rehearsal
    and evening.line == entry.line
    and evening.date == entry.date
    and roster.are_members(evening.singers, rulebook.choir_above(entries, at))
}

// There's one evening for each rehearsal among the first `count` entries, in order, and no other.
pub spec fn are_evenings(entries: [Entry], count: Int, evenings: [Evening]) -> Bool {
  if count <= 0 or count > entries.size { return evenings.size == 0 }
  if entries[count - 1].says is :change(_) { return are_evenings(entries, count - 1, evenings) }
  evenings.size > 0
    and is_evening_at(entries, count - 1, evenings[evenings.size - 1])
    and are_evenings(entries, count - 1, evenings[..evenings.size - 1])
}

pub spec fn History.is_replay_of(self, entries: [Entry]) -> Bool {
  rulebook.all_fit(entries)
    and @roster.choir() == rulebook.choir_above(entries, entries.size)
    and are_evenings(entries, entries.size, @evenings)
}

pub fn History.replay(entries: [Entry]) -> History {
  claim succeeds == rulebook.all_fit(entries)
  claim if succeeds { result.is_replay_of(entries) }

  // A refusal names the first change that doesn't fit.
  claim if fails BadChange(bad) {
    any at, entry in entries {
      entry.line == bad.line
        and not rulebook.fits_at(entries, at)
        and every above in 0..at { rulebook.fits_at(entries, above) }
    }
  }

  var history = History { roster: Roster.new(), evenings: [] }
  for at, entry in entries {
    invariant every above in 0..at { rulebook.fits_at(entries, above) }
    invariant history.roster.choir() == rulebook.choir_above(entries, at)

    // Each rehearsal above this entry has its evening.
    invariant are_evenings(entries, at, history.evenings)

    history.add(entry) catch misfit { fail BadChange { line: entry.line, misfit } }
  }

  history
}

fn History.add(edit self, entry: Entry) {
  // A rehearsal gets the roster as it stands, and no later line alters an evening.
  claim match entry.says {
    :change(_) => @evenings == old @evenings
    :rehearsal(rehearsal) => succeeds
      and @roster == old @roster
      and @evenings
        == old @evenings + [
          Evening {
            line: entry.line,
            date: entry.date,
            rehearsal: Frozen.of(rehearsal),
            singers: Frozen.of(@roster.singers()),
          },
        ]
  }

  match entry.says {
    :change(change) => @roster.apply(change)
    :rehearsal(rehearsal) => @evenings.push(Evening {
      line: entry.line,
      date: entry.date,
      rehearsal: Frozen.of(rehearsal),
      singers: Frozen.of(@roster.singers()),
    })
  }
}
