// Replays a register from the top, to find who held each position on each evening.
import time { Date }
import ./register { Entry, Rehearsal }
import ./roster { Misfit, Roster, Singer }

// `singers` is the roster as it stood at that line, with the names and sections of that time.
pub data Evening { line: Int, date: Date, rehearsal: Rehearsal, singers: List<Singer> }

pub fn Evening.is_miscounted(self) -> Bool { @rehearsal.marks.size != @singers.size }

pub type History { pub readonly roster: Roster, pub readonly evenings: List<Evening> }
  // A number that hasn't been given out has no position on any evening so far. So a newcomer can't
  // come by anyone's earlier marks.
  claim every evening in @evenings {
    every singer in evening.singers { singer.id < @roster.names.size }
  }
  // Nobody has two marks on one evening.
  claim every evening in @evenings { has_each_once(evening.singers) }

pub spec fn has_each_once(singers: [Singer]) -> Bool {
  every j in 0..singers.size {
    every i in 0..j { singers[i].id != singers[j].id }
  }
}

pub data BadChange { line: Int, misfit: Misfit }

pub fn History.replay(entries: [Entry]) -> History {
  var history = History { roster: Roster.new(), evenings: [] }
  for entry in entries {
    history.add(entry) catch misfit { fail BadChange { line: entry.line, misfit } }
  }

  history
}

fn History.add(edit self, entry: Entry) {
  // A rehearsal gets the roster as it stands, and no later line alters an evening.
  claim match entry.event {
    :change(_) => @evenings == old @evenings
    :rehearsal(rehearsal) => succeeds
      and @roster == old @roster
      and @evenings
        == old @evenings
          + [Evening { line: entry.line, date: entry.date, rehearsal, singers: @roster.singers() }]
  }

  match entry.event {
    :change(change) => @roster.apply(change)
    :rehearsal(rehearsal) => @evenings.push(Evening {
      line: entry.line,
      date: entry.date,
      rehearsal,
      singers: @roster.singers(),
    })
  }
}
