// The older Python reader in legacy/. old_reader.py answers the port.
import glue
import time { Date }
import ./register { Rehearsal, Section }

pub data Position { name: Text, section: Section }

pub data RehearsalLine { line: Int, date: Date }

// All that the old reader can say about one evening.
pub data Reading {
  date: Date,
  rehearsal: Rehearsal,
  positions: List<Position>,
  is_miscounted: Bool,
}

pub foreign type OldRegister

pub port OldReader {
  OldRegister.open(text: Str) readonly -> OldRegister fails glue.LibraryError
  OldRegister.rehearsal_lines(self) readonly -> List<RehearsalLine>
  OldRegister.read_evening(self, line: Int) readonly -> Reading fails glue.LibraryError
}
