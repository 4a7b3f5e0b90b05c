// Checks our reading of each evening against the older Python reader's.
import ./history { Evening }
import ./old_reader { OldRegister, Position, Reading }
import ./roster { Singer }

pub type Difference = date | sections | pieces | marks | position(number: Int) | mark_count

pub type CheckError = differs(line: Int, Difference) | refused(message: Text)

// `evenings` have to come from `text`, which the old reader reads for itself.
pub fn check(text: Str, evenings: [Evening]) {
  claim if succeeds {
    every evening in evenings { check_evening(_, evening) returned _ }
  }

  old_register = OldRegister.open(text) catch e { fail CheckError.refused(e.message) }
  for evening in evenings { check_evening(old_register, evening) }
}

fn check_evening(old_register: OldRegister, evening: Evening) {
  claim if succeeds {
    any OldRegister.read_evening(_, line) returned reading {
      line == evening.line and agrees(evening, reading)
    }
  }

  reading = old_register.read_evening(evening.line) catch e { fail CheckError.refused(e.message) }
  if difference(evening, reading) is some(found) { fail CheckError.differs(evening.line, found) }
}

spec fn is_same(singer: Singer, position: Position) -> Bool {
  singer.name == position.name and singer.section == position.section
}

spec fn agrees(evening: Evening, reading: Reading) -> Bool {
  evening.date == reading.date
    and evening.rehearsal == reading.rehearsal
    and evening.is_miscounted() == reading.is_miscounted
    and evening.singers.size == reading.positions.size
    and every at, singer in evening.singers { is_same(singer, reading.positions[at]) }
}

fn difference(evening: Evening, reading: Reading) -> Difference? {
  claim (result is none) == agrees(evening, reading)

  if evening.date != reading.date { return :date }
  if evening.rehearsal.called != reading.rehearsal.called { return :sections }
  if evening.rehearsal.pieces != reading.rehearsal.pieces { return :pieces }
  if evening.rehearsal.marks != reading.rehearsal.marks { return :marks }
  for at, singer in evening.singers {
    invariant at <= reading.positions.size

    position = reading.positions.get(at) else return :position(at + 1)
    if singer.name != position.name or singer.section != position.section {
      return :position(at + 1)
    }
  }

  if reading.positions.size > evening.singers.size { return :position(evening.singers.size + 1) }
  if evening.is_miscounted() != reading.is_miscounted { return :mark_count }
  none
}

fn Difference.description(self) -> Text {
  match self {
    :date => "the date"
    :sections => "which sections were called"
    :pieces => "the pieces"
    :marks => "the marks"
    :position(number) => "who held position {number}"
    :mark_count => "whether the number of marks is right"
  }
}

pub fn CheckError.message(self) -> Text {
  match self {
    :differs(line, found) => "line {line}: the old reader disagrees about {found.description()}"
    :refused(message) => "the old reader refused the register: {message}"
  }
}
