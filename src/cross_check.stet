// Checks our reading of each evening against the older Python reader's.
import ./history { Evening }
import ./old_reader { OldRegister, Position, Reading }
import ./period { Period }
import ./roster { Singer }

pub type Difference =
  | existence
  | date
  | sections
  | pieces
  | marks
  | position(number: Int)
  | mark_count

pub type CheckError = differs(line: Int, Difference) | refused(message: Text)

// Fails unless `evenings` are just what the old reader finds in `text` for that period.
pub fn check(text: Str, period: Period, evenings: [Evening]) {
  // The old reader is given this text and no other.
  claim before OldRegister.open(given) { given == text }

  // No rehearsal that it finds in the period is left out or repeated, and none is added.
  claim if succeeds {
    any OldRegister.rehearsal_lines(_) returned found {
      evenings.map(evening => evening.line)
        == found.filter(each => period.has(each.date)).map(each => each.line)
    }
  }

  claim if succeeds {
    every evening in evenings { check_evening(_, evening) returned _ }
  }

  old_register = OldRegister.open(text) catch e { fail CheckError.refused(e.message) }
  found = old_register.rehearsal_lines().filter(each => period.has(each.date))
  check_lines(evenings.map(evening => evening.line), found.map(each => each.line))
  for evening in evenings { check_evening(old_register, evening) }
}

// Names the first line that only one of the readers has.
fn check_lines(ours: [Int], theirs: [Int]) {
  claim succeeds == (ours == theirs)

  for at in 0..max(ours.size, theirs.size) {
    match (ours.get(at), theirs.get(at)) {
      (some(a), some(b)) if a != b => fail CheckError.differs(min(a, b), :existence)
      (some(line), none) | (none, some(line)) => fail CheckError.differs(line, :existence)
      else => {}
    }
  }
}

fn check_evening(old_register: OldRegister, evening: Evening) {
  claim if succeeds {
    any OldRegister.read_evening(_, line) returned reading {
      line == evening.line and agrees(evening, reading)
    }
  }

  reading = old_register.read_evening(evening.line) catch e { fail CheckError.refused(e.message) }
  if difference(evening, reading) is some(found) { fail CheckError.differs(evening.line, found) }
}

spec fn is_same(singer: Singer, position: Position) -> Bool {
  singer.name == position.name and singer.section == position.section
}

spec fn agrees(evening: Evening, reading: Reading) -> Bool {
  evening.date == reading.date
    and evening.rehearsal == reading.rehearsal
    and evening.is_miscounted() == reading.is_miscounted
    and evening.singers.size == reading.positions.size
    and every at, singer in evening.singers { is_same(singer, reading.positions[at]) }
}

fn difference(evening: Evening, reading: Reading) -> Difference? {
  claim (result is none) == agrees(evening, reading)

  if evening.date != reading.date { return :date }
  if evening.rehearsal.called != reading.rehearsal.called { return :sections }
  if evening.rehearsal.pieces != reading.rehearsal.pieces { return :pieces }
  if evening.rehearsal.marks != reading.rehearsal.marks { return :marks }
  for at, singer in evening.singers {
    invariant at <= reading.positions.size

    position = reading.positions.get(at) else return :position(at + 1)
    if singer.name != position.name or singer.section != position.section {
      return :position(at + 1)
    }
  }

  if reading.positions.size > evening.singers.size { return :position(evening.singers.size + 1) }
  if evening.is_miscounted() != reading.is_miscounted { return :mark_count }
  none
}

fn Difference.description(self) -> Text {
  match self {
    :existence => "whether it's a rehearsal in those dates"
    :date => "the date"
    :sections => "which sections were called"
    :pieces => "the pieces"
    :marks => "the marks"
    :position(number) => "who held position {number}"
    :mark_count => "whether the number of marks is right"
  }
}

pub fn CheckError.message(self) -> Text {
  match self {
    :differs(line, found) => "line {line}: the old reader disagrees about {found.description()}"
    :refused(message) => "the old reader refused the register: {message}"
  }
}
