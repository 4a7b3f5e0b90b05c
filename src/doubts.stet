// Finds the lines that may not say what the secretary meant. They're only pointed out, and count
// as any other.
import time { Date }
import unicode
import ./history { Evening }
import ./period { Period }
import ./register { Entry, Section }

pub type Doubt =
  | may_repeat(line: Int)
  | former_singer(name: Text, left_at: Int)
  | used_name(name: Text)

pub data Note { line: Int, date: Date, doubt: Doubt }

// One section's practice of one piece on one day. `key` is that of the piece's title.
data Practice { date: Date, section: Section, key: Text }

// An evening with the wrong number of marks counts as no practice.
fn practices(evening: Evening) -> List<Practice> {
  if evening.is_miscounted() { return [] }
  sections = Section.all.filter(section => evening.rehearsal.called.has(section))
  var found = List<Practice>()
  for title in evening.rehearsal.pieces {
    key = unicode.name_key(title)
    for section in sections { found.push(Practice { date: evening.date, section, key }) }
  }

  found
}

// Notes each evening that shares a practice with one above it, and names the first of those.
fn repeats(evenings: [Evening]) -> List<Note> {
  var notes = List<Note>(), first_with = Map<Practice, Int>()
  for at, evening in evenings {
    own = practices(evening)
    if own.filter_map(practice => copy first_with.get(practice)).min() is some(first) {
      doubt = Doubt.may_repeat(evenings[first].line)
      notes.push(Note { line: evening.line, date: evening.date, doubt })
    }

    for practice in own { _ = first_with.get_or_insert(practice, at) }
  }

  notes
}

// What the lines so far say about names. `left_at` has the line where each singer who is away last
// left, and `used` has the key of each name that anyone has had.
type Names { left_at: Map<Text, Int>, used: Set<Text> }

fn Names.add(edit self, entry: Entry) {
  match entry.event {
    :change(:join(name, _)) => {
      _ = @left_at.swap_remove(name)
      _ = @used.add(unicode.name_key(name))
    }
    :change(:leave(name)) => @left_at[name] = entry.line
    :change(:rename(_, new_name)) => _ = @used.add(unicode.name_key(new_name))
    :change(:move(_, _)) | :rehearsal(_) => {}
  }
}

fn Names.doubt_about(self, entry: Entry) -> Doubt? {
  :change(:join(name, _)) = entry.event else return none
  if @left_at.get(name) is some(line) { return :former_singer(name, line) }
  if @used.has(unicode.name_key(name)) { :used_name(name) } else { none }
}

// Notes each join in the period whose name anyone had above it, even before the period.
fn doubtful_joins(entries: [Entry], period: Period) -> List<Note> {
  var notes = List<Note>(), names = Names { left_at: Map(), used: Set() }
  for entry in entries {
    if period.has(entry.date) and names.doubt_about(entry) is some(doubt) {
      notes.push(Note { line: entry.line, date: entry.date, doubt })
    }

    names.add(entry)
  }

  notes
}

// Returns the notes in the register's order. `entries` start at the top of the register, and
// `evenings` are those in the period.
pub fn find(entries: [Entry], period: Period, evenings: [Evening]) -> List<Note> {
  (repeats(evenings) + doubtful_joins(entries, period)).sorted_by(note => note.line)
}
