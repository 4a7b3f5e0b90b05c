// Finds the lines that may not say what the secretary meant. They're only pointed out, and count
// as any other.
import time { Date }
import unicode
import ./history { Evening }
import ./register { Section }

pub type Doubt = may_repeat(line: Int)
pub data Note { line: Int, date: Date, doubt: Doubt }

// One section's practice of one piece on one day. `key` is that of the piece's title.
data Practice { date: Date, section: Section, key: Text }

// An evening with the wrong number of marks counts as no practice.
fn practices(evening: Evening) -> List<Practice> {
  if evening.is_miscounted() { return [] }
  sections = Section.all.filter(section => evening.rehearsal.called.has(section))
  var found = List<Practice>()
  for title in evening.rehearsal.pieces {
    key = unicode.name_key(title)
    for section in sections { found.push(Practice { date: evening.date, section, key }) }
  }

  found
}

// Notes each evening that shares a practice with one above it, and names the first of those.
pub fn repeats(evenings: [Evening]) -> List<Note> {
  var notes = List<Note>(), first_with = Map<Practice, Int>()
  for at, evening in evenings {
    own = practices(evening)
    if own.filter_map(practice => copy first_with.get(practice)).min() is some(first) {
      doubt = Doubt.may_repeat(evenings[first].line)
      notes.push(Note { line: evening.line, date: evening.date, doubt })
    }

    for practice in own { _ = first_with.get_or_insert(practice, at) }
  }

  notes
}
