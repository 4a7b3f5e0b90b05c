// Finds the register's lines that may not say what the secretary meant. They're only pointed out.
import time { Date }
import unicode
import ../history { Evening }
import ../period { Period }
import ../programme
import ../register { Entry, Section }
import ./line_note { LineNote, Remark }

// One section's practice of one piece on one day. `key` is that of the piece's title.
data Practice { date: Date, section: Section, key: Text }

// An evening with the wrong number of marks counts as no practice.
spec fn has_practice(evening: Evening, practice: Practice) -> Bool {
  evening.rehearsal.marks.size == evening.singers.size
    and evening.date == practice.date
    and evening.rehearsal.called.has(practice.section)
    and programme.includes(evening.rehearsal.pieces, practice.key)
}

spec fn overlap(a: Evening, b: Evening) -> Bool {
  any practice: Practice { has_practice(a, practice) and has_practice(b, practice) }
}

spec fn first_overlap(above: [Evening], evening: Evening) -> Int? {
  claim if result is some(at) { 0 <= at < above.size and overlap(above[at], evening) }
  claim every at in 0..above.size {
    if overlap(above[at], evening) { result is some(first) and first <= at }
  }

  if above.size == 0 { return none }
  last = above.size - 1
  if first_overlap(above[..last], evening) is some(first) { return first }
  if overlap(above[last], evening) { last } else { none }
}

// Each of the first `count` evenings has a note if it overlaps one above it, which names the first.
spec fn repeat_notes(evenings: [Evening], count: Int) -> [LineNote] {
  evening = evenings.get(count - 1) else return []
  earlier = repeat_notes(evenings, count - 1)
  first = first_overlap(evenings[..count - 1], evening) else return earlier
  earlier + [
    LineNote {
      file: :register,
      line: evening.line,
      date: evening.date,
      remark: :may_repeat(evenings[first].line),
    },
  ]
}

fn practices(evening: Evening) -> List<Practice> {
  claim every practice: Practice { result.has(practice) == has_practice(evening, practice) }

  if evening.is_miscounted() { return [] }
  sections = Section.all.filter(section => evening.rehearsal.called.has(section))
  var found = List<Practice>()
  for at, title in evening.rehearsal.pieces {
    invariant every practice: Practice {
      found.has(practice)
        == (practice.date == evening.date
          and sections.has(practice.section)
          and programme.includes(evening.rehearsal.pieces[..at], practice.key))
    }

    key = unicode.name_key(title)
    found.append(sections.map(section => Practice { date: evening.date, section, key }))
  }

  found
}

// The map has each practice of these evenings, with the position of the first that has it.
spec fn is_index(first_with: Map<Practice, Int>, evenings: [Evening]) -> Bool {
  every practice: Practice {
    first_with.get(practice) == evenings.find_where(evening => has_practice(evening, practice))
  }
}

fn first_sharing(first_with: Map<Practice, Int>, own: [Practice]) -> Int? {
  claim if result is some(first) {
    any practice in own { first_with.get(practice) == first }
  }

  claim every practice in own {
    if first_with.get(practice) is some(at) { result is some(first) and first <= at }
  }

  own.filter_map(practice => copy first_with.get(practice)).min()
}

proof fn is_first_overlap(above: [Evening], evening: Evening, first: Int?) {
  require if first is some(at) { 0 <= at < above.size and overlap(above[at], evening) }
  require every at in 0..above.size {
    if overlap(above[at], evening) { first is some(found) and found <= at }
  }

  claim first == first_overlap(above, evening)
}

// Adds `evenings[at]` to the index of those above it, and returns the first of them that it
// overlaps.
fn add_to_index(edit first_with: Map<Practice, Int>, evenings: [Evening], at: Size) -> Int? {
  proved require at < evenings.size, is_index(first_with, evenings[..at])
  claim is_index(first_with, evenings[..at + 1])
  claim result == first_overlap(evenings[..at], evenings[at])

  own = practices(evenings[at])
  first = first_sharing(first_with, own)
  prove if first is some(found) { 0 <= found < at and overlap(evenings[found], evenings[at]) }
  prove every above in 0..at {
    if overlap(evenings[above], evenings[at]) { first is some(found) and found <= above }
  }

  proof is_first_overlap(evenings[..at], evenings[at], first)

  for done, practice in own {
    invariant every other: Practice {
      first_with.get(other)
        == if (old first_with).has(other) or not own[..done].has(other) {
          (old first_with).get(other)
        } else {
          some(at)
        }
    }

    _ = first_with.get_or_insert(practice, at)
  }

  first
}

// Notes each evening that shares a practice with one above it, and names the first of those.
fn repeats(evenings: [Evening]) -> List<LineNote> {
  claim result == repeat_notes(evenings, evenings.size)

  var notes = List<LineNote>(), first_with = Map<Practice, Int>()
  for at, evening in evenings {
    // The index spares comparing each evening with every one above it.
    invariant is_index(first_with, evenings[..at])

    if add_to_index(edit first_with, evenings, at) is some(first) {
      remark = Remark.may_repeat(evenings[first].line)
      notes.push(LineNote { file: :register, line: evening.line, date: evening.date, remark })
    }
  }

  notes
}

// What the lines so far say about names. `left_at` has the line where each singer who is away last
// left, and `used` has the key of each name that anyone has had.
type Names { left_at: Map<Text, Int>, used: Set<Text> }

// The latest of the first `count` entries to join or leave under this name is a leave, at this
// line.
pub spec fn away_since(entries: [Entry], count: Int, name: Text) -> Int? {
  entry = entries.get(count - 1) else return none
  match entry.says {
    :change(:leave(who)) if who == name => entry.line
    :change(:join(who, _)) if who == name => none
    else => away_since(entries, count - 1, name)
  }
}

// Someone joined under a name with this key, or changed to one.
spec fn was_used(entries: [Entry], key: Text) -> Bool {
  any entry in entries {
    entry.says is :change(:join(name, _)) | :change(:rename(_, name))
      and unicode.name_key(name) == key
  }
}

spec fn join_doubt(entries: [Entry], at: Int) -> Remark? {
  entry = entries.get(at) else return none
  :change(:join(name, _)) = entry.says else return none
  if away_since(entries, at, name) is some(line) { return :former_singer(name, line) }
  if was_used(entries[..at], unicode.name_key(name)) { :used_name(name) } else { none }
}

spec fn join_notes(entries: [Entry], count: Int, period: Period) -> [LineNote] {
  entry = entries.get(count - 1) else return []
  earlier = join_notes(entries, count - 1, period)
  doubt = join_doubt(entries, count - 1) else return earlier
  if period.has(entry.date) {
    earlier + [LineNote { file: :register, line: entry.line, date: entry.date, remark: doubt }]
  } else {
    earlier
  }
}

fn Names.add(edit self, entry: Entry) {
  match entry.says {
    :change(:join(name, _)) => {
      _ = @left_at.swap_remove(name)
      _ = @used.add(unicode.name_key(name))
    }
    :change(:leave(name)) => @left_at[name] = entry.line
    :change(:rename(_, new_name)) => _ = @used.add(unicode.name_key(new_name))
    :change(:move(_, _)) | :rehearsal(_) => {}
  }
}

fn Names.doubt_about(self, entry: Entry) -> Remark? {
  :change(:join(name, _)) = entry.says else return none
  if @left_at.get(name) is some(line) { return :former_singer(name, line) }
  if @used.has(unicode.name_key(name)) { :used_name(name) } else { none }
}

// Notes each join in the period whose name anyone had above it, even before the period.
fn doubtful_joins(entries: [Entry], period: Period) -> List<LineNote> {
  claim result == join_notes(entries, entries.size, period)

  var notes = List<LineNote>(), names = Names { left_at: Map(), used: Set() }
  for at, entry in entries {
    invariant every name: Text { names.left_at.get(name) == away_since(entries, at, name) }
    invariant every key: Text { names.used.has(key) == was_used(entries[..at], key) }
    invariant notes == join_notes(entries, at, period)

    if period.has(entry.date) and names.doubt_about(entry) is some(doubt) {
      notes.push(LineNote { file: :register, line: entry.line, date: entry.date, remark: doubt })
    }

    names.add(entry)
  }

  notes
}

// Returns the lines worth checking, in the register's order. `entries` start at the top of the
// register, and `evenings` are those in the period.
pub fn find(entries: [Entry], period: Period, evenings: [Evening]) -> List<LineNote> {
  claim is_permutation(
    result,
    repeat_notes(evenings, evenings.size) + join_notes(entries, entries.size, period),
  )
  claim every at in 1..result.size { result[at - 1].line <= result[at].line }

  (repeats(evenings) + doubtful_joins(entries, period)).sorted_by(note => note.line)
}

// Notes each evening that has the wrong number of marks.
pub fn miscounts(evenings: [Evening]) -> List<LineNote> {
  evenings.filter(evening => evening.is_miscounted()).map(evening => {
    remark = Remark.miscounted(evening.rehearsal.marks.size, evening.singers.size)
    LineNote { file: :register, line: evening.line, date: evening.date, remark }
  })
}
