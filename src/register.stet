// Reads the lines of a register. It doesn't look at whether a change fits the roster.
import ./dated_file { Dated, Mistake, parse_name }
import ./spelling

// The cases are in roster order.
pub type Section = soprano | alto | tenor | bass
pub type Mark = present | absent

pub type Change =
  | join(name: Text, section: Section)
  | leave(name: Text)
  | move(name: Text, section: Section)
  | rename(name: Text, new_name: Text)

// `marks` is as it was written, so there may be too many or too few.
pub data Rehearsal { called: List<Section>, pieces: List<Text>, marks: List<Mark> }
pub type Event = change(Change) | rehearsal(Rehearsal)
pub type Entry = Dated<Event>

pub fn parse(text: Str) -> List<Entry> {
  claim if succeeds { dated_file.are_lines_of(result, text) }

  dated_file.parse(:register, text, parse_event)
}

fn parse_event(fields: [Str]) -> Event {
  match fields {
    [_, "join", name, section] => :change(:join(parse_name(name), parse_section(section)))
    [_, "leave", name] => :change(:leave(parse_name(name)))
    [_, "move", name, section] => :change(:move(parse_name(name), parse_section(section)))
    [_, "rename", name, new_name] => :change(:rename(parse_name(name), parse_name(new_name)))
    [_, "rehearsal", called, pieces, marks] => :rehearsal(parse_rehearsal(called, pieces, marks))
    else => fail Mistake {
      message: "expected join, leave, move, rename or rehearsal, with its fields",
    }
  }
}

fn parse_section(field: Str) -> Section {
  Section.from_name(field)
    else fail Mistake { message: "a section is soprano, alto, tenor or bass" }
}

fn parse_called(field: Str) -> List<Section> {
  if field == "all" { return copy Section.all }
  field.split(',').map(part => parse_section(part.trim_chars(dated_file.blanks)))
}

fn parse_mark(letter: u8) -> Mark {
  match letter {
    'P' => :present
    'A' => :absent
    else => fail Mistake { message: "a mark is P or A" }
  }
}

fn parse_rehearsal(called: Str, pieces: Str, marks: Str) -> Rehearsal {
  titles = pieces.split(';').map(spelling.tidy)
  Rehearsal {
    called: parse_called(called),
    pieces: titles.filter(title => not title.is_empty()),
    marks: marks.bytes.map(parse_mark),
  }
}
