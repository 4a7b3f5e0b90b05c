// Reads the director's rulings. It doesn't look at whether a name is on the roster.
import ./dated_file { Dated, Mistake, parse_date, parse_name }
import ./eligibility { Limits, Minimum, Percent }
import ./period { Period }
import ./spelling

// What the director can do for one singer.
pub type Favour = excuse(days: Period) | makeup(title: Text) | allow(title: Text)

// `Who` is a name as it was written, until the roster has given the singer's number.
pub type Decision<Who> = favour(who: Who, favour: Favour) | limits(title: Text, limits: Limits)
pub type Ruling<Who> = Dated<Decision<Who>>

pub fn parse(text: Str) -> List<Ruling<Text>> {
  claim if succeeds { dated_file.are_lines_of(result, text) }

  dated_file.parse(:rulings, text, parse_decision)
}

fn parse_decision(fields: [Str]) -> Decision<Text> {
  match fields {
    [_, "excuse", name, first, last] => :favour(parse_name(name), :excuse(parse_days(first, last)))
    [_, "makeup", name, title] => :favour(parse_name(name), :makeup(parse_title(title)))
    [_, "allow", name, title] => :favour(parse_name(name), :allow(parse_title(title)))
    [_, "limits", title, minimum, percent] =>
      :limits(parse_title(title), parse_limits(minimum, percent))
    else => fail Mistake { message: "expected excuse, makeup, allow or limits, with its fields" }
  }
}

fn parse_days(first_field: Str, last_field: Str) -> Period {
  first = parse_date(first_field)
  last = parse_date(last_field)
  if first > last { fail Mistake { message: "the first day is after the last" } }
  Period { first, last }
}

fn parse_title(field: Str) -> Text {
  // The register also looks for semicolons before it tidies, which makes one of a Greek question
  // mark. So any title there can be named here.
  if field.has(';') {
    fail Mistake { message: "a ruling is about one piece, with no semicolon" }
  }

  title = spelling.tidy(field)
  if title.is_empty() { fail Mistake { message: "a piece is empty" } }
  title
}

const bad_minimum = Mistake { message: "a minimum is a whole number, at least 1" }
const bad_percent = Mistake { message: "a percent is a whole number from 0 to 100" }

fn parse_limits(minimum_field: Str, percent_field: Str) -> Limits {
  minimum = minimum_field.to_int() else fail bad_minimum
  percent = percent_field.to_int() else fail bad_percent
  Limits {
    minimum: Minimum.of(minimum) else fail bad_minimum,
    percent: Percent.of(percent) else fail bad_percent,
  }
}
