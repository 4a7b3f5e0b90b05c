// Reads the director's rulings. It doesn't look at whether a name is on the roster.
import time { Date }
import ./eligibility { Minimum, Percent, Limits }
import ./period { DatedLine, Period }
import ./register
import ./ruling_book
import ./spelling

// What the director can do for one singer.
pub type Favour = excuse(days: Period) | makeup(title: Text) | allow(title: Text)

// `Who` is a name as it was written, until the roster has given the singer's number.
pub type Decision<Who> = favour(who: Who, favour: Favour) | limits(title: Text, limits: Limits)
pub data Ruling<Who> { line: Int, date: Date, decision: Decision<Who> }

// These are the mistakes that a register can't have.
table Problem    | message: Str {
  bad_fields     | "expected excuse, makeup, allow or limits, with its fields"
  backward_days  | "the first day is after the last"
  empty_title    | "a piece is empty"
  several_titles | "a ruling is about one piece, with no semicolon"
  bad_minimum    | "a minimum is a whole number, at least 1"
  bad_percent    | "a percent is a whole number from 0 to 100"
}

pub data BadRuling { line: Int, message: Text }

pub fn parse(text: Str) -> List<Ruling<Text>> {
  claim if succeeds { ruling_book.in_date_order(result) }
  claim if succeeds {
    every j in 0..result.size {
      every i in 0..j { result[i].line < result[j].line }
    }
  }

  // Each line that says something gives one ruling, in order. None is skipped or read twice.
  spec lines = register.lines_of(text)
  claim if succeeds {
    result.map(ruling => ruling.line - 1)
      == range_list(0, lines.size).filter(index => register.is_written(lines[index]))
  }

  var rulings = List<Ruling<Text>>()
  for index, written in register.lines_of(text) {
    invariant every ruling in rulings { ruling.line <= index }
    invariant every j in 0..rulings.size {
      every i in 0..j { rulings[i].line < rulings[j].line }
    }

    line = index + 1
    found = parse_ruling(line, written) catch failure {
      match failure {
        Problem(problem) => fail BadRuling { line, message: problem.message }
        register.Problem(problem) => fail BadRuling { line, message: problem.message }
      }
    }

    ruling = found else continue
    if rulings.last() is some(above) and ruling.date < above.date {
      fail BadRuling { line, message: register.Problem.out_of_order.message }
    }

    rulings.push(ruling)
  }

  rulings
}

pub fn dated_lines(written: [Ruling<Text>]) -> List<DatedLine> {
  claim result.size == written.size
  claim every at, each in result {
    each.line == written[at].line and each.date == written[at].date
  }

  written.map(ruling => DatedLine { line: ruling.line, date: ruling.date })
}

fn parse_ruling(line: Int, written: Str) -> Ruling<Text>? {
  fields = try register.fields_of(written)
  decision: Decision<Text> = match fields {
    [_, "excuse", name, first, last] =>
      :favour(register.parse_name(name), :excuse(parse_days(first, last)))
    [_, "makeup", name, title] => :favour(register.parse_name(name), :makeup(parse_title(title)))
    [_, "allow", name, title] => :favour(register.parse_name(name), :allow(parse_title(title)))
    [_, "limits", title, minimum, percent] =>
      :limits(parse_title(title), parse_limits(minimum, percent))
    else => fail Problem.bad_fields
  }

  Ruling { line, date: register.parse_date(fields[0]), decision }
}

fn parse_days(first_field: Str, last_field: Str) -> Period {
  first = register.parse_date(first_field)
  last = register.parse_date(last_field)
  if first > last { fail Problem.backward_days }
  Period { first, last }
}

fn parse_title(field: Str) -> Text {
  // The register also looks for semicolons before it tidies, which makes one of a Greek question
  // mark. So any title there can be named here.
  if field.has(';') { fail Problem.several_titles }
  title = spelling.tidy(field)
  if title.is_empty() { fail Problem.empty_title }
  title
}

fn parse_limits(minimum_field: Str, percent_field: Str) -> Limits {
  minimum = minimum_field.to_int() else fail Problem.bad_minimum
  percent = percent_field.to_int() else fail Problem.bad_percent
  Limits {
    minimum: Minimum.of(minimum) else fail Problem.bad_minimum,
    percent: Percent.of(percent) else fail Problem.bad_percent,
  }
}
