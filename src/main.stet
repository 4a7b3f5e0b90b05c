// choir list REGISTER [OPTIONS]
// choir evening REGISTER DATE
import cli
import io
import system
import time { Date }
import ./cross_check { CheckError }
import ./dated_file { BadLine, up_to }
import ./eligibility { Limits, Minimum, Percent }
import ./history { BadChange, Evening, History }
import ./identity
import ./notes/notes { Notes }
import ./period { Period }
import ./programme { NeverRehearsed }
import ./records { Records }
import ./register
import ./report
import ./rulings
import ./spelling
import ./terms { Terms }
import ./whole_register

// Reads a choir's attendance register.
type Command =
  | list(register: cli.File, Concert)        // list who may sing each piece, with reasons
  | evening(register: cli.File, date: Date)  // show who held each position at a date's rehearsals

data Concert {
  date: Date?,                // use the roster of this day, and ignore later lines
  since: Date?,               // ignore rehearsals before this day
  pieces: List<Text>,         // list only this piece
  minimum: Minimum = 2,       // how many rehearsals of a piece a singer needs
  percent: Percent = 75,      // the share that they need of those they were called to
  rulings: cli.File? = none,  // apply the director's excuses, make-ups, allowances and limits
  dress: Date? = none,        // make this day's rehearsal compulsory for its pieces
}

Command is cli.Cli

Concert is cli.Cli {
  date as "--concert DATE",
  since as "--since DATE",
  pieces as "--piece TITLE",
  rulings as "--rulings FILE",
  dress as "--dress DATE"
}

// Rule 5. Apart from help, all that's printed is a command's answer, once the check has passed.
claim before io.write_stdout(output) {
  cross_check.check returned _ and any run(_) returned answer { output == answer.bytes }
}

claim never uses Stdout except [io.write_stdout, cli.read, cli.report]

// The register has nothing on what the command line asked about.
data NotFound { message: Text }

fn Concert.period(self) -> Period {
  claim result.first == @since and result.last == @date

  Period { first: @since, last: @date }
}

// `evenings` are those in the period.
fn check_dress(day: Date, period: Period, evenings: [Evening]) {
  claim succeeds == (period.has(day) and any evening in evenings { evening.date == day })

  if not period.has(day) {
    fail NotFound { message: "the dress rehearsal on {day} is before --since or after --concert" }
  }

  if not evenings.any(evening => evening.date == day) {
    fail NotFound { message: "there's no rehearsal on {day} to be the dress rehearsal" }
  }
}

fn list_concert(text: Str, rulings_text: Str, concert: Concert) -> Text {
  // The list is made only from evenings that passed the check against the old reader.
  claim before programme.select(counted, titles) {
    titles == concert.pieces.map(spelling.tidy)
      and any cross_check.check(source, period, checked) returned _ {
        source == text and period == concert.period() and checked == counted
      }
  }

  claim before report.concert_list(counted, listed, _, _, _) {
    any programme.select(source, _) returned found { source == counted and found == listed }
  }

  // There's no list for a dress rehearsal that isn't among those evenings.
  claim before report.concert_list(counted, _, _, _, _) {
    if concert.dress is some(day) {
      concert.period().has(day) and any evening in counted { evening.date == day }
    }
  }

  // The notes are true of the two texts, the listed pieces and the dress rehearsal.
  claim before report.concert_list(counted, listed, _, _, noted) {
    any Records.read(_, _, _) returned records {
      records.are_from(text, rulings_text, concert.period())
        and records.evenings == counted
        and noted.are_true(records, listed, concert.dress)
    }
  }

  // It's for the roster of the concert's day, with the limits and the dress rehearsal that were
  // asked for, and each verdict is the one that the register's lines and the rulings give.
  claim before report.concert_list(_, pieces, singers, terms, _) {
    terms.usual.minimum == concert.minimum
      and terms.usual.percent == concert.percent
      and terms.dress == concert.dress
      and register.parse(text) returns parsed
      and rulings.parse(rulings_text) returns ruled
      and whole_register.is_true_list(
        up_to(parsed, concert.date),
        up_to(ruled, concert.date),
        concert.period(),
        pieces,
        singers,
        terms,
      )
  }

  claim if succeeds {
    any report.concert_list(_, _, _, _, _) returned list { result == list }
  }

  records = Records.read(text, rulings_text, concert.period())
  (period, evenings) = (records.period, records.evenings)
  if concert.dress is some(day) { check_dress(day, period, evenings) }

  pieces = programme.select(evenings, concert.pieces.map(spelling.tidy))
  if pieces.is_empty() { fail NotFound { message: "found no rehearsal of any piece" } }
  limits = Limits { minimum: concert.minimum, percent: concert.percent }
  terms = Terms.new(limits, concert.dress, records.resolved, period)
  singers = records.history.roster.singers()
  proof whole_register.list_is_true(
    records.entries, records.history, records.written, records.resolved, period, pieces, singers,
    terms,
  )

  notes = Notes.gather(records, pieces, concert.dress)
  report.concert_list(evenings, pieces, singers, terms, notes)
}

fn show_evening(text: Str, date: Date) -> Text {
  // Only evenings that passed the check against the old reader are shown.
  claim before report.positions(shown) {
    any cross_check.check(source, period, checked) returned _ {
      source == text and period == Period { first: date, last: date } and checked.has(shown)
    }
  }

  evenings = History.replay(register.parse(text)).evenings.filter(evening => evening.date == date)
  cross_check.check(text, Period { first: date, last: date }, evenings)
  if evenings.is_empty() { fail NotFound { message: "there's no rehearsal on {date}" } }
  evenings.map(report.positions).join("\n")
}

fn run(command: Command) -> Text {
  // The answer to `list` is the list for the texts that were read and the options that were given.
  claim if succeeds and command is :list(_, asked) {
    any list_concert(text, rulings_text, concert) returned list {
      result == list
        and concert == asked
        and (any io.read_text(_, _) returned read { read == text })
        and if asked.rulings is none {
          rulings_text == ""
        } else {
          any io.read_text(_, _) returned read { read == rulings_text }
        }
    }
  }

  match command {
    :list(file, concert) => {
      text = io.read_text(file.path())
      rulings_text: Text = if concert.rulings is some(given) {
        io.read_text(given.path())
      } else {
        ""
      }

      list_concert(text, rulings_text, concert)
    }
    :evening(file, date) => show_evening(io.read_text(file.path()), date)
  }
}

// Prints the message on standard error, with any control characters escaped, and returns the code.
fn report_error(exit_code: u8, message: Str) -> u8 {
  io.report(exit_code, "choir: {system.unquoted_line(message)}")
}

pub fn main() -> u8 {
  command = cli.read<Command>("choir", reject_repeats: true) catch e { return cli.report(e) }
  output = run(command) catch failure {
    return match failure {
      BadLine(bad) => report_error(1, "{bad.file.label} {bad.line}: {bad.message}")
      BadChange(bad) => report_error(1, "line {bad.line}: {bad.misfit.message}")
      io.Error(e) => report_error(2, "{e}")
      NotFound(e) => report_error(2, e.message)
      NeverRehearsed(e) => report_error(2, "found no rehearsal of {e.title}")
      CheckError(e) => report_error(4, e.message())
    }
  }

  io.write_stdout(output) catch e { return report_error(3, "the output is incomplete: {e}") }
  0
}
