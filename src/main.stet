// choir list REGISTER [OPTIONS]
// choir evening REGISTER DATE
import cli
import io
import system
import time { Date }
import ./command_line { Command, Concert, NotFound }
import ./cross_check { CheckError }
import ./dated_file { BadLine }
import ./history { BadChange, History }
import ./listing { Listing }
import ./notes/notes { Notes }
import ./period { Period }
import ./programme { NeverRehearsed }
import ./records { Records }
import ./register
import ./report

// Rule 5. Apart from help, all that's printed is a command's answer, once the check has passed.
claim before io.write_stdout(output) {
  cross_check.check returned _ and any run(_) returned answer { output == answer.bytes }
}

claim never uses Stdout except [io.write_stdout, cli.read, cli.report]

fn list_concert(text: Str, rulings_text: Str, concert: Concert) -> Text {
  // What's worded comes from these two texts, passed the check against the old reader, and has the
  // verdicts and the notes that the rules give.
  claim before report.concert_list(records, listing, notes) {
    records.are_from(text, rulings_text, concert.period())
      and records.were_checked(text)
      and listing.is_for(concert, records)
      and notes.are_true(records, listing.pieces, concert.dress)
  }

  claim if succeeds {
    any report.concert_list(_, _, _) returned list { result == list }
  }

  records = Records.read(text, rulings_text, concert.period())
  listing = Listing.new(concert, records)
  notes = Notes.gather(records, listing.pieces, concert.dress)
  report.concert_list(records, listing, notes)
}

fn show_evening(text: Str, date: Date) -> Text {
  // Only evenings that passed the check against the old reader are shown.
  claim before report.positions(shown) {
    any cross_check.check(source, period, checked) returned _ {
      source == text and period == Period { first: date, last: date } and checked.has(shown)
    }
  }

  evenings = History.replay(register.parse(text)).evenings.filter(evening => evening.date == date)
  cross_check.check(text, Period { first: date, last: date }, evenings)
  if evenings.is_empty() { fail NotFound { message: "there's no rehearsal on {date}" } }
  evenings.map(report.positions).join("\n")
}

fn run(command: Command) -> Text {
  // The answer to `list` is the list for the texts that were read and the options that were given.
  claim if succeeds and command is :list(_, asked) {
    any list_concert(text, rulings_text, concert) returned list {
      result == list
        and concert == asked
        and (any io.read_text(_, _) returned read { read == text })
        and if asked.rulings is none {
          rulings_text == ""
        } else {
          any io.read_text(_, _) returned read { read == rulings_text }
        }
    }
  }

  match command {
    :list(file, concert) => {
      text = io.read_text(file.path())
      rulings_text: Text = if concert.rulings is some(given) {
        io.read_text(given.path())
      } else {
        ""
      }

      list_concert(text, rulings_text, concert)
    }
    :evening(file, date) => show_evening(io.read_text(file.path()), date)
  }
}

// Prints the message on standard error, with any control characters escaped, and returns the code.
fn report_error(exit_code: u8, message: Str) -> u8 {
  io.report(exit_code, "choir: {system.unquoted_line(message)}")
}

pub fn main() -> u8 {
  command = cli.read<Command>("choir", reject_repeats: true) catch e { return cli.report(e) }
  output = run(command) catch failure {
    return match failure {
      BadLine(bad) => report_error(1, "{bad.file.label} {bad.line}: {bad.message}")
      BadChange(bad) => report_error(1, "line {bad.line}: {bad.misfit.message}")
      io.Error(e) => report_error(2, "{e}")
      NotFound(e) => report_error(2, e.message)
      NeverRehearsed(e) => report_error(2, "found no rehearsal of {e.title}")
      CheckError(e) => report_error(4, e.message())
    }
  }

  io.write_stdout(output) catch e { return report_error(3, "the output is incomplete: {e}") }
  0
}
