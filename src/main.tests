// These tests run the real main on a simulated machine, with the real Python reader.
import sim
import server/scenarios { CommandResult, run_command, write_file }
import ./old_reader { OldRegister, RehearsalLine }
import ./tests/helpers {
  autumn, last_row, list_of, list_with, on_one_day, printed, refused, three_glorias, with_tool,
}

test "the list gives a reason for each singer and piece" with scenarios {
  with_tool(() => {
    expect run_command("list autumn") == printed("""
      To sing a piece: at least 2 rehearsals of it, and 75% of those called to.

      Ave verum: 4 of 5 may sing
        yes  soprano  Eve Novak  attended 3 of 4; missed 2026-09-14
        yes  alto     Bea Ortiz  attended 3 of 4; missed 2026-10-05
        yes  alto     Ann Park   attended 4 of 4
        yes  tenor    Finn Berg  attended 2 of 2; not in the choir for 2
        no   bass     Dev Rao    attended 2 of 4, below 75%; missed 2026-09-07, 2026-10-12

      Gloria: 2 of 5 may sing
        yes  soprano  Eve Novak  attended 2 of 2; not called to 1
        no   alto     Bea Ortiz  attended 1 of 2, needs at least 2; missed 2026-10-05; not called to 1
        yes  alto     Ann Park   attended 2 of 2; not called to 1
        no   tenor    Finn Berg  attended 1 of 1, needs at least 2; not in the choir for 2
        no   bass     Dev Rao    attended 2 of 3, below 75%; missed 2026-09-07

      Not counted for or against anyone:
        2026-09-28 (line 12): 4 marks for 5 singers

      Checked 6 evenings against the old reader.
      """)
  })
}

test "the options choose the dates, the pieces and how much is enough" with scenarios {
  options = "--since 2026-09-14 --concert 2026-09-21 --piece gloria --minimum 1 --percent 100"
  with_tool(() => {
    expect run_command("list autumn {options}") == printed("""
      To sing a piece: at least 1 rehearsal of it, and 100% of those called to.

      Gloria: 2 of 5 may sing
        no   soprano  Ann Lee     attended 0 of 0, needs at least 1; not called to 1
        no   soprano  Eve Novak   attended 0 of 0, needs at least 1; not called to 1
        no   alto     Bea Ortiz   attended 0 of 0, needs at least 1; not called to 1
        yes  tenor    Carl Meyer  attended 1 of 1
        yes  bass     Dev Rao     attended 1 of 1

      Also rehearsed: Ave verum

      Ignored after the concert:
        2026-09-25 (line 10) and below

      Checked 2 evenings against the old reader.
      """)
  })
}

test "a list with nothing in it, or with a senseless rule, is refused" with scenarios {
  with_tool(() => {
    write_file("empty", "")
    expect run_command("list empty") == refused(2, "found no rehearsal of any piece")
    expect run_command("list autumn --since 9999-12-31")
      == refused(2, "found no rehearsal of any piece")
    expect run_command("list autumn --piece Credo") == refused(2, "found no rehearsal of Credo")
    expect run_command("list autumn --minimum 0").exit_code == 2
    expect run_command("list autumn --percent 101").exit_code == 2
  })
}

test "an evening shows who held each position" with scenarios {
  with_tool(() => {
    expect run_command("evening autumn 2026-09-21") == printed("""
      2026-09-21 (line 9), tenor, bass: Gloria
        1  soprano  Ann Lee     not called
        2  soprano  Eve Novak   not called
        3  alto     Bea Ortiz   not called
        4  tenor    Carl Meyer  present
        5  bass     Dev Rao     present
      """)
  })
}

test "an evening with the wrong number of marks shows only its roster" with scenarios {
  with_tool(() => {
    expect run_command("evening autumn 2026-09-28") == printed("""
      2026-09-28 (line 12), all sections: Ave verum; Gloria
      Not counted: 4 marks for 5 singers
        1  soprano  Eve Novak
        2  alto     Bea Ortiz
        3  alto     Ann Park
        4  tenor    Carl Meyer
        5  bass     Dev Rao
      """)
  })
}

test "each refusal has its message and exit code" with scenarios {
  with_tool(() => {
    write_file("garbled", "2026-09-01 | join | Ann | treble")
    write_file("stranger", "\n2026-09-01 | leave | Ann")
    expect run_command("evening garbled 2026-09-07")
      == refused(1, "line 1: a section is soprano, alto, tenor or bass")
    expect run_command("evening stranger 2026-09-07")
      == refused(1, "line 2: nobody on the roster has that name")
    expect run_command("evening x 2026-09-07") == refused(2, "\"x\": no such file or folder")
    expect run_command("evening autumn 2026-09-08")
      == refused(2, "there's no rehearsal on 2026-09-08")
    expect run_command("--help").stdout.contains("usage")
  })
}

test "a comment that ends with a lone CR doesn't hide the rehearsal below it" with scenarios {
  with_tool(() => {
    write_file("mixed", autumn.utf8_lossy().replace("2026-10-12", "# The last one\r2026-10-12"))
    expect run_command("list mixed")
      == refused(1, "line 16: there's a line break other than LF or CR LF")
  })
}

test "a singer who comes back gets their marks, however the accent is typed" with scenarios {
  lines = [
    "join | Zo\u{eb} | alto",
    "rehearsal | all | Gloria | P",
    "rehearsal | all | Gloria | P",
    "leave | Zo\u{eb}",
    "join | Zoe\u{308} | alto",
  ]
  with_tool(() => {
    expect last_row(list_of(on_one_day(lines))) == "  yes  alto  Zo\u{eb}  attended 2 of 2"
  })
}

test "a no-break space in a title doesn't hide an absence" with scenarios {
  lines = [
    "join | Ann | alto",
    "rehearsal | all | Ave verum | P",
    "rehearsal | all | Ave verum | P",
    "rehearsal | all | Ave\u{a0}verum | A",
  ]
  with_tool(() => {
    expect last_row(list_of(on_one_day(lines), "--piece 'Ave verum'"))
      == "  no  alto  Ann  attended 2 of 3, below 75%; missed 2026-09-07"
  })
}

// Python has no year 0, so this is a register that only our reader accepts.
test "nothing is printed unless the old reader agrees" with scenarios {
  with_tool(() => {
    write_file("ancient", "0000-09-07 | rehearsal | all | Gloria |")
    expect run_command(
      each("evening ancient 0000-09-07", "evening ancient 2026-09-07", "list ancient")
    )
      == refused(
        4,
        "the old reader refused the register: RegisterError: line 1: '0000-09-07' isn't a date",
      )
  })
}

test "nothing is printed if the old reader finds a rehearsal that we didn't" with scenarios {
  with_tool(() => {
    OldRegister.rehearsal_lines.answer_next([
      RehearsalLine { line: 2, date: Date.parse("2026-09-07") else panic("that's a date") },
    ])
    expect run_command(each("evening autumn 2026-09-07", "list autumn")) == refused(
      4,
      "line 2: the old reader disagrees about whether it's a rehearsal in those dates",
    )
  })
}

// Changes one byte of the example, or cuts it off there.
test "whatever damaged register we accept, the old reader reads the same way" (
  position: u16,
  new_byte: u8?,
) {
  var bytes = copy autumn
  index = Int(position) % bytes.size
  if new_byte is some(byte) { bytes[index] = byte } else { bytes.truncate(index) }
  text = bytes.utf8_lossy()
  history = History.replay(register.parse(text)) catch _ { return }
  cross_check.check(text, Period {}, history.evenings)
}

test "the register's control characters don't reach the terminal" with scenarios {
  text = "2026-09-01|join|A\u{1b}[2J|alto\n2026-09-01|rehearsal|all|B\u{1b}[2J|P"
  with_tool(() => {
    write_file("r", text)
    output = run_command(each("evening r 2026-09-01", "list r --concert 2026-09-01")).stdout
    expect output.count("\u{fffd}[2J") == 2 and not output.contains("\u{1b}")
  })
}

// Returns the bytes that it takes to list one piece, from an evening with this many pieces and
// singers. Only one is listed, since the list itself has a row for each singer and piece.
fn bytes_to_list(pieces: Size, singers: Size, has_rulings: Bool) -> Int {
  joins = List.filled_by(singers, n => "2026-09-01 | join | Singer {n} | alto\n").join("")
  titles = List.filled_by(pieces, n => "Piece {n}").join("; ")
  text = "{joins}2026-09-07 | rehearsal | all | {titles} | {"P".repeat(singers)}"
  rulings_text = List
    .filled_by(if has_rulings { singers } else { 0 }, n => """
      2026-09-07 | excuse | Singer {n} | 2026-09-07 | 2026-09-07
      2026-09-07 | makeup | Singer {n} | Piece 0
      """)
    .join("\n")
  concert = Concert { date: none, since: none, pieces: ["Piece 0"] }
  sim.bytes_allocated(() => { _ = list_concert(text, concert, rulings_text) })
}

// Rule 8. A copy of the roster, or just of the marks, for each piece would take at least a byte
// for each of the 50 times 200 pairs.
test "more pieces on an evening take no more memory in a large choir than in a small one" {
  has_rulings = each(false, true)
  in_small = bytes_to_list(51, 1, has_rulings) - bytes_to_list(1, 1, has_rulings)
  in_large = bytes_to_list(51, 201, has_rulings) - bytes_to_list(1, 201, has_rulings)
  expect in_large - in_small < 50 * 200 / 2
}

fn expect_given_twice(answer: CommandResult, option: Str) {
  expect answer == refused(2, "{option} was given twice (see --help)")
}

test "a second --dress doesn't replace the first" with scenarios {
  register_text = """
    {three_glorias}
    2026-10-12 | rehearsal | all | Gloria | PA
    2026-10-13 | rehearsal | all | Kyrie | PP
    """
  with_tool(() => {
    expect_given_twice(list_of(register_text, "--dress 2026-10-12 --dress 2026-10-13"), "--dress")
  })
}

test "a second --rulings doesn't replace the first" with scenarios {
  with_tool(() => {
    write_file("v", "")
    answer = list_with(
      three_glorias,
      "2026-09-02 | limits | Gloria | 4 | 75",
      "--piece Gloria --rulings=v",
    )
    expect_given_twice(answer, "--rulings")
  })
}

// The options come from the help, so that one that's added later is tried too.
test "only --piece can be given twice, even with the same value" with scenarios {
  values = Map.of_pairs([("DATE", "2026-10-05"), ("TITLE", "Gloria"), ("N", "2"), ("FILE", "u")])
  (first, second) = (each(" ", "="), each(" ", "="))
  with_tool(() => {
    write_file("u", "")
    help = run_command("list --help").stdout
    options = help.lines().filter(line => line.starts_with("  --"))
    expect options.size >= 7
    for line in options {
      [option, kind, ..] = line.words().list() else panic("each option takes a value")
      value = values.get(kind) else panic("there's a value of each kind")
      answer = run_command("list {option}{first}{value} autumn {option}{second}{value}")
      if option == "--piece" {
        expect answer.stdout.count("\nGloria: 2 of 5 may sing\n") == 2
      } else {
        expect_given_twice(answer, option)
      }
    }
  })
}
