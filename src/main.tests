// The command line, the refusals, what reaches the terminal, and memory. The rest is in tests/.
import sim
import server/scenarios { CommandResult, run_command, write_file }
import ./tests/helpers { autumn, list_of, list_with, refused, three_glorias, with_tool }

test "each refusal has its message and exit code" with scenarios {
  with_tool(() => {
    write_file("garbled", "2026-09-01 | join | Ann | treble")
    write_file("stranger", "\n2026-09-01 | leave | Ann")
    expect run_command("evening garbled 2026-09-07")
      == refused(1, "line 1: a section is soprano, alto, tenor or bass")
    expect run_command("evening stranger 2026-09-07")
      == refused(1, "line 2: nobody on the roster has that name")
    expect run_command("evening x 2026-09-07") == refused(2, "\"x\": no such file or folder")
    expect run_command("evening autumn 2026-09-08")
      == refused(2, "there's no rehearsal on 2026-09-08")
    expect run_command("--help").stdout.contains("usage")
  })
}

test "a comment that ends with a lone CR doesn't hide the rehearsal below it" with scenarios {
  with_tool(() => {
    write_file("mixed", autumn.utf8_lossy().replace("2026-10-12", "# The last one\r2026-10-12"))
    expect run_command("list mixed")
      == refused(1, "line 16: there's a line break other than LF or CR LF")
  })
}

test "the register's control characters don't reach the terminal" with scenarios {
  text = "2026-09-01|join|A\u{1b}[2J|alto\n2026-09-01|rehearsal|all|B\u{1b}[2J|P"
  with_tool(() => {
    write_file("r", text)
    output = run_command(each("evening r 2026-09-01", "list r --concert 2026-09-01")).stdout
    expect output.count("\u{fffd}[2J") == 2 and not output.contains("\u{1b}")
  })
}

// Returns the bytes that it takes to list one piece, from an evening with this many pieces and
// singers. Only one is listed, since the list itself has a row for each singer and piece.
fn bytes_to_list(pieces: Size, singers: Size, has_rulings: Bool) -> Int {
  joins = List.filled_by(singers, n => "2026-09-01 | join | Singer {n} | alto\n").join("")
  titles = List.filled_by(pieces, n => "Piece {n}").join("; ")
  text = "{joins}2026-09-07 | rehearsal | all | {titles} | {"P".repeat(singers)}"
  rulings_text = List
    .filled_by(if has_rulings { singers } else { 0 }, n => """
      2026-09-07 | excuse | Singer {n} | 2026-09-07 | 2026-09-07
      2026-09-07 | makeup | Singer {n} | Piece 0
      """)
    .join("\n")
  concert = Concert { date: none, since: none, pieces: ["Piece 0"] }
  sim.bytes_allocated(() => { _ = list_concert(text, rulings_text, concert) })
}

// Rule 8. A copy of the roster, or just of the marks, for each piece would take at least a byte
// for each of the 50 times 200 pairs.
test "more pieces on an evening take no more memory in a large choir than in a small one" {
  has_rulings = each(false, true)
  in_small = bytes_to_list(51, 1, has_rulings) - bytes_to_list(1, 1, has_rulings)
  in_large = bytes_to_list(51, 201, has_rulings) - bytes_to_list(1, 201, has_rulings)
  expect in_large - in_small < 50 * 200 / 2
}

fn expect_given_twice(answer: CommandResult, option: Str) {
  expect answer == refused(2, "{option} was given twice (see --help)")
}

test "a second --dress doesn't replace the first" with scenarios {
  register_text = """
    {three_glorias}
    2026-10-12 | rehearsal | all | Gloria | PA
    2026-10-13 | rehearsal | all | Kyrie | PP
    """
  with_tool(() => {
    expect_given_twice(list_of(register_text, "--dress 2026-10-12 --dress 2026-10-13"), "--dress")
  })
}

test "a second --rulings doesn't replace the first" with scenarios {
  with_tool(() => {
    write_file("v", "")
    answer = list_with(
      three_glorias,
      "2026-09-02 | limits | Gloria | 4 | 75",
      "--piece Gloria --rulings=v",
    )
    expect_given_twice(answer, "--rulings")
  })
}

// The options come from the help, so that one that's added later is tried too.
test "only --piece can be given twice, even with the same value" with scenarios {
  values = Map.of_pairs([("DATE", "2026-10-05"), ("TITLE", "Gloria"), ("N", "2"), ("FILE", "u")])
  (first, second) = (each(" ", "="), each(" ", "="))
  with_tool(() => {
    write_file("u", "")
    help = run_command("list --help").stdout
    options = help.lines().filter(line => line.starts_with("  --"))
    expect options.size >= 7
    for line in options {
      [option, kind, ..] = line.words().list() else panic("each option takes a value")
      value = values.get(kind) else panic("there's a value of each kind")
      answer = run_command("list {option}{first}{value} autumn {option}{second}{value}")
      if option == "--piece" {
        expect answer.stdout.count("\nGloria: 2 of 5 may sing\n") == 2
      } else {
        expect_given_twice(answer, option)
      }
    }
  })
}
