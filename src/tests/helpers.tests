// What the tests of whole commands share. They run the real main on a simulated machine, with the
// real Python reader.
import server/scenarios { CommandResult, run_command, write_file }
import ../main

pub const autumn: [u8] = embed "../../examples/autumn.register"

// The list is a yes for both, unless the lines that a test adds say otherwise.
pub const three_glorias = """
  2026-09-01 | join | Ann | soprano
  2026-09-01 | join | Bea | alto
  2026-09-07 | rehearsal | all | Gloria | PP
  2026-09-14 | rehearsal | all | Gloria | PP
  2026-09-21 | rehearsal | all | Gloria | PP
  """

// The machine starts with the example register, in the file `autumn`.
pub fn with_tool(scene: fn()) {
  scenarios.run(main.main, autostart: false, () => {
    write_file("autumn", autumn)
    scene()
  })
}

pub fn list_of(register_text: Str, options: Str = "") -> CommandResult {
  write_file("r", register_text)
  run_command("list r {options}")
}

pub fn list_with(register_text: Str, rulings_text: Str, options: Str = "") -> CommandResult {
  write_file("u", rulings_text)
  list_of(register_text, "--rulings u {options}")
}

// Returns the text of a register or of rulings whose lines are all on 2026-09-07.
pub fn on_one_day(lines: [Str]) -> Text { lines.map(line => "2026-09-07 | {line}\n").join("") }

pub fn printed(lines: Str) -> CommandResult { CommandResult { stdout: "{lines}\n" } }

pub fn refused(exit_code: u8, message: Str) -> CommandResult {
  CommandResult { exit_code, stderr: "choir: {message}\n" }
}

// Returns the row of the last singer under the last piece.
pub fn last_row(list: CommandResult) -> Text {
  list.stdout.lines().last_where(line => line.contains("attended")) else panic("there's a singer")
}
