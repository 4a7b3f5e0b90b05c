// Rule 5. Nothing is printed unless the old reader reads the evenings as we do.
import time { Date }
import server/scenarios { run_command, write_file }
import ../cross_check
import ../history { History }
import ../old_reader { OldRegister, RehearsalLine }
import ../period { Period }
import ../register
import ./helpers { autumn, refused, with_tool }

// Python has no year 0, so this is a register that only our reader accepts.
test "nothing is printed unless the old reader agrees" with scenarios {
  with_tool(() => {
    write_file("ancient", "0000-09-07 | rehearsal | all | Gloria |")
    expect run_command(
      each("evening ancient 0000-09-07", "evening ancient 2026-09-07", "list ancient")
    )
      == refused(
        4,
        "the old reader refused the register: RegisterError: line 1: '0000-09-07' isn't a date",
      )
  })
}

test "nothing is printed if the old reader finds a rehearsal that we didn't" with scenarios {
  with_tool(() => {
    OldRegister.rehearsal_lines.answer_next([
      RehearsalLine { line: 2, date: Date.parse("2026-09-07") else panic("that's a date") },
    ])
    expect run_command(each("evening autumn 2026-09-07", "list autumn")) == refused(
      4,
      "line 2: the old reader disagrees about whether it's a rehearsal in those dates",
    )
  })
}

// Changes one byte of the example, or cuts it off there.
test "whatever damaged register we accept, the old reader reads the same way" (
  position: u16,
  new_byte: u8?,
) {
  var bytes = copy autumn
  index = Int(position) % bytes.size
  if new_byte is some(byte) { bytes[index] = byte } else { bytes.truncate(index) }
  text = bytes.utf8_lossy()
  history = History.replay(register.parse(text)) catch _ { return }
  cross_check.check(text, Period {}, history.evenings)
}
