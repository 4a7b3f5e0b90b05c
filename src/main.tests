// These tests run the real main on a simulated machine, with the real Python reader.
import server/scenarios { CommandResult, run_command, write_file }

const autumn: [u8] = embed "../examples/autumn.register"

fn with_tool(scene: fn()) {
  scenarios.run(main, autostart: false, () => {
    write_file("autumn", autumn)
    scene()
  })
}

fn printed(lines: Str) -> CommandResult { CommandResult { stdout: "{lines}\n" } }

fn refused(exit_code: u8, message: Str) -> CommandResult {
  CommandResult { exit_code, stderr: "choir: {message}\n" }
}

test "an evening shows who held each position" with scenarios {
  with_tool(() => {
    expect run_command("evening autumn 2026-09-21") == printed("""
      2026-09-21 (line 9), tenor, bass: Gloria
        1  soprano  Ann Lee     not called
        2  soprano  Eve Novak   not called
        3  alto     Bea Ortiz   not called
        4  tenor    Carl Meyer  present
        5  bass     Dev Rao     present
      """)
  })
}

test "an evening with the wrong number of marks shows only its roster" with scenarios {
  with_tool(() => {
    expect run_command("evening autumn 2026-09-28") == printed("""
      2026-09-28 (line 12), all sections: Ave verum; Gloria
      Not counted: 4 marks for 5 singers
        1  soprano  Eve Novak
        2  alto     Bea Ortiz
        3  alto     Ann Park
        4  tenor    Carl Meyer
        5  bass     Dev Rao
      """)
  })
}

test "each refusal has its message and exit code" with scenarios {
  with_tool(() => {
    write_file("garbled", "2026-09-01 | join | Ann | treble")
    write_file("stranger", "\n2026-09-01 | leave | Ann")
    expect run_command("evening garbled 2026-09-07")
      == refused(1, "line 1: a section is soprano, alto, tenor or bass")
    expect run_command("evening stranger 2026-09-07")
      == refused(1, "line 2: nobody on the roster has that name")
    expect run_command("evening x 2026-09-07") == refused(2, "\"x\": no such file or folder")
    expect run_command("evening autumn 2026-09-08")
      == refused(2, "there's no rehearsal on 2026-09-08")
    expect run_command("--help").stdout.contains("usage")
  })
}

// Python has no year 0, so this is a register that only our reader accepts.
test "nothing is printed unless the old reader agrees" with scenarios {
  with_tool(() => {
    write_file("ancient", "0000-09-07 | rehearsal | all | Gloria |")
    expect run_command("evening ancient 0000-09-07") == refused(
      4,
      "the old reader refused the register: RegisterError: line 1: '0000-09-07' isn't a date",
    )
  })
}
