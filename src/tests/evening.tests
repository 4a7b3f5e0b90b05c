// `evening`, which shows who held each position.
import server/scenarios { run_command }
import ./helpers { printed, with_tool }

test "an evening shows who held each position" with scenarios {
  with_tool(() => {
    expect run_command("evening autumn 2026-09-21") == printed("""
      2026-09-21 (line 9), tenor, bass: Gloria
        1  soprano  Ann Lee     not called
        2  soprano  Eve Novak   not called
        3  alto     Bea Ortiz   not called
        4  tenor    Carl Meyer  present
        5  bass     Dev Rao     present
      """)
  })
}

test "an evening with the wrong number of marks shows only its roster" with scenarios {
  with_tool(() => {
    expect run_command("evening autumn 2026-09-28") == printed("""
      2026-09-28 (line 12), all sections: Ave verum; Gloria
      Not counted: 4 marks for 5 singers
        1  soprano  Eve Novak
        2  alto     Bea Ortiz
        3  alto     Ann Park
        4  tenor    Carl Meyer
        5  bass     Dev Rao
      """)
  })
}
