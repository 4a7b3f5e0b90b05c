// `evening`, which shows who held each position.
import server/scenarios { run_command, write_file }
import ./helpers { printed, refused, with_tool }

test "an evening shows who held each position" with scenarios {
  with_tool(() => {
    expect run_command("evening autumn 2026-09-21") == printed("""
      2026-09-21 (line 9), tenor, bass: Gloria
        1  soprano  Ann Lee     not called
        2  soprano  Eve Novak   not called
        3  alto     Bea Ortiz   not called
        4  tenor    Carl Meyer  present
        5  bass     Dev Rao     present
      """)
  })
}

test "an evening with the wrong number of marks shows only its roster" with scenarios {
  with_tool(() => {
    expect run_command("evening autumn 2026-09-28") == printed("""
      2026-09-28 (line 12), all sections: Ave verum; Gloria
      Not counted: 4 marks for 5 singers
        1  soprano  Eve Novak
        2  alto     Bea Ortiz
        3  alto     Ann Park
        4  tenor    Carl Meyer
        5  bass     Dev Rao
      """)
  })
}

test "each of a day's rehearsals is shown with the roster of the lines above it" with scenarios {
  register_text = """
    2026-09-01 | join | Dev | bass
    2026-09-01 | join | Ann Lee | soprano
    2026-09-01 | join | Bea | alto
    2026-09-10 | move | Ann Lee | alto
    2026-09-14 | rehearsal | alto | Gloria; Kyrie | PAP
    2026-09-14 | join | Cy | tenor
    2026-09-14 | rehearsal | all | | PPA
    2026-09-15 | rename | Ann Lee | Ann Park
    """
  with_tool(() => {
    write_file("r", register_text)
    expect run_command("evening r 2026-09-14") == printed("""
      2026-09-14 (line 5), alto: Gloria; Kyrie
        1  alto  Bea      present
        2  alto  Ann Lee  absent
        3  bass  Dev      not called

      2026-09-14 (line 7), all sections: no pieces
      Not counted: 3 marks for 4 singers
        1  alto   Bea
        2  alto   Ann Lee
        3  tenor  Cy
        4  bass   Dev
      """)
  })
}

test "a day that has only changes has no evening to show" with scenarios {
  register_text = """
    2026-09-01 | join | Ann | soprano
    2026-09-01 | join | Bea | alto
    2026-09-07 | rehearsal | all | Gloria | PA
    """
  with_tool(() => {
    write_file("r", register_text)
    expect run_command("evening r 2026-09-01") == refused(2, "there's no rehearsal on 2026-09-01")
  })
}
