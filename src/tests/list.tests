// `list` by the marks alone.
import server/scenarios { run_command, write_file }
import ./helpers { last_row, list_of, on_one_day, printed, refused, with_tool }

test "README.md's example" with scenarios {
  with_tool(() => {
    expect run_command("list autumn --concert 2026-10-17 --piece Gloria") == printed("""
      To sing a piece: at least 2 rehearsals of it, and 75% of those called to.

      Gloria: 2 of 5 may sing
        yes  soprano  Eve Novak  attended 2 of 2; not called to 1
        no   alto     Bea Ortiz  attended 1 of 2, needs at least 2; missed 2026-10-05; not called to 1
        yes  alto     Ann Park   attended 2 of 2; not called to 1
        no   tenor    Finn Berg  attended 1 of 1, needs at least 2; not in the choir for 2
        no   bass     Dev Rao    attended 2 of 3, below 75%; missed 2026-09-07

      Also rehearsed: Ave verum

      Not counted for or against anyone:
        2026-09-28 (line 12): 4 marks for 5 singers

      Checked 6 evenings against the old reader.
      """)
  })
}

test "the list gives a reason for each singer and piece" with scenarios {
  with_tool(() => {
    expect run_command("list autumn") == printed("""
      To sing a piece: at least 2 rehearsals of it, and 75% of those called to.

      Ave verum: 4 of 5 may sing
        yes  soprano  Eve Novak  attended 3 of 4; missed 2026-09-14
        yes  alto     Bea Ortiz  attended 3 of 4; missed 2026-10-05
        yes  alto     Ann Park   attended 4 of 4
        yes  tenor    Finn Berg  attended 2 of 2; not in the choir for 2
        no   bass     Dev Rao    attended 2 of 4, below 75%; missed 2026-09-07, 2026-10-12

      Gloria: 2 of 5 may sing
        yes  soprano  Eve Novak  attended 2 of 2; not called to 1
        no   alto     Bea Ortiz  attended 1 of 2, needs at least 2; missed 2026-10-05; not called to 1
        yes  alto     Ann Park   attended 2 of 2; not called to 1
        no   tenor    Finn Berg  attended 1 of 1, needs at least 2; not in the choir for 2
        no   bass     Dev Rao    attended 2 of 3, below 75%; missed 2026-09-07

      Not counted for or against anyone:
        2026-09-28 (line 12): 4 marks for 5 singers

      Checked 6 evenings against the old reader.
      """)
  })
}

test "the options choose the dates, the pieces and how much is enough" with scenarios {
  options = "--since 2026-09-14 --concert 2026-09-21 --piece gloria --minimum 1 --percent 100"
  with_tool(() => {
    expect run_command("list autumn {options}") == printed("""
      To sing a piece: at least 1 rehearsal of it, and 100% of those called to.

      Gloria: 2 of 5 may sing
        no   soprano  Ann Lee     attended 0 of 0, needs at least 1; not called to 1
        no   soprano  Eve Novak   attended 0 of 0, needs at least 1; not called to 1
        no   alto     Bea Ortiz   attended 0 of 0, needs at least 1; not called to 1
        yes  tenor    Carl Meyer  attended 1 of 1
        yes  bass     Dev Rao     attended 1 of 1

      Also rehearsed: Ave verum

      Ignored after the concert:
        2026-09-25 (line 10) and below

      Checked 2 evenings against the old reader.
      """)
  })
}

test "a list with nothing in it, or with senseless limits, is refused" with scenarios {
  with_tool(() => {
    write_file("empty", "")
    expect run_command("list empty") == refused(2, "found no rehearsal of any piece")
    expect run_command("list autumn --since 9999-12-31")
      == refused(2, "found no rehearsal of any piece")
    expect run_command("list autumn --piece Credo") == refused(2, "found no rehearsal of Credo")
    expect run_command("list autumn --minimum 0").exit_code == 2
    expect run_command("list autumn --percent 101").exit_code == 2
  })
}

test "a --piece that was rehearsed only before --since is refused" with scenarios {
  register_text = """
    2026-09-01 | join | Ann | soprano
    2026-09-01 | join | Bea | alto
    2026-09-07 | rehearsal | all | Gloria; Requiem | PP
    2026-09-14 | rehearsal | all | Gloria | PP
    """
  with_tool(() => {
    expect list_of(register_text, "--since 2026-09-10 --piece Gloria --piece Requiem")
      == refused(2, "found no rehearsal of Requiem")
  })
}

test "a singer who comes back gets their marks, however the accent is typed" with scenarios {
  lines = [
    "join | Zo\u{eb} | alto",
    "rehearsal | all | Gloria | P",
    "rehearsal | all | Gloria | P",
    "leave | Zo\u{eb}",
    "join | Zoe\u{308} | alto",
  ]
  with_tool(() => {
    expect last_row(list_of(on_one_day(lines))) == "  yes  alto  Zo\u{eb}  attended 2 of 2"
  })
}

test "a no-break space in a title doesn't hide an absence" with scenarios {
  lines = [
    "join | Ann | alto",
    "rehearsal | all | Ave verum | P",
    "rehearsal | all | Ave verum | P",
    "rehearsal | all | Ave\u{a0}verum | A",
  ]
  with_tool(() => {
    expect last_row(list_of(on_one_day(lines), "--piece 'Ave verum'"))
      == "  no  alto  Ann  attended 2 of 3, below 75%; missed 2026-09-07"
  })
}

test "how a register was typed or saved makes no difference to the list" with scenarios {
  register_text = [
    "\u{feff}# Autumn",
    "2026-09-01|join|Zo\u{eb} Roy|alto",
    "",
    "2026-09-07|rehearsal|all|Ave verum; AVE VERUM|P",
    "2026-09-08|leave|Zoe\u{308}  Roy",
    "2026-09-14|rehearsal|all|Ave verum|",
    "2026-09-15|join|Zoe\u{308}\u{a0}Roy|tenor",
    "2026-09-21|rehearsal|all|Ave\u{a0}ve\u{ad}rum|P",
  ].join("\r\n")
  with_tool(() => {
    expect list_of(register_text, "--piece 'ave verum'") == printed("""
      To sing a piece: at least 2 rehearsals of it, and 75% of those called to.

      Ave verum: 1 of 1 may sing
        yes  tenor  Zoë Roy  attended 2 of 2; not in the choir for 1

      Worth checking:
        2026-09-15 (line 7): Zoë Roy is taken for the singer who left at line 5

      Checked 3 evenings against the old reader.
      """)
  })
}
