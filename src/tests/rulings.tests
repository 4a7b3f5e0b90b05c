// `--rulings`: what the director's rulings do to a list. notes.tests has the notes on them.
import server/scenarios { run_command, write_file }
import ./helpers { autumn, list_with, printed, refused, with_tool }

const autumn_rulings: [u8] = embed "../../examples/autumn.rulings"

// --- What each kind does ---

test "the example rulings each win or cost a place, or are pointed out" with scenarios {
  with_tool(() => {
    expect list_with(autumn.utf8_lossy(), autumn_rulings.utf8_lossy()) == printed("""
      To sing a piece: at least 2 rehearsals of it, and 75% of those called to.

      Ave verum: 3 of 5 may sing (at least 3 rehearsals, and 50%)
        yes  soprano  Eve Novak  attended 3 of 4; missed 2026-09-14
        yes  alto     Bea Ortiz  attended 3 of 4; missed 2026-10-05
        yes  alto     Ann Park   attended 4 of 4
        no   tenor    Finn Berg  attended 2 of 2, needs at least 3; not in the choir for 2
        no   bass     Dev Rao    attended 2 of 3, needs at least 3; missed 2026-10-12; excused 2026-09-07

      Gloria: 5 of 5 may sing
        yes  soprano  Eve Novak  attended 2 of 2; not called to 1
        yes  alto     Bea Ortiz  attended 2 of 2; made up 2026-10-05; not called to 1
        yes  alto     Ann Park   attended 2 of 2; not called to 1
        yes  tenor    Finn Berg  attended 1 of 1, needs at least 2, but allowed; not in the choir for 2
        yes  bass     Dev Rao    attended 2 of 2; excused 2026-09-07

      Not counted for or against anyone:
        2026-09-28 (line 12): 4 marks for 5 singers

      Rulings not used:
        2026-10-06 (line 4): no absence to make up

      Checked 6 evenings against the old reader.
      """)
  })
}

test "an excuse takes its days' absences out of the count, for every piece" with scenarios {
  register_text = """
    2026-09-01 | join | Ann | soprano
    2026-09-01 | join | Bea | alto
    2026-09-01 | join | Cy | tenor
    2026-09-07 | rehearsal | all | Gloria; Kyrie | PPP
    2026-09-14 | rehearsal | all | Gloria; Kyrie | AAA
    2026-09-21 | rehearsal | all | Gloria | PPP
    2026-09-28 | rehearsal | all | Gloria | APA
    """
  rulings_text = """
    # Ann's operation, and Bea's flu
    2026-09-10 | excuse | Ann | 2026-09-14 | 2026-09-28

    2026-09-29 | excuse | Bea | 2026-09-14 | 2026-09-14
    2026-09-29 | excuse | Bea | 2026-09-13 | 2026-09-15
    2026-09-29 | excuse | Cy | 2026-09-15 | 2026-09-27
    """
  with_tool(() => {
    expect list_with(register_text, rulings_text) == printed("""
      To sing a piece: at least 2 rehearsals of it, and 75% of those called to.

      Gloria: 2 of 3 may sing
        yes  soprano  Ann  attended 2 of 2; excused 2026-09-14, 2026-09-28
        yes  alto     Bea  attended 3 of 3; excused 2026-09-14
        no   tenor    Cy   attended 2 of 4, below 75%; missed 2026-09-14, 2026-09-28

      Kyrie: 0 of 3 may sing
        no  soprano  Ann  attended 1 of 1, needs at least 2; excused 2026-09-14
        no  alto     Bea  attended 1 of 1, needs at least 2; excused 2026-09-14
        no  tenor    Cy   attended 1 of 2, needs at least 2; missed 2026-09-14

      Rulings not used:
        2026-09-29 (line 6): no absence to excuse

      Checked 4 evenings against the old reader.
      """)
  })
}

test "a make-up turns one absence from its piece into an attendance" with scenarios {
  register_text = """
    2026-09-01 | join | Ann | soprano
    2026-09-01 | join | Bea | alto
    2026-09-01 | join | Cy | tenor
    2026-09-07 | rehearsal | all | Gloria; Kyrie | AAP
    2026-09-14 | rehearsal | all | Gloria; Kyrie | APP
    2026-09-21 | rehearsal | all | Gloria; Kyrie | AAA
    2026-09-28 | rehearsal | all | Gloria | PAP
    """
  rulings_text = """
    2026-09-10 | makeup | Bea | Gloria
    2026-09-20 | makeup | Bea | Gloria
    2026-09-20 | makeup | Cy | Kyrie
    2026-09-21 | makeup | Cy | gloria
    2026-09-22 | makeup | Ann | Gloria
    2026-09-30 | excuse | Ann | 2026-09-07 | 2026-09-07
    2026-09-30 | excuse | Bea | 2026-09-01 | 2026-09-30
    """
  with_tool(() => {
    expect list_with(register_text, rulings_text) == printed("""
      To sing a piece: at least 2 rehearsals of it, and 75% of those called to.

      Gloria: 2 of 3 may sing
        no   soprano  Ann  attended 2 of 3, below 75%; missed 2026-09-21; made up 2026-09-14; excused 2026-09-07
        yes  alto     Bea  attended 2 of 2; made up 2026-09-07; excused 2026-09-21, 2026-09-28
        yes  tenor    Cy   attended 4 of 4; made up 2026-09-21

      Kyrie: 0 of 3 may sing
        no  soprano  Ann  attended 0 of 2, needs at least 2; missed 2026-09-14, 2026-09-21; excused 2026-09-07
        no  alto     Bea  attended 1 of 1, needs at least 2; excused 2026-09-07, 2026-09-21
        no  tenor    Cy   attended 2 of 3, below 75%; missed 2026-09-21

      Rulings not used:
        2026-09-20 (line 2): no absence to make up
        2026-09-20 (line 3): no absence to make up

      Checked 4 evenings against the old reader.
      """)
  })
}

test "an allowance turns a no into a yes, but not without a mark of present" with scenarios {
  register_text = """
    2026-09-01 | join | Ann | soprano
    2026-09-01 | join | Bea | alto
    2026-09-01 | join | Cy | tenor
    2026-09-01 | join | Dev | bass
    2026-09-07 | rehearsal | all | Gloria | PPAA
    2026-09-14 | rehearsal | all | Gloria | PPAA
    2026-09-21 | rehearsal | soprano, alto | Gloria | PAAP
    2026-09-22 | join | Eve | bass
    2026-09-28 | rehearsal | all | Gloria | PAAAP
    """
  rulings_text = """
    2026-09-29 | allow | Ann | Gloria
    2026-09-29 | allow | Bea | Gloria
    2026-09-29 | makeup | Cy | Gloria
    2026-09-29 | makeup | Cy | Gloria
    2026-09-29 | allow | Dev | Gloria
    2026-09-29 | allow | Eve | Gloria
    """
  with_tool(() => {
    expect list_with(register_text, rulings_text) == printed("""
      To sing a piece: at least 2 rehearsals of it, and 75% of those called to.

      Gloria: 3 of 5 may sing
        yes  soprano  Ann  attended 4 of 4
        yes  alto     Bea  attended 2 of 4, below 75%, but allowed; missed 2026-09-21, 2026-09-28
        no   tenor    Cy   attended 0 of 3, needs at least 2; missed 2026-09-07, 2026-09-14, 2026-09-28; not called to 1
        no   bass     Dev  attended 0 of 3, needs at least 2; missed 2026-09-07, 2026-09-14, 2026-09-28; not called to 1
        yes  bass     Eve  attended 1 of 1, needs at least 2, but allowed; not in the choir for 3

      Rulings not used:
        2026-09-29 (line 3): no mark of present
        2026-09-29 (line 4): no mark of present
        2026-09-29 (line 5): no mark of present

      Checked 4 evenings against the old reader.
      """)
  })
}

test "a piece's last limits replace the options, and show in its heading" with scenarios {
  register_text = """
    2026-09-01 | join | Ann | soprano
    2026-09-01 | join | Bea | alto
    2026-09-07 | rehearsal | all | Gloria; Kyrie | PA
    2026-09-14 | rehearsal | all | Gloria; Kyrie | PP
    2026-09-21 | rehearsal | all | Gloria; Kyrie; Carol | PA
    2026-09-28 | rehearsal | all | Gloria; Kyrie | AP
    """
  rulings_text = """
    2026-09-01 | limits | Gloria | 4 | 100
    2026-09-22 | limits | CAROL | 1 | 50
    2026-09-29 | limits | gloria | 2 | 60
    2026-09-29 | limits | Kyrei | 1 | 0
    """
  with_tool(() => {
    expect list_with(register_text, rulings_text, "--minimum 3 --percent 100") == printed("""
      To sing a piece: at least 3 rehearsals of it, and 100% of those called to.

      Gloria: 1 of 2 may sing (at least 2 rehearsals, and 60%)
        yes  soprano  Ann  attended 3 of 4; missed 2026-09-28
        no   alto     Bea  attended 2 of 4, below 60%; missed 2026-09-07, 2026-09-21

      Kyrie: 0 of 2 may sing
        no  soprano  Ann  attended 3 of 4, below 100%; missed 2026-09-28
        no  alto     Bea  attended 2 of 4, needs at least 3; missed 2026-09-07, 2026-09-21

      Carol: 1 of 2 may sing (at least 1 rehearsal, and 50%)
        yes  soprano  Ann  attended 1 of 1
        no   alto     Bea  attended 0 of 1, needs at least 1; missed 2026-09-21

      Rulings not used:
        2026-09-29 (line 4): no rehearsal of Kyrei

      Checked 4 evenings against the old reader.
      """)
  })
}

test "two absences on a day share an excuse but not a make-up, and a miscount is no mark"
    with scenarios {
  register_text = """
    2026-09-01 | join | Ann | soprano
    2026-09-01 | join | Bea | alto
    2026-09-07 | rehearsal | all | Gloria | PP
    2026-09-14 | rehearsal | all | Gloria | AA
    2026-09-14 | rehearsal | all | Gloria | AA
    2026-09-21 | rehearsal | all | Sanctus | PPP
    """
  rulings_text = """
    2026-09-22 | excuse | Ann | 2026-09-14 | 2026-09-14
    2026-09-22 | makeup | Ann | Gloria
    2026-09-22 | makeup | Bea | Gloria
    2026-09-22 | allow | Bea | Sanctus
    2026-09-22 | limits | Sanctus | 1 | 0
    """
  with_tool(() => {
    expect list_with(register_text, rulings_text) == printed("""
      To sing a piece: at least 2 rehearsals of it, and 75% of those called to.

      Gloria: 1 of 2 may sing
        yes  soprano  Ann  attended 2 of 2; made up 2026-09-14; excused 2026-09-14
        no   alto     Bea  attended 2 of 3, below 75%; missed 2026-09-14; made up 2026-09-14

      Sanctus: 0 of 2 may sing (at least 1 rehearsal, and 0%)
        no  soprano  Ann  attended 0 of 0, needs at least 1
        no  alto     Bea  attended 0 of 0, needs at least 1

      Not counted for or against anyone:
        2026-09-21 (line 6): 3 marks for 2 singers

      Worth checking:
        2026-09-14 (line 5): may repeat line 4, and both count

      Rulings not used:
        2026-09-22 (line 4): no mark of present

      Checked 4 evenings against the old reader.
      """)
  })
}

// --- Whom and when they apply to ---

test "a ruling follows its singer through a new name, a new section and time away" with scenarios {
  register_text = """
    2026-09-01 | join | Ann Lee | soprano
    2026-09-01 | join | Dev | bass
    2026-09-07 | rehearsal | all | Gloria | AP
    2026-09-14 | rehearsal | all | Gloria | PA
    2026-09-15 | rename | Ann Lee | Ann Park
    2026-09-15 | move | Ann Park | alto
    2026-09-15 | join | Ann Lee | soprano
    2026-09-16 | leave | Dev
    2026-09-21 | rehearsal | all | Gloria | AA
    2026-09-22 | join | Dev | bass
    2026-09-23 | rehearsal | all | Gloria; Sanctus | AA
    2026-09-24 | rehearsal | soprano, alto | Gloria | PAA
    2026-09-28 | rehearsal | all | Gloria | PPP
    """
  rulings_text = """
    2026-09-14 | excuse | Ann Lee | 2026-09-21 | 2026-09-21
    2026-09-15 | makeup | Ann  Park | Gloria
    2026-09-15 | allow | Ann Lee | Gloria
    2026-09-15 | makeup | Dev | Gloria
    2026-09-29 | excuse | Dev | 2026-09-21 | 2026-09-24
    2026-09-29 | allow | Dev | Sanctus
    """
  with_tool(() => {
    expect list_with(register_text, rulings_text) == printed("""
      To sing a piece: at least 2 rehearsals of it, and 75% of those called to.

      Gloria: 3 of 3 may sing
        yes  soprano  Ann Lee   attended 2 of 3, below 75%, but allowed; missed 2026-09-21; not in the choir for 2
        yes  alto     Ann Park  attended 3 of 4; missed 2026-09-24; made up 2026-09-07; excused 2026-09-21
        yes  bass     Dev       attended 3 of 3; made up 2026-09-14; not in the choir for 1; not called to 1

      Sanctus: 0 of 3 may sing
        no  soprano  Ann Lee   attended 0 of 0, needs at least 2
        no  alto     Ann Park  attended 0 of 0, needs at least 2
        no  bass     Dev       attended 0 of 0, needs at least 2

      Not counted for or against anyone:
        2026-09-23 (line 11): 2 marks for 3 singers

      Worth checking:
        2026-09-15 (line 7): Ann Lee is taken for a newcomer, though that name was used before
        2026-09-22 (line 10): Dev is taken for the singer who left at line 8

      Rulings not used:
        2026-09-29 (line 5): no absence to excuse
        2026-09-29 (line 6): no mark of present

      Checked 6 evenings against the old reader.
      """)
  })
}

test "rulings keep to the dates, and are pointed out whatever --piece says" with scenarios {
  register_text = """
    2026-01-05 | join | Ann | soprano
    2026-01-05 | join | Bea | alto
    2026-01-05 | join | Cy | tenor
    2026-01-12 | rehearsal | all | Gloria; Sanctus | PAP
    2026-09-07 | rehearsal | all | Gloria; Kyrie | APP
    2026-09-14 | rehearsal | all | Gloria | PAA
    2026-09-15 | leave | Cy
    2026-09-21 | rehearsal | all | Gloria | PA
    2026-10-05 | rehearsal | all | Gloria | PP
    """
  rulings_text = """
    2026-01-13 | allow | Bea | Gloria
    2026-01-13 | makeup | Bea | Requiem
    2026-08-20 | excuse | Ann | 2026-09-01 | 2026-09-10
    2026-08-20 | limits | Gloria | 1 | 70
    2026-09-14 | makeup | Cy | Gloria
    2026-09-14 | makeup | Cy | Kyrie
    2026-09-30 | makeup | Bea | Gloria
    2026-09-30 | allow | Bea | Sanctus
    2026-10-01 | makeup | Bea | Gloria
    2026-10-01 | limits | Gloria | 1 | 0
    2026-10-01 | allow | Nobody | Gloria
    """
  with_tool(() => {
    expect list_with(
      register_text,
      rulings_text,
      "--since 2026-09-01 --concert 2026-09-30 --piece Gloria",
    )
      == printed("""
        To sing a piece: at least 2 rehearsals of it, and 75% of those called to.

        Gloria: 1 of 2 may sing (at least 1 rehearsal, and 70%)
          yes  soprano  Ann  attended 2 of 2; excused 2026-09-07
          no   alto     Bea  attended 2 of 3, below 70%; missed 2026-09-21; made up 2026-09-14

        Also rehearsed: Kyrie

        Rulings not used:
          2026-09-14 (line 6): no absence to make up
          2026-09-30 (line 8): no rehearsal of Sanctus

        Ignored after the concert:
          2026-10-05 (line 9) and below
          2026-10-01 (rulings line 9) and below

        Checked 3 evenings against the old reader.
        """)
  })
}

// --- Mistakes ---

test "rulings that can't be read are refused, and an empty file changes nothing" with scenarios {
  with_tool(() => {
    write_file("latin", [u8(0xeb)])
    write_file("empty", "")
    expect run_command("list autumn --rulings x") == refused(2, "\"x\": no such file or folder")
    expect run_command("list autumn --rulings latin").exit_code == 2
    expect run_command("list autumn --rulings empty") == run_command("list autumn")
    expect run_command("evening autumn 2026-09-07 --rulings empty").exit_code == 2
  })
}

test "a ruling before --since still has to name someone on that day's roster" with scenarios {
  register_text = """
    2026-09-01 | join | Ann Lee | soprano
    2026-09-07 | rehearsal | all | Gloria | P
    2026-09-10 | rename | Ann Lee | Ann Park
    2026-09-14 | rehearsal | all | Gloria | A
    """
  rulings_text = """
    2026-09-09 | allow | Ann Lee | Gloria
    2026-09-10 | allow | Ann Lee | Gloria
    """
  with_tool(() => {
    expect list_with(register_text, rulings_text, "--since 2026-09-12")
      == refused(1, "rulings line 2: nobody on the roster has that name")
  })
}

test "a ruling after --concert still has to be well formed" with scenarios {
  register_text = """
    2026-09-01 | join | Ann Lee | soprano
    2026-09-07 | rehearsal | all | Gloria | P
    2026-09-10 | rename | Ann Lee | Ann Park
    2026-09-14 | rehearsal | all | Gloria | A
    """
  rulings_text = """
    2026-09-15 | makeup | Ann Park | Gloria
    2026-10-01 | excuse | Ann Park | 2026-10-12 | 2026-10-05
    """
  with_tool(() => {
    expect list_with(register_text, rulings_text, "--concert 2026-09-30")
      == refused(1, "rulings line 2: the first day is after the last")
  })
}

test "a mistake in the register is named before one in the rulings" with scenarios {
  register_text = """
    2026-09-01 | join | Ann | soprano
    2026-09-01 | join | Bea | alto
    2026-09-07 | rehearsal | all | Gloria | PA
    2026-09-08 | move | Bea | alto
    """
  rulings_text = "2026-09-09 | limits | Gloria | 1 | 50%\n"
  with_tool(() => {
    expect list_with(register_text, rulings_text)
      == refused(1, "line 4: that singer is already in that section")
  })
}
