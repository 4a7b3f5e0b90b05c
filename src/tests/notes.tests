// The notes below the pieces. dress.tests has the one above them.
import server/scenarios
import ./helpers { autumn, list_of, list_with, on_one_day, printed, three_glorias, with_tool }

// --- Also rehearsed ---

test "nothing is also rehearsed if --piece names every piece" with scenarios {
  register_text = """
    2026-09-01 | join | Ann | soprano
    2026-09-07 | rehearsal | all | Gloria; Kyrie | P
    2026-09-14 | rehearsal | all | Gloria | P
    """
  with_tool(() => {
    expect list_of(register_text, "--piece Kyrie --piece Gloria") == printed("""
      To sing a piece: at least 2 rehearsals of it, and 75% of those called to.

      Kyrie: 0 of 1 may sing
        no  soprano  Ann  attended 1 of 1, needs at least 2

      Gloria: 1 of 1 may sing
        yes  soprano  Ann  attended 2 of 2

      Checked 2 evenings against the old reader.
      """)
  })
}

test "a title that --piece leaves out is named as it was first spelled, and is safe to show"
    with scenarios {
  text = "2026-09-07|rehearsal|all|Glorai; B\u{1b}[2J|\n2026-09-14|rehearsal|all|Gloria; GLORAI|"
  with_tool(() => {
    list = list_of(text, "--piece gloria").stdout
    expect list.contains("\n\nAlso rehearsed: Glorai; B\u{fffd}[2J\n\nChecked 2 evenings")
  })
}

// --- Worth checking ---

test "a rehearsal that may repeat one above it is pointed out, and both count" with scenarios {
  register_text = """
    2026-09-01 | join | Ann | soprano
    2026-09-01 | join | Bea | alto
    2026-09-07 | rehearsal | all | Gloria | PA
    2026-09-07 | rehearsal | all | Gloria | PP
    2026-09-07 | rehearsal | alto | Kyrie; GLORIA | AP
    """
  with_tool(() => {
    expect list_of(register_text) == printed("""
      To sing a piece: at least 2 rehearsals of it, and 75% of those called to.

      Gloria: 1 of 2 may sing
        yes  soprano  Ann  attended 2 of 2; not called to 1
        no   alto     Bea  attended 2 of 3, below 75%; missed 2026-09-07

      Kyrie: 0 of 2 may sing
        no  soprano  Ann  attended 0 of 0, needs at least 2; not called to 1
        no  alto     Bea  attended 1 of 1, needs at least 2

      Worth checking:
        2026-09-07 (line 4): may repeat line 3, and both count
        2026-09-07 (line 5): may repeat line 3, and both count

      Checked 3 evenings against the old reader.
      """)
  })
}

test "another section's, another day's or a miscounted rehearsal is no repeat" with scenarios {
  register_text = """
    2026-09-01 | join | Ann | soprano
    2026-09-01 | join | Dev | bass
    2026-09-07 | rehearsal | all | Gloria | P
    2026-09-07 | rehearsal | soprano, alto | Gloria | PA
    2026-09-07 | rehearsal | tenor, bass | Gloria | AP
    2026-09-07 | rehearsal | all | Kyrie | PA
    2026-09-07 | rehearsal | all | Kyrie | PAP
    2026-09-08 | rehearsal | all | Kyrie | PA
    """
  with_tool(() => {
    expect list_of(register_text, "--minimum 1") == printed("""
      To sing a piece: at least 1 rehearsal of it, and 75% of those called to.

      Gloria: 2 of 2 may sing
        yes  soprano  Ann  attended 1 of 1; not called to 1
        yes  bass     Dev  attended 1 of 1; not called to 1

      Kyrie: 1 of 2 may sing
        yes  soprano  Ann  attended 2 of 2
        no   bass     Dev  attended 0 of 2, needs at least 1; missed 2026-09-07, 2026-09-08

      Not counted for or against anyone:
        2026-09-07 (line 3): 1 mark for 2 singers
        2026-09-07 (line 7): 3 marks for 2 singers

      Checked 6 evenings against the old reader.
      """)
  })
}

test "a join that brings a former singer back names the line where they last left" with scenarios {
  register_text = """
    2026-09-01 | join | Sam Lee | soprano
    2026-09-07 | rehearsal | all | Gloria | P
    2026-09-08 | leave | Sam Lee
    2026-09-10 | join | Sam Lee | soprano
    2026-09-14 | rehearsal | all | Gloria | P
    2026-09-15 | leave | Sam Lee
    2026-09-20 | join | Sam Lee | bass
    """
  with_tool(() => {
    expect list_of(register_text) == printed("""
      To sing a piece: at least 2 rehearsals of it, and 75% of those called to.

      Gloria: 1 of 1 may sing
        yes  bass  Sam Lee  attended 2 of 2

      Worth checking:
        2026-09-10 (line 4): Sam Lee is taken for the singer who left at line 3
        2026-09-20 (line 7): Sam Lee is taken for the singer who left at line 6

      Checked 2 evenings against the old reader.
      """)
  })
}

test "a newcomer under a name that was used is pointed out, in order among the repeats"
    with scenarios {
  register_text = """
    2026-09-01 | join | Ann Lee | soprano
    2026-09-01 | join | Bea Ortiz | alto
    2026-09-07 | rehearsal | all | Gloria | PP
    2026-09-08 | leave | Ann Lee
    2026-09-08 | rename | Bea Ortiz | Bea Park
    2026-09-09 | leave | Bea Park
    2026-09-10 | join | ann  lee | soprano
    2026-09-14 | rehearsal | all | Gloria | P
    2026-09-14 | rehearsal | all | Gloria | P
    2026-09-15 | join | Bea Ortiz | alto
    """
  with_tool(() => {
    expect list_of(register_text) == printed("""
      To sing a piece: at least 2 rehearsals of it, and 75% of those called to.

      Gloria: 1 of 2 may sing
        yes  soprano  ann lee    attended 2 of 2; not in the choir for 1
        no   alto     Bea Ortiz  attended 0 of 0, needs at least 2; not in the choir for 3

      Worth checking:
        2026-09-10 (line 7): ann lee is taken for a newcomer, though that name was used before
        2026-09-14 (line 9): may repeat line 8, and both count
        2026-09-15 (line 10): Bea Ortiz is taken for a newcomer, though that name was used before

      Checked 3 evenings against the old reader.
      """)
  })
}

test "only a join in the dates gets a note, though the name was used before them" with scenarios {
  register_text = """
    2026-01-05 | join | Ann | soprano
    2026-01-05 | join | Cy | tenor
    2026-01-12 | rehearsal | all | Gloria | PP
    2026-01-12 | rehearsal | all | Gloria | PP
    2026-02-01 | leave | Ann
    2026-02-01 | leave | Cy
    2026-08-31 | join | Ann | soprano
    2026-09-01 | join | CY | tenor
    2026-09-07 | rehearsal | all | Gloria | PP
    2026-09-08 | leave | CY
    2026-10-01 | join | Cy | tenor
    """
  with_tool(() => {
    expect list_of(register_text, "--since 2026-09-01 --concert 2026-09-30") == printed("""
      To sing a piece: at least 2 rehearsals of it, and 75% of those called to.

      Gloria: 0 of 1 may sing
        no  soprano  Ann  attended 1 of 1, needs at least 2

      Worth checking:
        2026-09-01 (line 8): CY is taken for a newcomer, though that name was used before

      Ignored after the concert:
        2026-10-01 (line 11) and below

      Checked 1 evening against the old reader.
      """)
  })
}

test "a name in a note is tidied and safe to show" with scenarios {
  lines = ["join|A \u{1b}[2J|alto", "rehearsal|all|Gloria|P", "leave|A \u{1b}[2J"]
  rejoin = "join|{each("A", "a")}\u{a0}\u{1b}[2J|bass"
  with_tool(() => {
    list = list_of(on_one_day(lines) + on_one_day([rejoin])).stdout
    expect list.contains(" \u{fffd}[2J is taken for") and not list.contains("\u{1b}")
  })
}

test "a make-up that may repeat one above it is pointed out, and both count" with scenarios {
  register_text = """
    2026-09-01 | join | Ann | soprano
    2026-09-01 | join | Bea | alto
    2026-09-07 | rehearsal | all | Gloria | PP
    2026-09-14 | rehearsal | all | Gloria | PA
    2026-09-21 | rehearsal | all | Gloria | PA
    """
  with_tool(() => {
    expect list_with(register_text, "2026-10-06 | makeup | Bea | Gloria\n".repeat(2)) == printed("""
      To sing a piece: at least 2 rehearsals of it, and 75% of those called to.

      Gloria: 2 of 2 may sing
        yes  soprano  Ann  attended 3 of 3
        yes  alto     Bea  attended 3 of 3; made up 2026-09-14, 2026-09-21

      Worth checking:
        2026-10-06 (rulings line 2): may repeat rulings line 1, and both count

      Checked 3 evenings against the old reader.
      """)
  })
}

test "a repeated make-up is pointed out after its singer has left, and only if it's used"
    with scenarios {
  register_text = """
    {three_glorias}
    2026-09-28 | rehearsal | all | Gloria | PA
    2026-10-05 | rehearsal | all | Gloria | PA
    2026-10-07 | leave | Bea
    """
  with_tool(() => {
    expect list_with(register_text, "2026-10-06 | makeup | Bea | Gloria\n".repeat(3)) == printed("""
      To sing a piece: at least 2 rehearsals of it, and 75% of those called to.

      Gloria: 1 of 1 may sing
        yes  soprano  Ann  attended 5 of 5

      Worth checking:
        2026-10-06 (rulings line 2): may repeat rulings line 1, and both count

      Rulings not used:
        2026-10-06 (line 3): no absence to make up

      Checked 5 evenings against the old reader.
      """)
  })
}

// --- Rulings not used ---

test "the title in a ruling that wasn't used is tidied and safe to show" with scenarios {
  with_tool(() => {
    list = list_with(autumn.utf8_lossy(), "2026-09-07|limits|A\u{a0} b\u{1b}[2J|1|0").stdout
    expect list.contains("\n  2026-09-07 (line 1): no rehearsal of A b\u{fffd}[2J\n\nChecked")
  })
}

test "an evening with no pieces has no absence to excuse" with scenarios {
  lines = ["join | Ann | alto", "rehearsal | all | Gloria | P", "rehearsal | all | | A"]
  excuse = "excuse | Ann | 0000-01-01 | 9999-12-31"
  with_tool(() => {
    list = list_with(on_one_day(lines), on_one_day([excuse])).stdout
    expect list.contains("(line 1): no absence to excuse\n")
  })
}

test "misspelled limits from before --since are pointed out, but not an earlier season's"
    with scenarios {
  register_text = """
    2026-01-05 | join | Ann | soprano
    2026-01-12 | rehearsal | all | Requiem | P
    2026-09-01 | join | Bea | alto
    2026-09-07 | rehearsal | all | Gloria | PP
    2026-09-14 | rehearsal | all | Gloria | PP
    2026-09-21 | rehearsal | all | Gloria | PP
    """
  rulings_text = """
    2026-01-06 | limits | requiem | 3 | 50
    2026-01-20 | makeup | Ann | Reqiuem
    2026-08-25 | limits | Glorai | 4 | 75
    """
  with_tool(() => {
    expect list_with(register_text, rulings_text, "--since 2026-09-01") == printed("""
      To sing a piece: at least 2 rehearsals of it, and 75% of those called to.

      Gloria: 2 of 2 may sing
        yes  soprano  Ann  attended 3 of 3
        yes  alto     Bea  attended 3 of 3

      Rulings not used:
        2026-08-25 (line 3): no rehearsal of Glorai

      Checked 3 evenings against the old reader.
      """)
  })
}

test "early limits need any rehearsal up to the concert, and later ones one in the dates"
    with scenarios {
  register_text = """
    2026-01-12 | rehearsal | all | Miscounted | PPP
    {three_glorias}
    2026-10-18 | rehearsal | all | Too late | PP
    """
  rulings_text = """
    2026-08-31 | limits | Miscounted | 1 | 0
    2026-08-31 | limits | Too late | 1 | 0
    2026-08-31 | limits | GLORIA | 1 | 0
    2026-09-01 | limits | Miscounted | 1 | 0
    """
  with_tool(() => {
    answer = list_with(register_text, rulings_text, "--since 2026-09-01 --concert 2026-10-17")
    expect answer.stdout.contains("""
      Rulings not used:
        2026-08-31 (line 2): no rehearsal of Too late
        2026-09-01 (line 4): no rehearsal of Miscounted

      Ignored after the concert:
      """)
  })
}

// --- Ignored after the concert ---

test "a rehearsal whose year is mistyped stays ignored, but doesn't vanish" with scenarios {
  register_text = """
    {three_glorias}
    2026-09-28 | rehearsal | all | Gloria | PA
    2062-10-05 | rehearsal | all | Gloria | PA
    """
  with_tool(() => {
    expect list_of(register_text, "--concert 2026-10-17") == printed("""
      To sing a piece: at least 2 rehearsals of it, and 75% of those called to.

      Gloria: 2 of 2 may sing
        yes  soprano  Ann  attended 4 of 4
        yes  alto     Bea  attended 3 of 4; missed 2026-09-28

      Ignored after the concert:
        2062-10-05 (line 7) and below

      Checked 4 evenings against the old reader.
      """)
  })
}

test "a file that has only comments and blank lines after the concert has no row" with scenarios {
  concert = "--concert 2026-09-21"
  text = "{three_glorias}\n\n# 2026-09-28 | leave | Ann\n"
  limits = "2026-09-21 | limits | Gloria | 1 | 0\n\n# Later\n"
  with_tool(() => {
    plain = list_with(text, limits, concert)
    expect plain.exit_code == 0 and not plain.stdout.contains("Ignored")
    expect list_with(text, "{limits}9999-12-31 | limits | Gloria | 9 | 0", concert).stdout.contains(
      "\n\nIgnored after the concert:\n  9999-12-31 (rulings line 4) and below\n\nChecked"
    )
  })
}

// --- Several kinds together ---

test "the notes keep to the dates, and a repeat is pointed out whatever --piece says"
    with scenarios {
  register_text = """
    2026-09-01 | join | Ann | soprano
    2026-09-02 | rehearsal | all | Sanctus | P
    2026-09-07 | rehearsal | all | Gloria; Kyrie | P
    2026-09-14 | rehearsal | all | Glorai; KYRIE | A
    2026-09-21 | rehearsal | all | Gloria | P
    2026-09-21 | rehearsal | all | Kyrie | P
    2026-09-21 | rehearsal | all | Kyrie | P
    2026-09-28 | rehearsal | all | Ave verum | PP
    2026-10-05 | rehearsal | all | Credo | P
    """
  with_tool(() => {
    expect list_of(register_text, "--piece gloria --since 2026-09-07 --concert 2026-09-30")
      == printed("""
        To sing a piece: at least 2 rehearsals of it, and 75% of those called to.

        Gloria: 1 of 1 may sing
          yes  soprano  Ann  attended 2 of 2

        Also rehearsed: Kyrie; Glorai; Ave verum

        Not counted for or against anyone:
          2026-09-28 (line 8): 2 marks for 1 singer

        Worth checking:
          2026-09-21 (line 7): may repeat line 6, and both count

        Ignored after the concert:
          2026-10-05 (line 9) and below

        Checked 6 evenings against the old reader.
        """)
  })
}

test "the notes on both files come in order, whatever --piece says" with scenarios {
  register_text = """
    2026-09-01 | join | Ann | soprano
    2026-09-01 | join | Bea | alto
    2026-09-07 | rehearsal | all | Gloria; Kyrie | PP
    2026-09-14 | rehearsal | all | Gloria; Kyrie | AA
    2026-09-21 | rehearsal | all | Gloria | PA
    2026-09-28 | rehearsal | all | Gloria; Kyrie | PA
    2026-10-17 | rehearsal | all | Kyrie | PP
    2026-10-17 | rehearsal | all | Kyrie | PP
    # After the concert.
    2026-10-18 | leave | Bea
    2026-10-19 | rehearsal | all | Kyrie | P
    """
  rulings_text = """
    2026-10-06 | makeup | Bea | Gloria
    2026-10-06 | makeup | Ann | Gloria
    2026-10-06 | makeup | Bea | Kyrie
    2026-10-06 | makeup | Bea | GLORIA
    2026-10-06 | makeup | Bea | Gloria
    2026-10-06 | makeup | Ann | Gloria
    2026-10-07 | makeup | Bea | Kyrie
    2062-10-08 | allow | Ann | Kyrie
    """
  with_tool(() => {
    expect list_with(register_text, rulings_text, "--piece Kyrie --concert 2026-10-17")
      == printed("""
        To sing a piece: at least 2 rehearsals of it, and 75% of those called to.

        Kyrie: 2 of 2 may sing
          yes  soprano  Ann  attended 4 of 5; missed 2026-09-14
          yes  alto     Bea  attended 5 of 5; made up 2026-09-14, 2026-09-28

        Also rehearsed: Gloria

        Worth checking:
          2026-10-17 (line 8): may repeat line 7, and both count
          2026-10-06 (rulings line 4): may repeat rulings line 1, and both count
          2026-10-06 (rulings line 5): may repeat rulings line 1, and both count

        Rulings not used:
          2026-10-06 (line 6): no absence to make up

        Ignored after the concert:
          2026-10-18 (line 10) and below
          2062-10-08 (rulings line 8) and below

        Checked 6 evenings against the old reader.
        """)
  })
}

test "of the rulings before --since, only limits are pointed out" with scenarios {
  register_text = """
    2026-09-01 | join | Ann | soprano
    2026-09-01 | join | Bea | alto
    2026-09-07 | rehearsal | all | Gloria | AA
    2026-09-14 | rehearsal | all | Gloria | PP
    2026-09-21 | rehearsal | all | Gloria | AA
    2026-09-28 | rehearsal | all | Gloria | AA
    2026-09-29 | rename | Bea | Bea Park
    """
  rulings_text = """
    2026-09-08 | makeup | Ann | Gloria
    2026-09-08 | makeup | Ann | Gloria
    2026-09-08 | limits | Glorai | 1 | 0
    2026-09-29 | makeup | Bea Park | Gloria
    2026-09-29 | makeup | Bea Park | gloria
    2026-09-29 | makeup | Bea Park | Gloria
    2026-09-30 | excuse | Bea Park | 2026-09-21 | 2026-09-28
    2026-09-30 | excuse | Ann | 2026-09-07 | 2026-09-07
    """
  with_tool(() => {
    expect list_with(register_text, rulings_text, "--since 2026-09-10") == printed("""
      To sing a piece: at least 2 rehearsals of it, and 75% of those called to.

      Gloria: 1 of 2 may sing
        no   soprano  Ann       attended 1 of 3, needs at least 2; missed 2026-09-21, 2026-09-28
        yes  alto     Bea Park  attended 3 of 3; made up 2026-09-21, 2026-09-28

      Worth checking:
        2026-09-29 (rulings line 5): may repeat rulings line 4, and both count

      Rulings not used:
        2026-09-08 (line 3): no rehearsal of Glorai
        2026-09-29 (line 6): no absence to make up
        2026-09-30 (line 8): no absence to excuse

      Checked 3 evenings against the old reader.
      """)
  })
}
