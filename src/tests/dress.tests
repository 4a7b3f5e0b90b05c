// `--dress`: which day it takes, whom it bars, and the pieces that its day lacks.
import server/scenarios { CommandResult, run_command, write_file }
import ./helpers { last_row, list_of, list_with, printed, refused, three_glorias, with_tool }

const gloria_and_kyrie = """
  2026-09-01 | join | Ann | soprano
  2026-09-01 | join | Bea | alto
  2026-09-01 | join | Cy | tenor
  2026-09-01 | join | Dev | bass
  2026-09-07 | rehearsal | all | Gloria; Kyrie | PPPA
  2026-09-14 | rehearsal | all | Gloria; Kyrie | PPAA
  2026-09-21 | rehearsal | all | Gloria | PPPP
  2026-10-12 | rehearsal | all | Gloria | PAAA
  """

// Lists with the dress rehearsal on 2026-10-12, and with that day's rehearsals below `above`.
fn dress_list(above: Str, rehearsals: [Str], options: Str = "") -> CommandResult {
  dress_day = rehearsals.map(fields => "2026-10-12 | rehearsal | {fields}\n").join("")
  list_of("{above}\n{dress_day}", "--dress 2026-10-12 {options}")
}

// Returns the verdict of an alto who has rehearsed enough, if these are the dress day's rehearsals.
fn verdict_after(rehearsals: [Str]) -> Text {
  above = "2026-09-01 | join | Ann | alto\n2026-09-07 | rehearsal | all | Gloria | P"
  row = last_row(dress_list(above, rehearsals, "--minimum 1 --percent 0"))
  row.words().first() else panic("it has a verdict")
}

// --- Which day it takes ---

test "--dress needs a day that has a rehearsal" with scenarios {
  with_tool(() => {
    write_file("r", gloria_and_kyrie)

    // The last two would be refused anyway, with a message that doesn't mention the dress.
    options = each("", "--piece Credo", "--since 2026-10-11 --concert 2026-10-11")
    expect run_command("list r --dress 2026-10-11 {options}")
      == refused(2, "there's no rehearsal on 2026-10-11 to be the dress rehearsal")
  })
}

test "--dress has to be in the dates, and may be at either end of them" with scenarios {
  with_tool(() => {
    write_file("r", gloria_and_kyrie)
    dress = "list r --dress 2026-10-12"
    expect run_command("{dress} {each("--concert 2026-10-10", "--since 2026-10-13")}")
      == refused(2, "the dress rehearsal on 2026-10-12 is before --since or after --concert")
    expect run_command("{dress} --since 2026-10-12 --concert 2026-10-12").exit_code == 0
  })
}

test "--dress takes a date, is only for list, and is in the help" with scenarios {
  with_tool(() => {
    answer = run_command("list autumn --dress {each("Monday", "2026-02-30", "")}")
    expect answer.exit_code == 2 and answer.stdout == ""
    expect answer.stderr.lines()[0].contains("--dress")
    expect run_command("evening autumn 2026-09-07 --dress 2026-09-07").exit_code == 2
    expect run_command("list --help").stdout.contains("--dress DATE")
  })
}

// --- Whom it bars ---

test "a singer who reaches both limits is still barred by the dress rehearsal" with scenarios {
  with_tool(() => {
    expect run_command("list autumn --dress 2026-10-05 --piece 'Ave verum'") == printed("""
      To sing a piece: at least 2 rehearsals of it, and 75% of those called to.
      The dress rehearsal on 2026-10-05 is compulsory for its pieces.

      Ave verum: 3 of 5 may sing
        yes  soprano  Eve Novak  attended 3 of 4; missed 2026-09-14
        no   alto     Bea Ortiz  attended 3 of 4, missed the dress rehearsal; missed 2026-10-05
        yes  alto     Ann Park   attended 4 of 4
        yes  tenor    Finn Berg  attended 2 of 2; not in the choir for 2
        no   bass     Dev Rao    attended 2 of 4, below 75%; missed 2026-09-07, 2026-10-12

      Also rehearsed: Gloria

      Not counted for or against anyone:
        2026-09-28 (line 12): 4 marks for 5 singers

      Checked 6 evenings against the old reader.
      """)
  })
}

test "whoever missed the dress rehearsal may not sing its pieces" with scenarios {
  with_tool(() => {
    expect list_of(gloria_and_kyrie, "--dress 2026-10-12") == printed("""
      To sing a piece: at least 2 rehearsals of it, and 75% of those called to.
      The dress rehearsal on 2026-10-12 is compulsory for its pieces.
      That day has no counted rehearsal of: Kyrie

      Gloria: 1 of 4 may sing
        yes  soprano  Ann  attended 4 of 4
        no   alto     Bea  attended 3 of 4, missed the dress rehearsal; missed 2026-10-12
        no   tenor    Cy   attended 2 of 4, below 75%, missed the dress rehearsal; missed 2026-09-14, 2026-10-12
        no   bass     Dev  attended 1 of 4, needs at least 2, missed the dress rehearsal; missed 2026-09-07, 2026-09-14, 2026-10-12

      Kyrie: 2 of 4 may sing
        yes  soprano  Ann  attended 2 of 2
        yes  alto     Bea  attended 2 of 2
        no   tenor    Cy   attended 1 of 2, needs at least 2; missed 2026-09-14
        no   bass     Dev  attended 0 of 2, needs at least 2; missed 2026-09-07, 2026-09-14

      Checked 4 evenings against the old reader.
      """)
  })
}

test "an excuse, a make-up or lower limits let nobody off the dress rehearsal" with scenarios {
  rulings_text = """
    2026-10-13 | excuse | Bea | 2026-10-12 | 2026-10-12
    2026-10-13 | makeup | Cy | Gloria
    2026-10-13 | makeup | Cy | Gloria
    2026-10-13 | limits | Gloria | 1 | 0
    """
  with_tool(() => {
    expect list_with(gloria_and_kyrie, rulings_text, "--dress 2026-10-12 --piece Gloria")
      == printed("""
        To sing a piece: at least 2 rehearsals of it, and 75% of those called to.
        The dress rehearsal on 2026-10-12 is compulsory for its pieces.

        Gloria: 1 of 4 may sing (at least 1 rehearsal, and 0%)
          yes  soprano  Ann  attended 4 of 4
          no   alto     Bea  attended 3 of 3, missed the dress rehearsal; excused 2026-10-12
          no   tenor    Cy   attended 4 of 4, missed the dress rehearsal; made up 2026-09-14, 2026-10-12
          no   bass     Dev  attended 1 of 4, missed the dress rehearsal; missed 2026-09-07, 2026-09-14, 2026-10-12

        Also rehearsed: Kyrie

        Worth checking:
          2026-10-13 (rulings line 3): may repeat rulings line 2, and both count

        Checked 4 evenings against the old reader.
        """)
  })
}

test "an allowance lets a singer off the dress rehearsal, given a mark of present" with scenarios {
  register_text = """
    2026-09-01 | join | Ann | soprano
    2026-09-01 | join | Bea | alto
    2026-09-01 | join | Cy | tenor
    2026-09-01 | join | Dev | bass
    2026-09-07 | rehearsal | all | Gloria | PPPA
    2026-09-14 | rehearsal | all | Gloria | PPAA
    2026-09-21 | rehearsal | all | Gloria | PPPA
    2026-10-12 | rehearsal | all | Gloria | PAAA
    """
  rulings_text = """
    2026-10-13 | allow | Ann | Gloria
    2026-10-13 | allow | Bea | Gloria
    2026-10-13 | allow | Cy | Gloria
    2026-10-13 | allow | Dev | Gloria
    """
  with_tool(() => {
    expect list_with(register_text, rulings_text, "--dress 2026-10-12") == printed("""
      To sing a piece: at least 2 rehearsals of it, and 75% of those called to.
      The dress rehearsal on 2026-10-12 is compulsory for its pieces.

      Gloria: 3 of 4 may sing
        yes  soprano  Ann  attended 4 of 4
        yes  alto     Bea  attended 3 of 4, missed the dress rehearsal, but allowed; missed 2026-10-12
        yes  tenor    Cy   attended 2 of 4, below 75%, missed the dress rehearsal, but allowed; missed 2026-09-14, 2026-10-12
        no   bass     Dev  attended 0 of 4, needs at least 2, missed the dress rehearsal; missed 2026-09-07, 2026-09-14, 2026-09-21, 2026-10-12

      Rulings not used:
        2026-10-13 (line 4): no mark of present

      Checked 4 evenings against the old reader.
      """)
  })
}

test "one of the day's rehearsals of a piece is enough, but not one of another piece"
    with scenarios {
  register_text = """
    2026-09-01 | join | Ann | soprano
    2026-09-01 | join | Bea | alto
    2026-09-01 | join | Cy | tenor
    2026-09-01 | join | Dev | bass
    2026-09-07 | rehearsal | all | Gloria; Kyrie | PPPP
    2026-10-12 | rehearsal | all | Gloria; Kyrie | PPAA
    2026-10-12 | rehearsal | all | gloria | PAPA
    """
  with_tool(() => {
    expect list_of(register_text, "--dress 2026-10-12 --minimum 1 --percent 0") == printed("""
      To sing a piece: at least 1 rehearsal of it, and 0% of those called to.
      The dress rehearsal on 2026-10-12 is compulsory for its pieces.

      Gloria: 3 of 4 may sing
        yes  soprano  Ann  attended 3 of 3
        yes  alto     Bea  attended 2 of 3; missed 2026-10-12
        yes  tenor    Cy   attended 2 of 3; missed 2026-10-12
        no   bass     Dev  attended 1 of 3, missed the dress rehearsal; missed 2026-10-12, 2026-10-12

      Kyrie: 2 of 4 may sing
        yes  soprano  Ann  attended 2 of 2
        yes  alto     Bea  attended 2 of 2
        no   tenor    Cy   attended 1 of 2, missed the dress rehearsal; missed 2026-10-12
        no   bass     Dev  attended 1 of 2, missed the dress rehearsal; missed 2026-10-12

      Worth checking:
        2026-10-12 (line 7): may repeat line 6, and both count

      Checked 3 evenings against the old reader.
      """)
  })
}

test "missing the dress rehearsal follows a singer, and a later rehearsal doesn't mend it"
    with scenarios {
  register_text = """
    2026-09-01 | join | Ann | soprano
    2026-09-01 | join | Bea | alto
    2026-09-01 | join | Cy | tenor
    2026-09-01 | join | Dev | bass
    2026-09-07 | rehearsal | all | Gloria | PPPP
    2026-09-14 | rehearsal | all | Gloria | PPPP
    2026-10-12 | rehearsal | all | Gloria | APPP
    2026-10-13 | rename | Ann | Ann Park
    2026-10-13 | move | Ann Park | alto
    2026-10-14 | rehearsal | all | Gloria | APPP
    """
  with_tool(() => {
    expect list_of(register_text, "--dress 2026-10-12 --concert 2026-10-17") == printed("""
      To sing a piece: at least 2 rehearsals of it, and 75% of those called to.
      The dress rehearsal on 2026-10-12 is compulsory for its pieces.

      Gloria: 3 of 4 may sing
        yes  alto   Bea       attended 3 of 4; missed 2026-10-14
        no   alto   Ann Park  attended 3 of 4, missed the dress rehearsal; missed 2026-10-12
        yes  tenor  Cy        attended 4 of 4
        yes  bass   Dev       attended 4 of 4

      Checked 4 evenings against the old reader.
      """)
  })
}

// Rule 2. Cy is away, Dev isn't called until he moves, and Eve joins below the rehearsal.
test "nobody misses a dress rehearsal that they weren't in the choir for, or called to"
    with scenarios {
  register_text = """
    2026-09-01 | join | Ann | soprano
    2026-09-01 | join | Cy | alto
    2026-09-01 | join | Dev | bass
    2026-09-07 | rehearsal | all | Gloria | PPP
    2026-10-01 | leave | Cy
    2026-10-12 | rehearsal | soprano, alto | Gloria | AA
    2026-10-12 | join | Eve | soprano
    2026-10-13 | join | Cy | alto
    2026-10-13 | move | Dev | alto
    2026-10-14 | rehearsal | all | Gloria | PPPP
    """
  with_tool(() => {
    expect list_of(register_text, "--dress 2026-10-12 --minimum 1 --percent 50") == printed("""
      To sing a piece: at least 1 rehearsal of it, and 50% of those called to.
      The dress rehearsal on 2026-10-12 is compulsory for its pieces.

      Gloria: 3 of 4 may sing
        no   soprano  Ann  attended 2 of 3, missed the dress rehearsal; missed 2026-10-12
        yes  soprano  Eve  attended 1 of 1; not in the choir for 2
        yes  alto     Cy   attended 2 of 2; not in the choir for 1
        yes  alto     Dev  attended 2 of 2; not called to 1

      Worth checking:
        2026-10-13 (line 8): Cy is taken for the singer who left at line 5

      Checked 3 evenings against the old reader.
      """)
  })
}

// Rule 3.
test "a dress rehearsal with the wrong number of marks neither bars anyone nor lets them off"
    with scenarios {
  miscounted = "all | Gloria | {each("", "AA", "PP")}"
  with_tool(() => {
    expect verdict_after([miscounted]) == "yes"
    expect verdict_after([miscounted, "all | Gloria | P"]) == "yes"
    expect verdict_after([miscounted, "all | Gloria | A"]) == "no"
  })
}

test "sitting in on another section doesn't stand for the dress rehearsal" with scenarios {
  with_tool(() => {
    expect verdict_after(["bass | Gloria | P", "alto | Gloria | A"]) == "no"
    expect verdict_after(["bass | Gloria | A", "alto | Gloria | P"]) == "yes"
  })
}

test "a dress rehearsal with no pieces bars nobody" with scenarios {
  with_tool(() => { expect verdict_after(["all | | A"]) == "yes" })
}

// --- The pieces that its day lacks ---

test "the dress rehearsal needn't have any of the listed pieces" with scenarios {
  with_tool(() => {
    expect list_of(gloria_and_kyrie, "--dress 2026-10-12 --piece Kyrie") == printed("""
      To sing a piece: at least 2 rehearsals of it, and 75% of those called to.
      The dress rehearsal on 2026-10-12 is compulsory for its pieces.
      That day has no counted rehearsal of: Kyrie

      Kyrie: 2 of 4 may sing
        yes  soprano  Ann  attended 2 of 2
        yes  alto     Bea  attended 2 of 2
        no   tenor    Cy   attended 1 of 2, needs at least 2; missed 2026-09-14
        no   bass     Dev  attended 0 of 2, needs at least 2; missed 2026-09-07, 2026-09-14

      Also rehearsed: Gloria

      Checked 4 evenings against the old reader.
      """)
  })
}

test "a dress rehearsal with the wrong number of marks is no counted rehearsal" with scenarios {
  with_tool(() => {
    expect list_of(
      "{three_glorias}\n2026-10-12 | rehearsal | all | Gloria | PAP",
      "--dress 2026-10-12",
    )
      == printed("""
        To sing a piece: at least 2 rehearsals of it, and 75% of those called to.
        The dress rehearsal on 2026-10-12 is compulsory for its pieces.
        That day has no counted rehearsal of: Gloria

        Gloria: 2 of 2 may sing
          yes  soprano  Ann  attended 3 of 3
          yes  alto     Bea  attended 3 of 3

        Not counted for or against anyone:
          2026-10-12 (line 6): 3 marks for 2 singers

        Checked 4 evenings against the old reader.
        """)
  })
}

test "the listed pieces that the dress rehearsal lacks are named as their headings are"
    with scenarios {
  register_text = """
    2026-09-01 | join | Ann | soprano
    2026-09-01 | join | Bea | alto
    2026-09-07 | rehearsal | all | Gloria; Kyrie; Sanctus; Credo | PP
    2026-09-14 | rehearsal | all | Gloria; Kyrie; Sanctus; Credo | PP
    2026-09-21 | rehearsal | all | Gloria; Kyrie; Sanctus; Credo | PP
    2026-10-12 | rehearsal | all | Glorai; KYRIE | PA
    """
  with_tool(() => {
    expect list_of(register_text, "--dress 2026-10-12 --piece sanctus --piece Kyrie --piece gloria")
      == printed("""
        To sing a piece: at least 2 rehearsals of it, and 75% of those called to.
        The dress rehearsal on 2026-10-12 is compulsory for its pieces.
        That day has no counted rehearsal of: Sanctus; Gloria

        Sanctus: 2 of 2 may sing
          yes  soprano  Ann  attended 3 of 3
          yes  alto     Bea  attended 3 of 3

        Kyrie: 1 of 2 may sing
          yes  soprano  Ann  attended 4 of 4
          no   alto     Bea  attended 3 of 4, missed the dress rehearsal; missed 2026-10-12

        Gloria: 2 of 2 may sing
          yes  soprano  Ann  attended 3 of 3
          yes  alto     Bea  attended 3 of 3

        Also rehearsed: Credo; Glorai

        Checked 4 evenings against the old reader.
        """)
  })
}

// In this test and the next, line 2 is the one below the line about the dress rehearsal.
test "a piece that the dress rehearsal lacks is named once, and is safe to show" with scenarios {
  lacks = "That day has no counted rehearsal of:"
  with_tool(() => {
    expect dress_list(three_glorias, ["all | | PA"], "--piece gloria --piece GLORIA").stdout
        .lines()[2]
      == "{lacks} Gloria"
    expect dress_list(three_glorias, ["all | B\u{1b}[2J | P"]).stdout.lines()[2]
      == "{lacks} Gloria; B\u{fffd}[2J"
  })
}

test "one counted rehearsal on the dress day is enough, even if it's one section's" with scenarios {
  counted = "{each("all", "soprano", "bass")} | GLORIA | PA"
  with_tool(() => {
    expect dress_list(three_glorias, [counted]).stdout.lines()[2] == ""
    expect dress_list(three_glorias, ["all | Gloria | P", counted, "all | Gloria | PPP"]).stdout
        .lines()[2]
      == ""
  })
}

test "a piece that's listed twice is named once, and a leave on the concert's day counts"
    with scenarios {
  register_text = """
    2026-09-01 | join | Ann | soprano
    2026-09-01 | join | Bea | alto
    2026-09-07 | rehearsal | all | Gloria | PP
    2026-09-14 | rehearsal | all | Gloria | PP
    2026-10-12 | rehearsal | all | | AA
    2026-10-17 | leave | Bea
    2026-10-18 | leave | Nobody
    """
  with_tool(() => {
    expect list_of(
      register_text,
      "--piece Gloria --piece gloria --dress 2026-10-12 --concert 2026-10-17",
    )
      == printed("""
        To sing a piece: at least 2 rehearsals of it, and 75% of those called to.
        The dress rehearsal on 2026-10-12 is compulsory for its pieces.
        That day has no counted rehearsal of: Gloria

        Gloria: 1 of 1 may sing
          yes  soprano  Ann  attended 2 of 2

        Gloria: 1 of 1 may sing
          yes  soprano  Ann  attended 2 of 2

        Ignored after the concert:
          2026-10-18 (line 7) and below

        Checked 3 evenings against the old reader.
        """)
  })
}
