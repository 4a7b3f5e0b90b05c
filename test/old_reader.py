#!/usr/bin/env python3
"""Tests the older Python reader by itself."""
import itertools
import subprocess
import sys
import unittest
from pathlib import Path

LEGACY = Path(__file__).resolve().parent.parent / "legacy"
sys.dont_write_bytecode = True
sys.path.insert(0, str(LEGACY))
from register_reader import Register, RegisterError, attendance

FOUNDERS = """\
2026-09-01 | join | Tom | tenor
2026-09-01 | join | Sue | soprano
2026-09-01 | join | Ann | soprano
"""


def last_evening(*lines):
    """Reads the last of these lines, which follow the founders' and are all on one date."""
    text = FOUNDERS + "".join(f"2026-09-07 | {line}\n" for line in lines)
    return Register(text).read_evening(3 + len(lines))


def names_after(*changes):
    return [name for name, _ in last_evening(*changes, "rehearsal | all | |").roster]


class ReaderTest(unittest.TestCase):
    def test_marks_are_in_roster_order(self):
        self.assertEqual(
            attendance(last_evening("rehearsal | all | Gloria | PAP")),
            [("Sue", "soprano", "P"), ("Ann", "soprano", "A"), ("Tom", "tenor", "P")],
        )

    def test_changes_move_positions(self):
        self.assertEqual(names_after("join | Al | alto"), ["Sue", "Ann", "Al", "Tom"])
        self.assertEqual(names_after("leave | Sue"), ["Ann", "Tom"])
        self.assertEqual(names_after("move | Sue | tenor"), ["Ann", "Tom", "Sue"])
        self.assertEqual(names_after("rename | Sue | Zoe"), ["Zoe", "Ann", "Tom"])
        self.assertEqual(names_after("leave | Sue", "join | Sue | soprano"), ["Ann", "Sue", "Tom"])

    def test_a_later_change_leaves_an_evening_alone(self):
        text = FOUNDERS + "2026-09-07 | rehearsal | all | | PPP\n2026-09-07 | leave | Sue\n"
        self.assertEqual(len(attendance(Register(text).read_evening(4))), 3)

    def test_the_wrong_number_of_marks_gives_no_attendance(self):
        for marks in ["", "PP", "PPPP"]:
            self.assertIsNone(attendance(last_evening(f"rehearsal | all | Gloria | {marks}")))

    def test_mistakes_name_their_line(self):
        for line in [
            "join | Sue | alto", "join | Al | treble", "join | | alto", "leave | Al", "leave",
            "move | Sue | soprano", "rename | Sue | Ann", "rehearsal | all | Gloria | PXP", "tea",
        ]:
            with self.assertRaisesRegex(RegisterError, "^line 4: ", msg=line):
                names_after(line)
        for date in ["2026-08-31", "2026-09-31", "20260907"]:
            with self.assertRaisesRegex(RegisterError, "^line 4: ", msg=date):
                Register(f"{FOUNDERS}{date} | leave | Sue")

    def test_what_an_editor_may_show_as_two_lines_is_never_read_as_one(self):
        kinds = ["leave | Sue", "rename | Sue | Zoe", "join | Al | alto", "rehearsal | all | Gloria | PPP"]
        lines = ["# A comment", *(f"2026-09-07 | {kind}" for kind in kinds)]
        for parts in itertools.product(lines, "\r\v\f\x85\u2028\u2029", lines):
            with self.subTest(parts), self.assertRaisesRegex(RegisterError, "^line 4: "):
                Register(FOUNDERS + "".join(parts))

    def test_the_command_prints_one_date(self):
        Path("register").write_text(FOUNDERS + "2026-09-07 | rehearsal | tenor | Gloria | AAP\n")
        command = [sys.executable, LEGACY / "register_reader.py", "register", "2026-09-07"]
        self.assertEqual(
            subprocess.check_output(command, text=True),
            "2026-09-07 (tenor): Gloria\n  A Sue (soprano)\n  A Ann (soprano)\n  P Tom (tenor)\n",
        )


unittest.main()
