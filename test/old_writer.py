#!/usr/bin/env python3
"""Tests the older Python writer, as a command."""
import resource
import subprocess
import sys
import unittest
from pathlib import Path
from unittest import mock

LEGACY = Path(__file__).resolve().parent.parent / "legacy"
sys.dont_write_bytecode = True
sys.path.insert(0, str(LEGACY))
import register_writer
from register_reader import Register, attendance

REGISTER = Path("register")
FOUNDERS = "2026-09-01 | join | Tom | tenor\n2026-09-01 | join | Sue | soprano\n"


def start_writer(*arguments, **options):
    command = [sys.executable, "-B", LEGACY / "register_writer.py", REGISTER, *arguments]
    return subprocess.Popen(command, stderr=subprocess.DEVNULL, **options)


def write(*arguments):
    return start_writer(*arguments).wait()


def write_with_room(room, *arguments):
    """Runs the writer as if the disk had room for only this many more bytes."""
    limit = REGISTER.stat().st_size + room
    return start_writer(
        *arguments, preexec_fn=lambda: resource.setrlimit(resource.RLIMIT_FSIZE, (limit, limit))
    ).wait()


class WriterTest(unittest.TestCase):
    def setUp(self):
        REGISTER.write_text(FOUNDERS)

    def test_it_starts_a_register(self):
        REGISTER.unlink()
        self.assertEqual(write("2026-09-01", "join", "Tom", "tenor"), 0)
        self.assertEqual(write("2026-09-01", "join", "Sue", "soprano"), 0)
        self.assertEqual(REGISTER.read_text(), FOUNDERS)

    def test_names_become_marks_in_roster_order(self):
        self.assertEqual(write("2026-09-07", "rehearsal", "tenor", "Gloria; Kyrie", "Tom"), 0)
        added = "2026-09-07 | rehearsal | tenor | Gloria; Kyrie | AP\n"
        self.assertEqual(REGISTER.read_text(), FOUNDERS + added)

    def test_it_ends_an_unfinished_last_line(self):
        REGISTER.write_text(FOUNDERS.rstrip())
        self.assertEqual(write("2026-09-07", "leave", "Tom"), 0)
        self.assertEqual(REGISTER.read_text(), FOUNDERS + "2026-09-07 | leave | Tom\n")

    def test_a_mistake_adds_nothing(self):
        for arguments in [
            ("2026-08-31", "leave", "Tom"),
            ("#2026-09-07", "leave", "Tom"),
            ("2026-09-07", "leave", "Al"),
            ("2026-09-07", "join", "Al | alto"),
            ("2026-09-07", "leave", "Tom\n"),
            ("2026-09-07", "rename", "Tom", "Sue"),
            ("2026-09-07", "rehearsal", "all"),
            ("2026-09-07", "rehearsal", "all", "Gloria", "Al"),
        ]:
            self.assertEqual(write(*arguments), 1, arguments)
            self.assertEqual(REGISTER.read_text(), FOUNDERS)

    def test_a_full_disk_does_not_make_the_wrong_singer_leave(self):
        before = FOUNDERS + "2026-09-01 | join | Tommy | bass\n"
        REGISTER.write_text(before)
        room = len("2026-09-07 | leave | Tom")
        self.assertEqual(write_with_room(room, "2026-09-07", "leave", "Tommy"), 1)
        self.assertEqual(REGISTER.read_text(), before)

    def test_a_line_is_added_whole_or_not_at_all_wherever_the_disk_fills(self):
        for before, fields, added in [
            (FOUNDERS, ["join", "Zoë", "alto"], "2026-09-07 | join | Zoë | alto\n"),
            (FOUNDERS, ["move", "Tom", "bass"], "2026-09-07 | move | Tom | bass\n"),
            (FOUNDERS, ["rename", "Sue", "Zoë"], "2026-09-07 | rename | Sue | Zoë\n"),
            (FOUNDERS, ["rehearsal", "all", "Été", "Tom"], "2026-09-07 | rehearsal | all | Été | AP\n"),
            (FOUNDERS + "# Été", ["leave", "Tom"], "\n2026-09-07 | leave | Tom\n"),
        ]:
            needed = len(added.encode())
            for room in range(needed + 1):
                with self.subTest(added=added, room=room):
                    REGISTER.write_bytes(before.encode())
                    code = write_with_room(room, "2026-09-07", *fields)
                    wanted = (0, before + added) if room == needed else (1, before)
                    self.assertEqual((code, REGISTER.read_bytes()), (wanted[0], wanted[1].encode()))

    # Otherwise a second try would add the rehearsal again, and it would count twice.
    def test_a_line_that_was_not_confirmed_on_the_disk_is_taken_back(self):
        for failure in [OSError, KeyboardInterrupt]:
            with self.subTest(failure), mock.patch("os.fsync", side_effect=[failure, None]):
                REGISTER.write_text(FOUNDERS)
                with self.assertRaises(failure):
                    register_writer.append(REGISTER, "2026-09-07", "rehearsal", "all", "Gloria", "Tom")
                self.assertEqual(REGISTER.read_text(), FOUNDERS)

    def test_writers_at_the_same_time_keep_marks_with_their_singers(self):
        writers = []
        for number in range(10):
            writers.append(start_writer("2026-09-07", "join", f"Alto {number}", "alto"))
            writers.append(start_writer("2026-09-07", "rehearsal", "all", "Gloria", "Tom"))
        self.assertEqual([writer.wait() for writer in writers], [0] * 20)

        register = Register(REGISTER.read_text())
        self.assertEqual((len(register.changes), len(register.rehearsals)), (12, 10))
        for number in register.rehearsals:
            rows = attendance(register.read_evening(number))
            self.assertEqual([name for name, _, mark in rows if mark == "P"], ["Tom"])


unittest.main()
