#!/usr/bin/env python3
"""Makes up choirs, and compares the built program's whole list with what really happened.

The model keeps each person's record on the person, and never reads a mark back.
"""
import datetime
import os
import random
import re
import subprocess
import sys
from collections import defaultdict
from fractions import Fraction
from pathlib import Path

sys.dont_write_bytecode = True
sys.path.insert(0, str(Path(__file__).resolve().parent.parent / "legacy"))
import register_writer

SECTIONS = ["soprano", "alto", "tenor", "bass"]


class Person:
    def __init__(self, name):
        self.name, self.section, self.arrival = name, None, None  # A former singer has no section.
        self.record = defaultdict(list)  # For each piece, a (date, what happened) for each evening.


class Choir:
    def __init__(self, rng, names, pieces, uses_writer):
        self.rng, self.names, self.pieces, self.uses_writer = rng, names, pieces, uses_writer
        self.date = datetime.date(1990, 1, 1)
        self.lines, self.people, self.spoiled = [], [], []
        self.evening_count = 0
        self.counted = {}  # How many evenings count for each piece, in order of first rehearsal.

    def members(self):
        members = [person for person in self.people if person.section]
        return sorted(members, key=lambda person: (SECTIONS.index(person.section), person.arrival))

    def write(self, *fields):
        if self.uses_writer:
            self.lines.append(register_writer.addition("".join(self.lines), str(self.date), *fields))
        else:
            self.write_by_hand(*fields)

    def write_by_hand(self, *fields):
        self.lines.append("|".join([str(self.date), *fields]) + "\r\n")

    def change(self):
        name, other = self.rng.choices(self.names, k=2)
        section, kind = self.rng.choice(SECTIONS), self.rng.choice(["leave", "move", "rename"])
        by_name = {person.name: person for person in self.people}
        if name not in by_name:
            by_name[name] = Person(name)
            self.people.append(by_name[name])
        person = by_name[name]
        if not person.section or (kind == "move" and section != person.section):
            self.write("move" if person.section else "join", name, section)
            person.section, person.arrival = section, len(self.lines)
        elif kind == "leave":
            self.write("leave", name)
            person.section = None
        elif kind == "rename" and other not in by_name:
            self.write("rename", name, other)
            person.name = other

    def rehearse(self):
        rng, members = self.rng, self.members()
        called = rng.choice([SECTIONS, rng.sample(SECTIONS, rng.randint(1, 3))])
        pieces = rng.sample(self.pieces, rng.randint(1, 3))
        came = [rng.random() < 0.75 for _ in members]
        fields = ["rehearsal", "all" if called == SECTIONS else ",".join(called), ";".join(pieces)]
        marks = "".join("P" if was_there else "A" for was_there in came)
        is_spoiled = rng.random() < 0.15
        if is_spoiled:
            marks = marks[1:] if marks and rng.random() < 0.5 else marks + rng.choice("PA")
            sizes = f"{plural(len(marks), 'mark')} for {plural(len(members), 'singer')}"
            self.spoiled.append(f"{self.date} (line {len(self.lines) + 1}): {sizes}")
        if self.uses_writer and not is_spoiled:
            self.write(*fields, *[person.name for person, was_there in zip(members, came) if was_there])
        else:
            self.write_by_hand(*fields, marks)

        self.evening_count += 1
        for piece in pieces:
            self.counted[piece] = self.counted.get(piece, 0) + (not is_spoiled)
            for person, was_there in [] if is_spoiled else zip(members, came):
                what = "not called" if person.section not in called else "came" if was_there else "missed"
                person.record[piece].append((str(self.date), what))

    def live(self, steps):
        for _ in range(steps):
            self.date += datetime.timedelta(days=self.rng.choice([0, 1, 4]))
            self.rng.choice([self.change, self.rehearse])()
        self.rehearse()

    def row(self, person, piece, minimum, percent):
        record = person.record[piece]
        came, missed, not_called = (
            [date for date, what in record if what == kind] for kind in ["came", "missed", "not called"]
        )
        objection = ""
        if len(came) < minimum:
            objection = f", needs at least {minimum}"
        elif Fraction(len(came), len(came + missed)) < Fraction(percent, 100):
            objection = f", below {percent}%"
        row = f"{'no' if objection else 'yes'} {person.section} {person.name}"
        row += f" attended {len(came)} of {len(came + missed)}{objection}"
        if missed:
            row += f"; missed {', '.join(missed)}"
        if away := self.counted[piece] - len(record):
            row += f"; not in the choir for {away}"
        return row + (f"; not called to {len(not_called)}" if not_called else "")

    def expected(self, minimum, percent):
        needed = plural(minimum, "rehearsal")
        lines = [f"To sing a piece: at least {needed} of it, and {percent}% of those called to."]
        for piece in self.counted:
            rows = [self.row(person, piece, minimum, percent) for person in self.members()]
            eligible = sum(row.startswith("yes") for row in rows)
            lines += ["", f"{piece}: {eligible} of {len(rows)} may sing", *rows]
        if self.spoiled:
            lines += ["", "Not counted for or against anyone:", *self.spoiled]
        return lines + ["", f"Checked {plural(self.evening_count, 'evening')} against the old reader."]


def plural(count, noun):
    return f"{count:,} {noun}{'' if count == 1 else 's'}"


def compare(seed, steps, names, pieces, uses_writer):
    rng = random.Random(seed)
    choir = Choir(rng, names, pieces, uses_writer)
    choir.live(steps)
    minimum, percent = rng.randint(1, 3), rng.choice([0, 50, 75, 100])
    expected, concert = choir.expected(minimum, percent), choir.date
    choir.date += datetime.timedelta(days=1)
    choir.live(5)  # Nothing after the concert may show in its list.

    Path("register").write_bytes("".join(choir.lines).encode())
    options = f"--concert {concert} --minimum {minimum} --percent {percent}".split()
    output = subprocess.check_output([os.environ["PROGRAM"], "list", "register", *options]).decode()
    actual = [re.sub(" +", " ", line).strip() for line in output.splitlines()]
    for got, wanted in zip(actual, expected, strict=True):
        assert got == wanted, f"seed {seed}: got {got!r}, but expected {wanted!r}"


# With few names, singers often come back, and take names that others gave up.
for seed in range(80):
    compare(seed, seed, ["Ann", "Bo Li", "Cy", "Dee", "Zoë", "Ōta"], ["Kyrie", "Gloria", "Ave verum"], True)

# Decades of a large choir: about 3,000 evenings, 200 singers and 300 pieces.
compare(0, 6000, [f"Singer {n}" for n in range(280)], [f"Piece {n}" for n in range(300)], False)
