"""The Python side of old_reader.stet. It only converts the older reader's answers."""
from __future__ import annotations

import register_reader
from stet import Mark, Position, Reading, Rehearsal, RehearsalLine, Section

MARKS = {register_reader.PRESENT: Mark.present, register_reader.ABSENT: Mark.absent}


class OldRegister:
    def __init__(self, register: register_reader.Register):
        self.register = register

    @staticmethod
    def open(text: str) -> OldRegister:
        return OldRegister(register_reader.Register(text))

    def rehearsal_lines(self) -> list[RehearsalLine]:
        return [RehearsalLine(line.number, line.date) for line in self.register.rehearsals.values()]

    def read_evening(self, line: int) -> Reading:
        evening = self.register.read_evening(line)
        return Reading(
            date=evening.date,
            rehearsal=Rehearsal(
                called=[Section[section] for section in evening.sections],
                pieces=evening.pieces,
                marks=[MARKS[mark] for mark in evening.marks],
            ),
            positions=[Position(name, Section[section]) for name, section in evening.roster],
            is_miscounted=register_reader.attendance(evening) is None,
        )
