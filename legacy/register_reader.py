"""The older reader of the choir's register, which reads one evening at a time.

It knows singers only by the names that they had that evening, and nothing about eligibility.

    python3 register_reader.py REGISTER DATE
"""
import datetime
import re
import sys
import unicodedata
from collections import namedtuple

SECTIONS = ("soprano", "alto", "tenor", "bass")
PRESENT, ABSENT = "P", "A"
BLANKS = " \t\r"
STRAY_BREAK = re.compile("[\r\v\f\x85\u2028\u2029]")  # An editor may show these as line ends.
INVISIBLE = re.compile(r"[\xad\u061c\u200b\u200e\u200f\u202a-\u202e\u2060\u2066-\u2069\ufeff]")
SPACES = re.compile(r"[^\S\x1c-\x1f]+")  # Python counts those four as spaces, and Unicode doesn't.
FIELD_COUNTS = {"join": 2, "leave": 1, "move": 2, "rename": 2, "rehearsal": 3}

Line = namedtuple("Line", "number date kind fields")

# `roster` has a (name, section) for each position. `marks` is as written, whatever its length.
Evening = namedtuple("Evening", "date sections pieces roster marks")


class RegisterError(Exception):
    """A line that can't be read, or that doesn't fit the lines above it."""

    def __init__(self, number, message):
        super().__init__(f"line {number}: {message}")


def split(text, separator):
    return [part.strip(BLANKS) for part in text.split(separator)]


def tidy(typed):
    """Returns the one spelling of a name or a title, however it was typed or pasted."""
    return unicodedata.normalize("NFC", SPACES.sub(" ", INVISIBLE.sub("", typed)).strip(" "))


def parse_name(number, text):
    if name := tidy(text):
        return name
    raise RegisterError(number, "a name is empty")


def parse_date(number, text):
    if re.fullmatch(r"[0-9]{4}-[0-9]{2}-[0-9]{2}", text):
        try:
            return datetime.date.fromisoformat(text)
        except ValueError:
            pass
    raise RegisterError(number, f"{text!r} isn't a date")


def parse_section(number, text):
    if text not in SECTIONS:
        raise RegisterError(number, f"{text!r} isn't a section")
    return text


def parse_rehearsal(number, called, pieces, marks):
    sections = SECTIONS if called == "all" else split(called, ",")
    if set(marks) - {PRESENT, ABSENT}:
        raise RegisterError(number, f"a mark is {PRESENT} or {ABSENT}")
    return (
        [parse_section(number, section) for section in sections],
        [piece for piece in map(tidy, pieces.split(";")) if piece],
        marks,
    )


def parse_line(number, text):
    parts = split(text, "|")
    if len(parts) < 2 or FIELD_COUNTS.get(parts[1]) != len(parts) - 2:
        raise RegisterError(number, "expected join, leave, move, rename or rehearsal, with its fields")
    date, kind, *fields = parts
    if kind == "rehearsal":
        fields = parse_rehearsal(number, *fields)
    elif kind in ("join", "move"):
        fields = [parse_name(number, fields[0]), parse_section(number, fields[1])]
    else:
        fields = [parse_name(number, field) for field in fields]
    return Line(number, parse_date(number, date), kind, fields)


class Roster:
    def __init__(self):
        self.by_section = {section: [] for section in SECTIONS}
        self.section_of = {}
        self.former = set()

    def positions(self):
        return [(name, section) for section in SECTIONS for name in self.by_section[section]]

    def apply(self, line):
        name = line.fields[0]
        if line.kind == "join":
            if name in self.section_of:
                raise RegisterError(line.number, f"{name} is already on the roster")
            self.former.discard(name)
            self._add(name, line.fields[1])
        elif name not in self.section_of:
            raise RegisterError(line.number, f"{name} isn't on the roster")
        elif line.kind == "leave":
            self._remove(name)
            self.former.add(name)
        elif line.kind == "move":
            if self.section_of[name] == line.fields[1]:
                raise RegisterError(line.number, f"{name} is already in that section")
            self._remove(name)
            self._add(name, line.fields[1])
        else:
            self._rename(line.number, name, line.fields[1])

    def _add(self, name, section):
        self.by_section[section].append(name)
        self.section_of[name] = section

    def _remove(self, name):
        self.by_section[self.section_of.pop(name)].remove(name)

    def _rename(self, number, name, new_name):
        if new_name in self.section_of or new_name in self.former:
            raise RegisterError(number, f"the name {new_name} is taken")
        section = self.section_of[new_name] = self.section_of.pop(name)
        names = self.by_section[section]
        names[names.index(name)] = new_name


class Register:
    def __init__(self, text):
        self.changes = []
        self.rehearsals = {}  # by line number, since a date may have several
        last_date = datetime.date.min
        for number, written in enumerate(split(text.removeprefix("\ufeff"), "\n"), 1):
            if STRAY_BREAK.search(written):
                raise RegisterError(number, "there's a line break other than LF or CR LF")
            if not written or written.startswith("#"):
                continue
            line = parse_line(number, written)
            if line.date < last_date:
                raise RegisterError(number, "the date is before the one above it")
            last_date = line.date
            if line.kind == "rehearsal":
                self.rehearsals[number] = line
            else:
                self.changes.append(line)

    def roster_above(self, number):
        """Replays the changes from the top of the register down to this line."""
        roster = Roster()
        for line in self.changes:
            if line.number >= number:
                break
            roster.apply(line)
        return roster

    def read_evening(self, number):
        if number not in self.rehearsals:
            raise RegisterError(number, "that isn't a rehearsal")
        line = self.rehearsals[number]
        sections, pieces, marks = line.fields
        return Evening(line.date, sections, pieces, self.roster_above(number).positions(), marks)


def attendance(evening):
    """Returns a (name, section, mark) for each position, or None if the marks don't fit the roster."""
    if len(evening.marks) != len(evening.roster):
        return None
    return [(name, section, mark) for (name, section), mark in zip(evening.roster, evening.marks)]


def print_date(path, date):
    with open(path, encoding="utf-8", newline="") as file:
        register = Register(file.read())
    numbers = [line.number for line in register.rehearsals.values() if str(line.date) == date]
    if not numbers:
        sys.exit(f"there's no rehearsal on {date}")
    for number in numbers:
        evening = register.read_evening(number)
        print(f"{date} ({', '.join(evening.sections)}): {'; '.join(evening.pieces)}")
        rows = attendance(evening)
        if rows is None:
            print(f"  wrong number of marks: {len(evening.marks)} for {len(evening.roster)}")
        for name, section, mark in rows or []:
            print(f"  {mark} {name} ({section})")


if __name__ == "__main__":
    if len(sys.argv) != 3:
        sys.exit("usage: register_reader.py REGISTER DATE")
    try:
        print_date(*sys.argv[1:])
    except (RegisterError, OSError, UnicodeError) as error:
        sys.exit(str(error))
