#!/usr/bin/env python3
"""Makes up choirs, and compares the built program's whole output with what really happened.

The model keeps each person's record on the person, and never reads a mark back.
"""
import datetime
import os
import random
import re
import subprocess
import sys
import unicodedata
from collections import Counter, defaultdict, namedtuple
from concurrent.futures import ThreadPoolExecutor
from fractions import Fraction
from itertools import takewhile
from pathlib import Path

sys.dont_write_bytecode = True
sys.path.insert(0, str(Path(__file__).resolve().parent.parent / "legacy"))
import register_writer

SECTIONS = ["soprano", "alto", "tenor", "bass"]

# What typing, or pasting from a page or an address book, may put in a name or a title.
SPACES = [" ", "  ", "\t", "\xa0", "\u2009", "\u202f", "\u3000", " \u200b "]
INVISIBLE = "\xad\u061c\u200b\u200e\u200f\u202a\u202b\u202c\u202d\u202e\u2060\u2066\u2067\u2068\u2069\ufeff"

# `miscount` is None unless the number of marks is wrong. `shown` is what `evening` should print.
Evening = namedtuple("Evening", "date line called titles miscount shown")

# The options of `list`. A date may be None, and `titles` empty.
Request = namedtuple("Request", "since concert titles minimum percent has_rulings dress")

# `person` is None for limits, and `title` for an excuse. `pair` is the two days or the two limits.
Ruling = namedtuple("Ruling", "line date kind person title pair")

# A person, with the name and the section that they have on the list.
Singer = namedtuple("Singer", "person name section")

# What differs between choirs, besides their history. `variant_for` explains each field.
Variant = namedtuple("Variant", "has_concert register_goes_on dress_has_rulings doubtful_dress_has_rulings")


class Person:
    def __init__(self, name):
        self.name, self.section, self.arrival = name, None, None  # A former singer has no section.
        self.names, self.left_at = [], None  # Each name that they've had, and the line where they last left.
        self.record = defaultdict(list)  # For each piece, a (date, what happened) for each evening.
        self.rulings = []  # Those about this person, whatever they were called at the time.


class Director:
    def __init__(self, rng, pieces):
        self.rng, self.pieces = rng, pieces
        self.lines, self.rulings = [], []

    def end_day(self, date, members):
        rng = self.rng
        for kind in rng.choices(["excuse", "makeup", "allow", "limits"], [6, 9, 2, 1], k=rng.choice([0, 0, 1, 3])):
            if members or kind == "limits":
                self.rule(date, kind, None if kind == "limits" else rng.choice(members))

        # Some of the day's rulings are entered again, or nearly so.
        today = list(takewhile(lambda ruling: ruling.date == date, reversed(self.rulings)))
        for again in rng.choices(today, k=rng.choice([0, 0, 1, 3])) if today else []:
            person = again.person and rng.choice([again.person] * 3 + [rng.choice(members)])
            self.rule(date, again.kind, person, rng.choice([again.title] * 3 + [None]))

    def rule(self, date, kind, person, title=None):
        rng, pair = self.rng, ()
        if kind == "excuse":
            first = date + datetime.timedelta(rng.randint(-20, 10))
            pair = first, first + datetime.timedelta(rng.choice([0, 1, 5, 20]))
        else:
            title = respell(rng, title or rng.choice(self.pieces * 3 + ["Never sung"]))
        if kind == "limits":
            pair = rng.randint(1, 4), rng.choice([0, 50, 67, 100])
        typed = [retype(rng, text) for text in [person and person.name, title] if text]
        self.lines += rng.choice([[], [], ["\n"], ["# Why\r\n"]])
        self.lines.append(" | ".join(map(str, [date, kind, *typed, *pair])) + "\n")
        self.rulings.append(Ruling(len(self.lines), date, kind, person, title, pair))
        if person:
            person.rulings.append(self.rulings[-1])


class Choir:
    def __init__(self, rng, names, pieces, uses_writer):
        self.rng, self.names, self.pieces, self.uses_writer = rng, names, pieces, uses_writer
        self.date = datetime.date(1990, 1, 1)
        self.lines, self.people, self.evenings = [], [], []
        self.join_notes = []  # A (line, date, text) for each join that's worth checking.
        self.listed_singers = None  # `end_season` sets this.
        self.director = Director(random.Random(str(rng.getstate())), pieces)

    def members(self):
        members = [person for person in self.people if person.section]
        return sorted(members, key=lambda person: (SECTIONS.index(person.section), person.arrival))

    def write(self, *fields):
        if self.uses_writer:
            self.lines.append(register_writer.addition("".join(self.lines), str(self.date), *fields))
        else:
            self.write_by_hand(*fields)

    def write_by_hand(self, *fields):
        self.lines.append("|".join([str(self.date), *fields]) + "\r\n")

    def change(self):
        name, other = self.rng.choices(self.names, k=2)
        section, kind = self.rng.choice(SECTIONS), self.rng.choice(["leave", "move", "rename"])
        by_name = {person.name: person for person in self.people}
        if name not in by_name:
            by_name[name] = Person(name)
            self.people.append(by_name[name])
        person = by_name[name]
        if not person.section or (kind == "move" and section != person.section):
            self.write("move" if person.section else "join", retype(self.rng, name), section)
            if not person.section:
                self.note_join(person)
            person.section, person.arrival = section, len(self.lines)
        elif kind == "leave":
            self.write("leave", retype(self.rng, name))
            person.section, person.left_at = None, len(self.lines)
        elif kind == "rename" and other not in by_name:
            self.write("rename", retype(self.rng, name), retype(self.rng, other))
            person.name = other
            person.names.append(other)

    def note_join(self, person):
        taken_for = None
        if person.left_at:
            taken_for = f"the singer who left at line {person.left_at}"
        elif any(name.lower() == person.name.lower() for other in self.people for name in other.names):
            taken_for = "a newcomer, though that name was used before"
        if taken_for:
            self.join_notes.append((len(self.lines), self.date, f"{person.name} is taken for {taken_for}"))
        person.names.append(person.name)

    def rehearse(self):
        rng, members = self.rng, self.members()
        called = rng.choice([SECTIONS, rng.sample(SECTIONS, rng.randint(1, 3))])
        titles = [respell(rng, piece) for piece in rng.choices(self.pieces, k=rng.choice([0, 1, 2, 2, 3, 4]))]
        came = [rng.random() < 0.75 for _ in members]
        typed = ";".join(retype(rng, title) for title in titles or [""])
        fields = ["rehearsal", "all" if called == SECTIONS else ",".join(called), typed]
        marks = "".join("P" if was_there else "A" for was_there in came)
        miscount = None
        if rng.random() < 0.15:
            marks = marks[1:] if marks and rng.random() < 0.5 else marks + rng.choice("PA")
            miscount = f"{plural(len(marks), 'mark')} for {plural(len(members), 'singer')}"
        if self.uses_writer and not miscount:
            present = [person.name for person, was_there in zip(members, came) if was_there]
            self.write(*fields, *[retype(rng, name) for name in present])
        else:
            self.write_by_hand(*fields, marks)

        who = "all sections" if called == SECTIONS else ", ".join(called)
        shown = [f"{self.date} (line {len(self.lines)}), {who}: {'; '.join(titles) or 'no pieces'}"]
        if miscount:
            shown.append(f"Not counted: {miscount}")
        for position, (person, was_there) in enumerate(zip(members, came), 1):
            what = "not called" if person.section not in called else "present" if was_there else "absent"
            shown.append(f"{position} {person.section} {person.name}" + ("" if miscount else f" {what}"))
            for piece in [] if miscount else {title.lower() for title in titles}:
                person.record[piece].append((self.date, what))
        self.evenings.append(Evening(self.date, len(self.lines), called, titles, miscount, shown))

    def pass_days(self, count):
        for _ in range(count):
            self.director.end_day(self.date, self.members())
            self.date += datetime.timedelta(days=1)

    def live(self, steps):
        for _ in range(steps):
            self.pass_days(self.rng.choice([0, 1, 4]))
            self.rng.choice([self.change, self.rehearse])()
        self.rehearse()

    def end_season(self):
        """Lists will be for today's roster, whatever is written later."""
        self.listed_singers = [Singer(person, person.name, person.section) for person in self.members()]

    def expected_evening(self, date):
        lines = [line for e in self.evenings if e.date == date for line in ["", *e.shown]]
        return (0, lines[1:]) if lines else (2, [f"choir: there's no rehearsal on {date}"])

    def date_near_an_evening(self):
        return self.rng.choice(self.evenings).date + datetime.timedelta(self.rng.choice([-1, 0, 0, 1]))


class ListModel:
    """What `list` should give for one request. Each paragraph is a list of lines, and may be empty."""

    def __init__(self, choir, request):
        self.choir, self.request = choir, request
        self.evenings = [evening for evening in choir.evenings if is_in_dates(evening.date, request)]
        self.all_rulings = choir.director.rulings if request.has_rulings else []
        self.rulings = [ruling for ruling in self.all_rulings if not is_after_concert(ruling.date, request)]
        self.limits = {ruling.title.lower(): ruling.pair for ruling in self.rulings if ruling.kind == "limits"}
        self.spelling, self.counted = {}, Counter()  # These go by a piece's title in lower case.
        for evening in self.evenings:
            for title in evening.titles:
                self.spelling.setdefault(title.lower(), title)
            if not evening.miscount:
                self.counted.update({title.lower() for title in evening.titles})
        self.listed = [title.lower() for title in request.titles] or list(self.spelling)

    def expected(self):
        """Returns the exit code and the lines."""
        if message := self.refusal():
            return 2, [f"choir: {message}"]
        paragraphs = [
            self.introduction(),
            *map(self.piece_list, self.listed),
            self.also_rehearsed(),
            headed("Not counted for or against anyone:", self.not_counted()),
            headed("Worth checking:", self.worth_checking()),
            headed("Rulings not used:", self.not_used()),
            headed("Ignored after the concert:", self.ignored()),
            [f"Checked {plural(len(self.evenings), 'evening')} against the old reader."],
        ]
        return 0, [line for paragraph in paragraphs if paragraph for line in ["", *paragraph]][1:]

    def refusal(self):
        if dress := self.request.dress:
            if not is_in_dates(dress, self.request):
                return f"the dress rehearsal on {dress} is before --since or after --concert"
            if dress not in [evening.date for evening in self.evenings]:
                return f"there's no rehearsal on {dress} to be the dress rehearsal"
        for title in self.request.titles:
            if title.lower() not in self.spelling:
                return f"found no rehearsal of {title}"
        return None if self.spelling else "found no rehearsal of any piece"

    def introduction(self):
        needed = plural(self.request.minimum, "rehearsal")
        lines = [f"To sing a piece: at least {needed} of it, and {self.request.percent}% of those called to."]
        if dress := self.request.dress:
            lines.append(f"The dress rehearsal on {dress} is compulsory for its pieces.")
            that_day = {t.lower() for e in self.evenings if e.date == dress and not e.miscount for t in e.titles}
            if lacking := [self.spelling[piece] for piece in dict.fromkeys(self.listed) if piece not in that_day]:
                lines.append(f"That day has no counted rehearsal of: {'; '.join(lacking)}")
        return lines

    def piece_list(self, piece):
        minimum, percent = self.limits.get(piece, (self.request.minimum, self.request.percent))
        own = self.request._replace(minimum=minimum, percent=percent)
        rows = [expected_row(singer, piece, self.counted[piece], own) for singer in self.choir.listed_singers]
        eligible = sum(row.startswith("yes") for row in rows)
        shown = f" (at least {plural(minimum, 'rehearsal')}, and {percent}%)" if piece in self.limits else ""
        return [f"{self.spelling[piece]}: {eligible} of {len(rows)} may sing{shown}", *rows]

    def also_rehearsed(self):
        others = [title for piece, title in self.spelling.items() if piece not in self.listed]
        return [f"Also rehearsed: {'; '.join(others)}"] if others else []

    def not_counted(self):
        return [f"{e.date} (line {e.line}): {e.miscount}" for e in self.evenings if e.miscount]

    def worth_checking(self):
        joins = [(line, date, text) for line, date, text in self.choir.join_notes if is_in_dates(date, self.request)]
        rows = [f"{date} (line {line}): {text}" for line, date, text in sorted([*repeats(self.evenings), *joins])]
        return [*rows, *repeated_makeups(self.rulings, self.request)]

    def not_used(self):
        request = self.request
        ever = {t.lower() for e in self.choir.evenings if not is_after_concert(e.date, request) for t in e.titles}
        lacks = [(r, lack(r, self.spelling if is_in_dates(r.date, request) else ever, request))
                 for r in self.rulings if is_in_dates(r.date, request) or r.kind == "limits"]
        return [f"{r.date} (line {r.line}): {text}" for r, text in lacks if text]

    def ignored(self):
        entries = [(datetime.date.fromisoformat(text[:10]), line) for line, text in enumerate(self.choir.lines, 1)]
        rulings = [(ruling.date, ruling.line) for ruling in self.all_rulings]
        rows = []
        for label, lines in [("line", entries), ("rulings line", rulings)]:
            later = [f"{date} ({label} {line}) and below" for date, line in lines if is_after_concert(date, self.request)]
            rows += later[:1]
        return rows


def headed(heading, rows):
    return [heading, *rows] if rows else []


def expected_row(singer, piece, evening_count, request):
    person, minimum, percent = singer.person, request.minimum, request.percent
    record = [(date, what) for date, what in person.record[piece] if is_in_dates(date, request)]
    present, not_called = (dates_of(person, piece, what, request) for what in ["present", "not called"])
    missed, made_up, excused, _ = settle(person, piece, request)
    came = present + made_up
    objection = ""
    if len(came) < minimum:
        objection = f", needs at least {minimum}"
    elif Fraction(len(came), len(came + missed)) < Fraction(percent, 100):
        objection = f", below {percent}%"
    at_dress = {what for date, what in record if date == request.dress}
    if "absent" in at_dress and "present" not in at_dress:
        objection += ", missed the dress rehearsal"
    is_allowed = objection and present and grants(person, "allow", piece, request)
    row = f"{'no' if objection and not is_allowed else 'yes'} {singer.section} {singer.name}"
    row += f" attended {len(came)} of {len(came + missed)}{objection}"
    if is_allowed:
        row += ", but allowed"
    for label, dates in [("missed", missed), ("made up", made_up), ("excused", excused)]:
        if dates:
            row += f"; {label} {', '.join(map(str, dates))}"
    if away := evening_count - len(record):
        row += f"; not in the choir for {away}"
    return row + (f"; not called to {len(not_called)}" if not_called else "")


def dates_of(person, piece, mark, request):
    return [date for date, what in person.record[piece] if what == mark and is_in_dates(date, request)]


def grants(person, kind, piece, request):
    own = [r for r in person.rulings if r.kind == kind and request.has_rulings and not is_after_concert(r.date, request)]
    return [r for r in own if kind == "excuse" or (r.title.lower() == piece and is_in_dates(r.date, request))]


def settle(person, piece, request):
    """Returns the dates that stay missed, are made up and are excused, and the make-ups left over."""
    missed, made_up, excused, left_over = [], [], [], []
    excuses = grants(person, "excuse", piece, request)
    for date in dates_of(person, piece, "absent", request):
        is_excused = any(r.pair[0] <= date <= r.pair[1] for r in excuses)
        (excused if is_excused else missed).append(date)
    for makeup in grants(person, "makeup", piece, request) if dates_of(person, piece, "present", request) else []:
        if source := next((dates for dates in [missed, excused] if dates and min(dates) <= makeup.date), None):
            made_up.append(source.pop(source.index(min(source))))
        else:
            left_over.append(makeup)
    return sorted(missed), sorted(made_up), sorted(excused), left_over


def lack(ruling, rehearsed, request):
    person, piece = ruling.person, ruling.title and ruling.title.lower()
    if ruling.kind == "excuse":
        first, last = ruling.pair
        absences = (date for any_piece in rehearsed for date in dates_of(person, any_piece, "absent", request))
        return None if any(first <= date <= last for date in absences) else "no absence to excuse"
    if piece not in rehearsed:
        return f"no rehearsal of {ruling.title}"
    if person and not dates_of(person, piece, "present", request):
        return "no mark of present"
    if ruling.kind == "makeup" and ruling in settle(person, piece, request)[3]:
        return "no absence to make up"
    return None


def repeats(evenings):
    counted = [evening for evening in evenings if not evening.miscount]
    for at, evening in enumerate(counted):
        if lines := [above.line for above in counted[:at] if overlap(above, evening)]:
            yield evening.line, evening.date, f"may repeat line {lines[0]}, and both count"


def repeated_makeups(rulings, request):
    for makeup in rulings:
        if makeup.kind == "makeup" and is_in_dates(makeup.date, request):
            person, piece = makeup.person, makeup.title.lower()
            first = next(r for r in grants(person, "makeup", piece, request) if r.date == makeup.date)
            if first != makeup and takes_an_absence(makeup, request):
                yield f"{makeup.date} (rulings line {makeup.line}): may repeat rulings line {first.line}, and both count"


def takes_an_absence(makeup, request):
    person, piece = makeup.person, makeup.title.lower()
    return dates_of(person, piece, "present", request) and makeup not in settle(person, piece, request)[3]


def overlap(a, b):
    return (
        a.date == b.date
        and any(section in b.called for section in a.called)
        and any(x.lower() == y.lower() for x in a.titles for y in b.titles)
    )


def is_after_concert(date, request):
    return request.concert is not None and date > request.concert


def is_in_dates(date, request):
    return (request.since is None or date >= request.since) and (request.concert is None or date <= request.concert)


def respell(rng, title):
    return rng.choice([title, title, title.upper(), title.lower()])


def retype(rng, text):
    """Returns text that a person would read as the same. The model never sees it."""
    if rng.random() < 0.5:
        return text
    text = unicodedata.normalize(rng.choice(["NFC", "NFD"]), text)
    text = rng.choice(["", " "]) + text + rng.choice(["", " "])
    at = rng.randint(0, len(text))
    text = text[:at] + rng.choice(["", rng.choice(INVISIBLE)]) + text[at:]
    return re.sub(" ", lambda _: rng.choice(SPACES), text)


def plural(count, noun):
    return f"{count:,} {noun}{'' if count == 1 else 's'}"


def list_arguments(rng, request):
    arguments = ["list", "register", "--minimum", request.minimum, "--percent", request.percent]
    arguments += ["--rulings", "rulings"] if request.has_rulings else []
    for option, date in [("--since", request.since), ("--concert", request.concert), ("--dress", request.dress)]:
        arguments += [option, date] if date else []
    return arguments + [word for title in request.titles for word in ["--piece", retype(rng, title)]]


def check(seed, arguments, expected):
    arguments = [str(argument) for argument in arguments]
    run = subprocess.run([os.environ["PROGRAM"], *arguments], capture_output=True, encoding="utf-8")
    code, lines = expected
    output, unused = (run.stderr, run.stdout) if code else (run.stdout, run.stderr)
    case = f"seed {seed}, {arguments}"
    assert (run.returncode, unused) == (code, ""), f"{case}: exit {run.returncode}, {run.stderr}"
    for line, wanted in zip(output.splitlines(), lines, strict=True):
        got = re.sub(" +", " ", line).strip()
        assert got == wanted, f"{case}: got {got!r}, but expected {wanted!r}"


def variant_for(seed):
    """Takes the variants in turn and not by chance, so that a short run of seeds has each of them."""
    return Variant(
        # Three choirs in four are listed with --concert.
        has_concert=seed % 4 != 3,
        # After the concert, four registers in five get more lines. Otherwise only the rulings may.
        register_goes_on=seed % 5 != 1,
        # Two lists in three have --rulings beside a dress day that has a rehearsal.
        dress_has_rulings=seed % 3 != 0,
        # One in two has them beside a dress day that may have none, or be outside the dates.
        doubtful_dress_has_rulings=seed % 2 == 0,
    )


def requests_for(choir, seed, variant):
    """Returns the whole list and a part of it, each plain, with rulings and with a dress rehearsal."""
    rng = choir.rng
    concert = choir.date if variant.has_concert else None
    whole = Request(None, concert, [], rng.randint(1, 3), rng.choice([0, 50, 75, 100]), False, None)
    titles = [respell(rng, piece) for piece in rng.choices(choir.pieces, k=rng.randint(1, 3))]
    since = choir.date_near_an_evening()
    part = whole._replace(**rng.choice([{"since": since}, {"titles": titles}, {"since": since, "titles": titles}]))

    days = [evening.date for evening in choir.evenings]
    dress_rng = random.Random(f"dress {seed}")
    doubtful_day = dress_rng.choice(days[len(days) // 2:]) + datetime.timedelta(dress_rng.choice([0, 0, 0, 1]))
    return [
        whole,
        part,
        whole._replace(has_rulings=True),
        part._replace(has_rulings=True),
        whole._replace(dress=dress_rng.choice(days), has_rulings=variant.dress_has_rulings),
        part._replace(dress=doubtful_day, has_rulings=variant.doubtful_dress_has_rulings),
    ]


def compare(seed, steps, names, pieces, uses_writer):
    rng, variant = random.Random(seed), variant_for(seed)
    choir = Choir(rng, names, pieces, uses_writer)
    choir.live(steps)
    choir.end_season()
    requests = requests_for(choir, seed, variant)

    # What's written from tomorrow is after the concert. With no concert, the later rulings count.
    if variant.has_concert and variant.register_goes_on:
        choir.pass_days(1)
        choir.live(5)
    else:
        choir.pass_days(3)

    cases = [(list_arguments(rng, request), ListModel(choir, request).expected()) for request in requests]
    date = choir.date_near_an_evening()
    cases.append((["evening", "register", date], choir.expected_evening(date)))

    Path("register").write_bytes("".join(choir.lines).encode())
    Path("rulings").write_bytes("".join(choir.director.lines).encode())
    with ThreadPoolExecutor() as pool:
        list(pool.map(lambda case: check(seed, *case), cases))


# With few names, singers often come back, and take names that others gave up.
for seed in range(80):
    compare(seed, seed, ["Ann", "Bo Li", "Cy", "Dee", "Zoë", "Ōta"], ["Kyrie", "Ave verum", "Été"], True)

# Names that differ only in case are different singers, but count as used.
for seed in range(80, 100):
    compare(seed, seed - 50, ["Bo Li", "bo li", "BO LI", "Zoë", "ZOË"], ["Kyrie", "Été"], True)

# With many pieces, limits often name one that was rehearsed only before --since, or after the concert.
for seed in range(100, 120):
    compare(seed, 120, ["Ann", "Bo Li", "Cy"], [f"Piece {n}" for n in range(80)], True)

# Decades of a large choir: about 3,000 evenings, 200 singers, 300 pieces and 15,000 rulings.
compare(0, 6000, [f"Singer {n}" for n in range(280)], [f"Piece {n}" for n in range(300)], False)
