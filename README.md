# Choir attendance register reader

Reads a choir's register, works out who held each position on each evening, and lists who has rehearsed enough to sing each piece, with reasons. It replaces the older Python reader in legacy/, and checks every evening that it uses against that reader before it prints anything.

## Running it
`stet build` writes tmp/main, and the folder main.foreign that has to stay beside it. Building needs Python 3.11 or later and a C compiler.

    tmp/main list examples/autumn.register
    tmp/main list examples/autumn.register --concert 2026-10-17 --piece Gloria
    tmp/main evening examples/autumn.register 2026-09-28

The second of those prints:

    To sing a piece: at least 2 rehearsals of it, and 75% of those called to.

    Gloria: 2 of 5 may sing
      yes  soprano  Eve Novak  attended 2 of 2; not called to 1
      no   alto     Bea Ortiz  attended 1 of 2, needs at least 2; missed 2026-10-05; not called to 1
      yes  alto     Ann Park   attended 2 of 2; not called to 1
      no   tenor    Finn Berg  attended 1 of 1, needs at least 2; not in the choir for 2
      no   bass     Dev Rao    attended 2 of 3, below 75%; missed 2026-09-07

    Not counted for or against anyone:
      2026-09-28 (line 12): 4 marks for 5 singers

    Checked 6 evenings against the old reader.

| Option of `list` | Meaning |
|-|-|
| `--concert DATE` | List the singers on the roster at the end of that day, and ignore later lines. Without it, the whole register is used. |
| `--since DATE` | Ignore rehearsals before that day, such as an earlier season's. |
| `--piece TITLE` | List only this piece. It can be repeated. |
| `--minimum N` | How many rehearsals of a piece a singer needs (2). |
| `--percent N` | The share that they need of those they were called to (75). |

`evening` shows who held each position at a date's rehearsals, which helps in mending a line with the wrong number of marks.

The exit code is 1 for a mistake in the register, 2 for a wrong command line, an unreadable file or nothing to show, 3 if output was lost, and 4 if the old reader disagrees.

## The register
It's UTF-8 text, in date order. Blank lines and those that begin with `#` are skipped.

    DATE | join | NAME | SECTION
    DATE | leave | NAME
    DATE | move | NAME | SECTION
    DATE | rename | NAME | NEW NAME
    DATE | rehearsal | all, or SECTION, SECTION | PIECE; PIECE | MARKS

The sections are soprano, alto, tenor and bass. MARKS has a P (present) or an A (absent) for everyone on the roster, section by section, and within each in the order that they came to it. NOTES.md has the finer points.

The Python writer still keeps the register. For a rehearsal it takes the names of those who came, and works out the marks. The old reader also runs by itself.

    python3 legacy/register_writer.py my.register 2026-09-01 join "Ann Lee" soprano
    python3 legacy/register_writer.py my.register 2026-09-07 rehearsal all "Ave verum; Gloria" "Ann Lee"
    python3 legacy/register_reader.py my.register 2026-09-07

## How sure it is
**Proved**
- Nobody holds two positions. A change of name moves nobody, and a singer who changes section or comes back is still the same singer. A newcomer has no position on any earlier evening.
- Given an evening's roster, a singer attended or missed it exactly when the number of marks is right, their section was called and the mark at their position says so.
- An evening could be struck out without changing what a singer attended or missed, if it has the wrong number of marks, they weren't on its roster or their section wasn't called.
- Given a piece's evenings, a singer may sing it exactly when they reach both limits, and never without a mark of present. Attending more never costs them their place.
- The list's pieces are drawn only from evenings that passed the check below.

**Checked on every run:** the old reader gives each evening that's used the same date, sections, pieces, marks and singer in each position. It knows nothing of who a singer was on other evenings, or of eligibility.

**Only tested:** parsing, replaying the lines in turn, choosing the evenings for the dates and for each piece, the printed words, and all of the Python. Whole lists are compared with a separate model on made-up choirs. The largest has 3,000 evenings and 200 singers, and takes about 5 seconds.
