# Choir attendance register reader

This program tells a choir's secretary who has rehearsed enough to sing each piece in a concert, and why. It reads the attendance register, and follows each singer through changes of name or section. It replaces the older Python reader in legacy/, and checks each evening against that reader before it prints anything.

## Getting a concert list
You need Stet, Python 3.11 or later and a C compiler. In this folder, build the program, and ask who may sing the Gloria on 17 October:

    stet build
    tmp/main list examples/autumn.register --concert 2026-10-17 --piece Gloria

The second command prints:

    To sing a piece: at least 2 rehearsals of it, and 75% of those called to.

    Gloria: 2 of 5 may sing
      yes  soprano  Eve Novak  attended 2 of 2; not called to 1
      no   alto     Bea Ortiz  attended 1 of 2, needs at least 2; missed 2026-10-05; not called to 1
      yes  alto     Ann Park   attended 2 of 2; not called to 1
      no   tenor    Finn Berg  attended 1 of 1, needs at least 2; not in the choir for 2
      no   bass     Dev Rao    attended 2 of 3, below 75%; missed 2026-09-07

    Also rehearsed: Ave verum

    Not counted for or against anyone:
      2026-09-28 (line 12): 4 marks for 5 singers

    Checked 6 evenings against the old reader.

Each singer has a verdict and a reason. Below the pieces come notes, which point out possible slips in the files. For your own choir, give your register in place of the example. If you move the program, keep the folder main.foreign beside it.

| Option of `list` | Meaning |
|-|-|
| `--concert DATE` | List the singers on the roster at the end of that day, and ignore later lines. Without it, the whole register is used. |
| `--since DATE` | Ignore rehearsals before that day, such as an earlier season's. |
| `--piece TITLE` | List only this piece. This is the only option that can be repeated. |
| `--minimum N` | A singer needs this many rehearsals of a piece (2). |
| `--percent N` | A singer needs this share of the rehearsals that they were called to (75). |
| `--rulings FILE` | Apply the director's rulings. |
| `--dress DATE` | Make that day's rehearsal compulsory for its pieces. A singer who missed it needs an allowance, even if they reach both limits. |

The exit code is 1 for a mistake in either file, and the message names its line. It's 2 for a wrong command line, an unreadable file or nothing to show, 3 if output was lost, and 4 if the old reader disagrees.

## Writing the register
The register is UTF-8 text, in date order. Blank lines and those that begin with `#` are skipped. A date is written as 2026-09-07, and the sections are soprano, alto, tenor and bass.

    DATE | join | NAME | SECTION
    DATE | leave | NAME
    DATE | move | NAME | SECTION
    DATE | rename | NAME | NEW NAME
    DATE | rehearsal | all, or SECTION, SECTION | PIECE; PIECE | MARKS

MARKS has a P (present) or an A (absent) for everyone on the roster, even if their section wasn't called. The roster goes section by section, and within each in the order that the singers came to it. Leaving closes the gap, and a change of name moves nobody. Capitals matter in a name, but not in a title.

The Python writer adds a line for you. For a rehearsal it takes the names of those who came, and works out the marks:

    python3 legacy/register_writer.py my.register 2026-09-01 join "Ann Lee" soprano
    python3 legacy/register_writer.py my.register 2026-09-07 rehearsal all "Ave verum; Gloria" "Ann Lee"

## Writing the director's rulings
Rulings go in a file of their own, which is laid out like the register. To try some, add `--rulings examples/autumn.rulings` to the command above.

    DATE | excuse | NAME | FIRST DAY | LAST DAY
    DATE | makeup | NAME | PIECE
    DATE | allow | NAME | PIECE
    DATE | limits | PIECE | MINIMUM | PERCENT

NAME is whoever has that name on the roster at the end of DATE.

- **An excuse** takes their absences on those days, from any piece, out of the count. The days may be before or after DATE.
- **A make-up** turns one absence from that piece, on or before DATE, into an attendance. It takes the earliest that isn't excused, or else the earliest that is.
- **An allowance** lets them sing that piece although they fall short. No other ruling lets anyone off the dress rehearsal.
- **Limits** replace `--minimum` and `--percent` for that piece, and the last such line wins. Write whole numbers, as in `3 | 50`.

A make-up or an allowance needs a counted mark of present for that piece. Rulings after `--concert` are ignored, and of those before `--since`, only excuses and limits apply.

## Acting on the notes
The notes change no verdict, and every line counts as it stands. If a line is right, leave it, and its note stays. If it's wrong, mend it in an editor, and run `list` again.

| The note | What it means, and what to do |
|-|-|
| `That day has no counted rehearsal of` | The dress rehearsal bars nobody from these pieces. If one was rehearsed that day, look for the wrong number of marks, or a title that's misspelled or missing. |
| `Also rehearsed` | `--piece` left these out. If one is a misspelling of a listed piece, correct it in the register, so that its evenings count. |
| `Not counted for or against anyone` | That line has the wrong number of marks. To see who held each position, run `evening` with its date, as in `tmp/main evening examples/autumn.register 2026-09-28`. |
| `Ignored after the concert` | This is the file's first line that's dated after `--concert`. Check that its year isn't mistyped. |

These come under **Worth checking**:

| The note | What it means, and what to do |
|-|-|
| `may repeat line M, and both count` | The two rehearsals share a date, a called section and a piece. If one evening was entered twice, delete the line with the wrong marks. |
| `NAME is taken for the singer who left at line M` | Whoever joined here has that singer's marks. If it's someone else, give them a name that nobody has had, such as "Sam Lee (bass)", here and on their later lines. A `rename` doesn't help, since the marks follow it. |
| `NAME is taken for a newcomer, though that name was used before` | Whoever joined here starts with no marks. If it's a former singer, write their name exactly as it was when they left, here and on their later lines. To list them under another name, add a `rename`. |
| `may repeat rulings line M, and both count` | The two make-ups share a date, a singer and a piece, and each took an absence. If the singer did only one, delete this line. |

These come under **Rulings not used**, whose line numbers are those of the rulings:

| The note | What it means, and what to do |
|-|-|
| `no rehearsal of PIECE` | Check the title's spelling. |
| `no mark of present` | The singer has no counted mark of present for that piece. Check the name, the title and the register. |
| `no absence to make up` | There was none on or before that date, or the make-ups above took them all. Check the date. |
| `no absence to excuse` | There was none on those days. Check the name and the days. |

## Known limits
- A wrong mark gets no note, and nor does an evening or a make-up that's entered again under another date.
- A change that you put in by hand above a rehearsal can give its marks to other singers, with no note, if their number is still right.
- An allowance never runs out unless it's dated before `--since`, and one that's outside the dates is dropped without a row in "Rulings not used".
- A singer who comes back under a misspelled name starts again with no marks, and with no note.
- Turkish capitals make another piece, as with "Işık" and "IŞIK", and so does a curly apostrophe in place of a straight one.
- Titles that differ only by "ß" and "ss" are one piece.
- A last line that was cut short may still be read, so that limits of 75% become 7%.
- Saving the register from an editor while the writer runs can lose the writer's line.
- If you leave out a rehearsal's pieces, the writer takes the first singer's name for a title, and marks that singer absent.
- A write that's refused leaves an empty file behind if its path was mistyped.
- A singer who leaves on the day of the concert isn't on its list, so date such a line the day after.
- A reason names only the minimum when a singer is below both limits, so reaching that may not be enough.
- A combining mark that's newer than Python's Unicode tables can give exit code 4 and no list.

## What's proved, and what's only tested
**These are proved,** once the files' fields have been read:
- A singer has just the marks at the positions that they held, under any name and in any section. None counts from before they joined, from time away, from another section's rehearsal or from an evening with the wrong number of marks.
- Each listed piece has a row for each singer on the concert's roster. It says "yes" exactly when they reach both limits and didn't miss the dress rehearsal, or else have an allowance. Nobody gets a yes without a counted mark of present.
- A ruling about a singer follows them, and changes nobody else's verdict. An excuse, a make-up or an allowance never costs anyone their place, and `--dress` never wins anyone theirs.
- The notes change no verdict. Four kinds are found exactly: the rehearsed pieces that aren't listed, the listed ones that the dress day lacks, the register's lines worth checking and each file's first ignored line.
- Only blank lines and comments are skipped. There's no list if a file is out of date order, or if a change or a ruling up to the concert doesn't fit the roster.

The proofs assume that the program doesn't panic or run out of memory, and they don't show that a good register gets a list.

**On every run,** the old reader has to find the same rehearsals from `--since` to `--concert`, with the same pieces, marks and singers in each position. It's proved that no list is printed otherwise. That reader knows nothing of rulings or verdicts.

**These are only tested:**
- Reading the command line and the fields, which file is read as which, and which spellings are the same name or title.
- The list's layout and wording, including the numbers and dates in a reason, and the order and spelling of titles.
- "Not counted", "Rulings not used" and the notes on repeated make-ups.
- What `evening` shows, the error messages, the exit codes, the use of memory and all of the Python.

The tests compare whole lists with a separate model, on made-up choirs. The largest has 3,000 evenings, 200 singers and 15,000 rulings, and its list takes about 5 seconds. Twice the years take about four times as long, which `--since` avoids.

## For programmers
NOTES.md has the rules that must always hold, and the finer points. Start at `list_concert` in src/main.stet, which reads the files, chooses what to list, gathers the notes and words the answer. The proofs take the rules as these files in src/ state them, so read them beside NOTES.md:

| File | What it states |
|-|-|
| rulebook.stet, ruling_book.stet | What the register and the rulings mean. |
| whole_register.stet | The rules for a whole list. |
| fairness.stet, dress_rehearsal.stet | What rulings and `--dress` can never do. |
| notes/notes.stet | What the notes have to name. |

The tests of whole commands are in src/tests/, by subject. Check a change with `stet prove --thorough` and `stet test --thorough --scripts`.
