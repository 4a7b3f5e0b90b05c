# Choir attendance register reader

Reads a choir's register, works out who held each position on each evening, and lists who has rehearsed enough to sing each piece, with reasons. It replaces the older Python reader in legacy/, and checks every evening whose marks it uses against that reader before it prints anything.

## Running it
`stet build` writes tmp/main, and the folder main.foreign that has to stay beside it. Building needs Python 3.11 or later and a C compiler.

    tmp/main list examples/autumn.register
    tmp/main list examples/autumn.register --concert 2026-10-17 --piece Gloria
    tmp/main evening examples/autumn.register 2026-09-28

The second of those prints:

    To sing a piece: at least 2 rehearsals of it, and 75% of those called to.

    Gloria: 2 of 5 may sing
      yes  soprano  Eve Novak  attended 2 of 2; not called to 1
      no   alto     Bea Ortiz  attended 1 of 2, needs at least 2; missed 2026-10-05; not called to 1
      yes  alto     Ann Park   attended 2 of 2; not called to 1
      no   tenor    Finn Berg  attended 1 of 1, needs at least 2; not in the choir for 2
      no   bass     Dev Rao    attended 2 of 3, below 75%; missed 2026-09-07

    Also rehearsed: Ave verum

    Not counted for or against anyone:
      2026-09-28 (line 12): 4 marks for 5 singers

    Checked 6 evenings against the old reader.

| Option of `list` | Meaning |
|-|-|
| `--concert DATE` | List the singers on the roster at the end of that day, and ignore later lines. The list says where those begin. Without it, the whole register is used. |
| `--since DATE` | Ignore rehearsals before that day, such as an earlier season's. |
| `--piece TITLE` | List only this piece. Repeat it for more. |
| `--minimum N` | How many rehearsals of a piece a singer needs (2). |
| `--percent N` | The share that they need of those they were called to (75). |
| `--rulings FILE` | Apply the director's excuses, make-ups, allowances and limits, as described below. |
| `--dress DATE` | Make that day's rehearsal compulsory for its pieces, as described below. |

Only `--piece` can be repeated. If another option is given twice, even with the same value, there's no list, and the message names it.

`evening` shows who held each position at a date's rehearsals, which helps in mending a line with the wrong number of marks.

The exit code is 1 for a mistake in the register or the rulings, 2 for a wrong command line, an unreadable file or nothing to show, 3 if output was lost, and 4 if the old reader disagrees.

## The director's rulings
Rulings go in a file of their own, so the register keeps saying who came. The file follows the register's rules for text, comments, date order, names and titles. NAME is whoever has that name on the roster at the end of DATE, and the ruling follows them from there as their marks do.

    DATE | excuse | NAME | FIRST DAY | LAST DAY
    DATE | makeup | NAME | PIECE
    DATE | allow | NAME | PIECE
    DATE | limits | PIECE | MINIMUM | PERCENT

- **excuse.** Their absences on those days, from any piece, no longer count among the rehearsals that they were called to. The days may be before or after DATE, and marks of present still count.
- **makeup.** One absence from that piece, on or before DATE, counts as attended. It takes the earliest that isn't excused, or else the earliest that is.
- **allow.** They may sing that piece although they fall short.
- **limits.** These replace `--minimum` and `--percent` for that piece. The last such line wins.

A make-up or an allowance needs a counted mark of present for that piece in the dates. Rulings dated after `--concert` are ignored, if they're well formed and in order. Of those before `--since`, only excuses and limits apply.

For example, examples/autumn.rulings has:

    # The director's rulings for the autumn term.
    2026-09-10 | excuse | Dev Rao | 2026-09-01 | 2026-09-10
    2026-10-06 | makeup | Bea Ortiz | Gloria
    2026-10-06 | makeup | Ann Park | Gloria
    2026-10-13 | allow | Finn Berg | Gloria
    2026-10-13 | limits | Ave verum | 3 | 50

`tmp/main list examples/autumn.register --rulings examples/autumn.rulings` prints:

    To sing a piece: at least 2 rehearsals of it, and 75% of those called to.

    Ave verum: 3 of 5 may sing (at least 3 rehearsals, and 50%)
      yes  soprano  Eve Novak  attended 3 of 4; missed 2026-09-14
      yes  alto     Bea Ortiz  attended 3 of 4; missed 2026-10-05
      yes  alto     Ann Park   attended 4 of 4
      no   tenor    Finn Berg  attended 2 of 2, needs at least 3; not in the choir for 2
      no   bass     Dev Rao    attended 2 of 3, needs at least 3; missed 2026-10-12; excused 2026-09-07

    Gloria: 5 of 5 may sing
      yes  soprano  Eve Novak  attended 2 of 2; not called to 1
      yes  alto     Bea Ortiz  attended 2 of 2; made up 2026-10-05; not called to 1
      yes  alto     Ann Park   attended 2 of 2; not called to 1
      yes  tenor    Finn Berg  attended 1 of 1, needs at least 2, but allowed; not in the choir for 2
      yes  bass     Dev Rao    attended 2 of 2; excused 2026-09-07

    Not counted for or against anyone:
      2026-09-28 (line 12): 4 marks for 5 singers

    Rulings not used:
      2026-10-06 (line 4): no absence to make up

    Checked 6 evenings against the old reader.

Bea's make-up, Finn's allowance and Dev's excuse each win them a place in the Gloria. The Ave verum now needs three rehearsals, which Finn and Dev don't have: Dev's excuse doesn't count as one. Ann had nothing to make up.

**`Rulings not used:`** covers the rulings that are dated from `--since` to `--concert`, whatever `--piece` says and even if the singer has left. Each row gives the first of these that fits, and changes nothing in the list:

- **`no rehearsal of PIECE`** in the dates. Check the title's spelling.
- **`no mark of present`,** for a make-up or an allowance.
- **`no absence to make up`.** There was none on or before its date, or the make-ups above it took them all.
- **`no absence to excuse`** on its days, whatever other rulings say.

A `limits` ruling from before `--since` gets the first of those rows too, if no rehearsal from the top of the register to the concert has its title, counted or not. So limits for an earlier season's pieces aren't mentioned, and nor is any other ruling from before `--since`.

A malformed line, a name that isn't on that day's roster, a first day after the last, or a PIECE that's empty or has a `;` gives no list, and the message names `rulings line N`.

## The dress rehearsal
With `--dress DATE`, a singer who missed that day's rehearsal of a piece may not sing it, even if they reach both limits. If the piece was rehearsed more than once that day, one of those is enough. The dress rehearsal still counts as an ordinary one too, and so do any after it.

`tmp/main list examples/autumn.register --dress 2026-10-05 --piece "Ave verum"` prints:

    To sing a piece: at least 2 rehearsals of it, and 75% of those called to.
    The dress rehearsal on 2026-10-05 is compulsory for its pieces.

    Ave verum: 3 of 5 may sing
      yes  soprano  Eve Novak  attended 3 of 4; missed 2026-09-14
      no   alto     Bea Ortiz  attended 3 of 4, missed the dress rehearsal; missed 2026-10-05
      yes  alto     Ann Park   attended 4 of 4
      yes  tenor    Finn Berg  attended 2 of 2; not in the choir for 2
      no   bass     Dev Rao    attended 2 of 4, below 75%; missed 2026-09-07, 2026-10-12

    Also rehearsed: Gloria

    Not counted for or against anyone:
      2026-09-28 (line 12): 4 marks for 5 singers

    Checked 6 evenings against the old reader.

Bea reaches both limits, but wasn't there that day. An allowance would let her off, and her reason would then have `, missed the dress rehearsal, but allowed`. An excuse, a make-up or a `limits` ruling wouldn't.

**Only a counted mark of absent bars anyone.** As on any evening, nobody is absent if they weren't in the choir or their section wasn't called. A rehearsal with the wrong number of marks counts neither for nor against anyone.

So the dress rehearsal bars nobody from a piece that has no counted rehearsal that day. Any such pieces in the list are named directly under the line about the dress rehearsal, once each, in the order and spelling of their headings:

    That day has no counted rehearsal of: Sanctus; Gloria

If one of them was rehearsed that day, look for a line with the wrong number of marks, a misspelled title or no pieces. Mend it, and run `list` again. One section's rehearsal of a piece is a counted rehearsal, so that piece isn't named.

If DATE has no rehearsal, or is before `--since` or after `--concert`, there's no list, and the exit code is 2. It's no mistake if none of the listed pieces was rehearsed that day.

## The notes, and putting the register right
The register can't tell what you meant, so `list` counts every line as it stands, and says where to look. The notes change no verdict, count, reason or exit code. The first two kinds below cover the dates from `--since` to `--concert`. If a line is right, leave it, and its note stays. If it's wrong, mend it in an editor, since the writer only adds lines, and run `list` again.

**`Also rehearsed: Ave verum; Glorai`** names the pieces that `--piece` left out. If one is a misspelling of a listed piece, its evenings aren't counted for that piece. Search the register for it, and correct the title.

**`Worth checking:`** has a row with the date and number of each of these lines, whatever `--piece` says, and even if the singer has left:

- **`may repeat line M, and both count`.** This rehearsal shares its date, a called section and a piece with line M. If you entered one evening twice, keep the line with the right marks, and delete the other or put `#` before it. A rehearsal with the wrong number of marks counts for nothing, so it's never either of the two.
- **`NAME is taken for the singer who left at line M`.** Whoever joined here has that singer's marks. If it's someone else, give them a name that nobody has had, such as "Sam Lee (bass)", on the join line and on any later line that means them. Adding a `rename` doesn't help, since the marks follow it.
- **`NAME is taken for a newcomer, though that name was used before`.** Whoever joined here starts with no marks, but someone had that name on a line above, perhaps in other capitals or before a change of name. If it's a former singer coming back, write the name exactly as it was when they left, on the join line and on any later line that means them. The note then says that they're taken for that singer. To list them under another name, add a `rename`.

Correcting a name in those ways moves nobody, so the marks stay as they are.

After the register's rows come those of the rulings, in their order:

- **`may repeat rulings line M, and both count`.** This make-up took an absence, and has the date, singer and piece of line M, which is the first such make-up. If the singer did only one, delete this line or put `#` before it. A repeat that took no absence is only under "Rulings not used".

**`Ignored after the concert:`** comes just above "Checked", and gives the first line of each file that's dated after `--concert`. Any kind of line counts, except blank lines and comments, and a file with no such line has no row. Check the date, since a mistyped year puts a line here:

    Ignored after the concert:
      2062-10-05 (line 7) and below
      2062-10-08 (rulings line 8) and below

A slip of another kind gets no note. A returning singer whose name is misspelled, as "Anne Lee" for "Ann Lee", starts again with no marks, and nothing says so. Nor is there a note for a wrong mark, or for an evening or a make-up that's entered again under another date.

## The register
It's UTF-8 text, in date order, and its lines end with LF or CR LF. Blank lines and those that begin with `#` are skipped.

    DATE | join | NAME | SECTION
    DATE | leave | NAME
    DATE | move | NAME | SECTION
    DATE | rename | NAME | NEW NAME
    DATE | rehearsal | all, or SECTION, SECTION | PIECE; PIECE | MARKS

The sections are soprano, alto, tenor and bass. MARKS has a P (present) or an A (absent) for everyone on the roster, section by section, and within each in the order that they came to it. NOTES.md has the finer points.

The Python writer still keeps the register. For a rehearsal it takes the names of those who came, and works out the marks. The old reader also runs by itself.

    python3 legacy/register_writer.py my.register 2026-09-01 join "Ann Lee" soprano
    python3 legacy/register_writer.py my.register 2026-09-07 rehearsal all "Ave verum; Gloria" "Ann Lee"
    python3 legacy/register_reader.py my.register 2026-09-07

## How sure it is
### Proved
These start from the lines of the two files, once their fields have been read.

**Marks**
- Each rehearsal gets the roster of the lines above it, and nobody holds two positions.
- A singer has the marks at the positions that they held, under any of their names, in any of their sections and from before any time away. They have nobody else's.
- Nobody is counted absent or present before they joined, while they were away, at another section's rehearsal or on an evening with the wrong number of marks.

**Who may sing**
- The list has the pieces of `--piece`, or without it, each one that was rehearsed in the dates. A piece gets each of its evenings in the dates once, and no others.
- Each piece has a row for each singer on the concert's roster, and its heading counts the rows that say "yes".
- A row says "yes" exactly when the singer reaches both of the piece's limits and didn't miss its dress rehearsal, or else has an allowance. Excuses and make-ups count toward the limits. With no rulings, the marks alone decide.
- Whatever the rulings, nobody may sing a piece without a counted mark of present for it.
- A higher count of rehearsals attended, or a lower count missed, never puts a singer below the limits.

**Rulings**
- Each of a singer's absences is just one of missed, made up and excused, as the rules above say. They stay in the register's order.
- A ruling about a singer follows them as their marks do. It changes nobody else's verdict, absences or limits.
- Adding an excuse, a make-up or an allowance, anywhere in date order, never costs anyone their place.

**The dress rehearsal**
- A singer missed a piece's dress rehearsal exactly when, on the day of `--dress`, they have a counted mark of absent for that piece and none of present. They may then sing it only by an allowance. Without `--dress`, nobody missed one.
- `--dress` never turns a no into a yes, changes nobody's absences, and changes no verdict for a piece that wasn't rehearsed that day.
- It doesn't bar a singer who wasn't in the choir or wasn't called. A rehearsal with the wrong number of marks bars nobody.
- Each listed piece either has a counted rehearsal that day or is named, once, as having none, and never both. No other title is named.
- There's no list unless its day is in the dates and has a rehearsal.

**Notes**
- The notes and "Rulings not used" change no verdict, count or reason.
- Each piece that was rehearsed in the dates is either listed or "Also rehearsed", and never both.
- The register's lines worth checking are just the repeats and joins described above, in the register's order, each with the right name or line M. A join is noted as a former singer's exactly when it brings one back.
- "Ignored after the concert" has the first line of each file that's dated after the concert, if there is one. Every line below it is after the concert too.

**Mistakes**
- Only blank lines and comments are skipped in reading a file, and its lines have to be in date order.
- The check of the register passes exactly when each change fits the roster above it. The check of the rulings passes exactly when each name is on its day's roster. Otherwise, each finds the first line that's wrong. It's only tested that the command gives these checks every line up to the concert, and then stops and names the line.
- Apart from help, nothing goes to standard output until the old reader has agreed, as described next. It gets the same text, and is asked about every evening in the dates.

The proofs assume that the program doesn't panic or run out of memory. They don't show that a good register gets a list, since either reader could refuse it.

They also take the rules as they're written in these files, so read them beside NOTES.md:

| File in src/ | What it says |
|-|-|
| rulebook.stet | What a register means, in names, sections and positions. It shares no code with the program. |
| ruling_book.stet | What the rulings mean. |
| whole_register.stet | The rules for a whole list. |
| fairness.stet | What rulings can never do. |
| dress_rehearsal.stet | What `--dress` can never do. |
| doubts.stet | Which of the register's lines are worth checking. |

### Checked on every run
The old reader has to find just the same rehearsal lines in the dates, and give each the same date, sections, pieces, marks and singer in each position. It knows nothing of who a singer was on other evenings, or of rulings or eligibility, and isn't asked about changes below the last evening. Nor is it asked about rehearsals before `--since`, whose titles only decide whether earlier limits are under "Rulings not used".

### Only tested
- **What's read:** the command line and its refusal of a repeated option, which file is read as which, splitting the text into lines and fields, what each field means, and which spellings are the same name or title.
- **How the list is printed:** its layout and all of its wording. That includes the numbers and dates in a reason, and the way that headings, notes and the lines about the dress rehearsal are written out. It also includes the spelling of titles, and their order without `--piece`, after "Also rehearsed" or after "no counted rehearsal of".
- **These parts of the list:** the counts after "not in the choir for" and "not called to", which make-ups are worth checking, and the paragraphs "Not counted", "Rulings not used" and "Checked".
- **The rest:** what `evening` shows, the error messages, the exit codes and all of the Python.

The whole output of both commands is compared with a separate model on made-up choirs, with and without `--concert`, `--since`, `--piece`, `--rulings` and `--dress`, and with names and titles typed in many ways. The writer is tested with a disk that fills at each byte of a line. Another test counts the bytes that a list allocates, to see that they don't grow with an evening's pieces times its roster, with or without rulings. The list itself is held in memory, and has a row for each singer and listed piece, with the date of each absence.

The largest made-up choir has 3,000 evenings, 200 singers and 15,000 rulings, and its list takes about 5 seconds. The old reader replays every change for each evening, so twice the years take about four times as long. `--since` avoids that.
