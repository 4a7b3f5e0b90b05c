# Notes

## Rules that must always hold
Comments in the code cite these by number. "In the dates" means from `--since` to `--concert`.

1. A mark goes to the singer who held its position that evening, and follows them through changes of name or section.
2. I'm never counted absent before I joined, while I was away from the choir, or from another section's rehearsal.
3. An evening with the wrong number of marks counts neither for nor against anyone.
4. I may sing a piece exactly when I've rehearsed it enough, counting my excuses and make-ups, and didn't miss a rehearsal of it that `--dress` makes compulsory, or else when the director allows it. Whatever the rulings, I never may without a counted mark of present for it.
5. The secretary never gets a list that rests on an evening which the old reader reads differently, or that leaves out one which it finds in the dates.
6. The notes above and below the pieces change no verdict, count or reason.
7. Every piece that was rehearsed in the dates is either listed or named as also rehearsed, and never both.
8. Memory doesn't grow with the number of pieces on an evening times the size of its roster.
9. A ruling about me follows me as my marks do, and changes nobody else's verdict or reason.
10. Adding an excuse, a make-up or an allowance never costs anyone their place.
11. `--dress` never turns a no into a yes, and changes nothing in the list of a piece that wasn't rehearsed that day.
12. With `--dress`, each listed piece either has a counted rehearsal that day or is named as having none, and never both.
13. No option that I give is silently dropped.

## Other rules
- A singer needs at least 2 rehearsals of a piece, and at least 75% of those that they were called to. Options change both, and a piece's last `limits` ruling replaces them, even if it's stricter.
- Roster order is sopranos, altos, tenors and basses, each in the order that they came to the section. Leaving closes the gap, and a change of name moves nobody.
- Everyone on the roster has a mark at a section's rehearsal, as at any other. The marks of the sections that weren't called are ignored, so sitting in on another section earns nothing either.
- Someone who joins under a former singer's name is that singer. They get their marks back, and aren't absent for the time away. The join gets a note, which names the line where they last left.
- "ann lee" isn't the same singer as "Ann Lee". Someone who comes back under another spelling, or under a name that they gave up by a change of name, starts again with no marks. A newcomer's join gets a note if anyone had that name on a line above, even before `--since`. For that note alone, case is ignored.
- A rehearsal that's entered twice counts twice, since a day may have two. One that shares its date, a called section and a piece with one above it gets a note, whatever their marks, which names the first such line. A rehearsal with the wrong number of marks is never either of the two.
- The notes on joins and rehearsals are under "Worth checking", in the register's order. They cover the lines in the dates, whatever `--piece` says and whether or not the singer is still in the choir.
- A title that's misspelled on one evening is another piece. The pieces in the dates that `--piece` leaves out are named after "Also rehearsed", in the order and spelling that they would have without it.
- A line that's dated before the one above it refuses the register. Nobody can tell whether the marks in between were written with that change or without it.
- If the old reader disagrees about an evening, or finds one that the command didn't, no list is printed, and the evening's line is named. The exit code is 4, as it is when only the old reader refuses the register. The old reader needn't be asked about changes below the last evening, and isn't asked about rehearsals before `--since`.
- Lines with the same date take effect from top to bottom, so someone who joins below a rehearsal has no mark in it.
- Any mistake but the wrong number of marks, such as an unknown mark or name, refuses the whole register and names the line. Lines after `--concert` only have to be well formed and in date order.
- A line with another kind of line break in it, such as a lone CR, is a mistake, even in a comment.
- In a name or a title, it makes no difference how an accent was typed, or how many spaces of what kind are between the words or at either end. Soft hyphens, spaces with no width and marks of direction are ignored.
- Nobody can be renamed to the name of a present or former singer, but a name that was given up by a change of name is free.
- Titles that differ only in case are one piece, spelled as it first was in the dates. A piece that's named twice in a rehearsal counts once.
- Pieces are listed in the order of `--piece`, or else of their first rehearsal. A `--piece` that wasn't rehearsed in the dates is refused, since it's probably misspelled. One that's given twice is listed twice.
- A piece that was rehearsed only on evenings with the wrong number of marks is listed, and nobody may sing it.
- Singers who have left aren't listed.
- When the writer reports an error, such as a full disk, it has added nothing, so it's safe to try again. After a power cut, look at the last line, since a part of one can't be told from a whole one.
- A ruling's NAME is whoever has that name on the roster at the end of its date. So it can't name someone who left that day, or use a name that was given up that day.
- An excuse covers every absence on its days, before or after its date. A make-up takes one absence from one piece, on or before its date: the earliest that isn't excused, or else the earliest that is. Make-ups apply in the file's order, after all excuses.
- A make-up that's entered twice counts twice, since the singer may have done two.
- Two rehearsals that were missed on one day are two absences. One excuse covers both, but each needs its own make-up.
- Missing an evening that has no pieces is no absence, so there's nothing in it to excuse.
- Make-ups and allowances need a counted mark of present for the piece in the dates, which may be later than the ruling.
- Rulings after `--concert` only have to be well formed and in date order. Those before `--since` are all checked, but only their excuses and limits apply.
- "Rulings not used" covers the rulings that are dated in the dates, and the limits before them, whatever `--piece` says and even if the singer has left. An allowance that isn't needed, an excuse that repeats another and limits that a later line replaces aren't among them.
- A ruling's MINIMUM and PERCENT are written as the options are, so "50%" is a mistake.
- A mistake in the rulings refuses the whole list. One in the register is named before it, and a malformed ruling before a name that isn't on the roster. A rulings file that isn't UTF-8 is unreadable, as a register is.
- A singer missed a piece's dress rehearsal if, on the day of `--dress`, they have a counted mark of absent for that piece and no counted mark of present for it. So coming only for another piece, or sitting in on another section, doesn't help. Nor does a rehearsal that day with the wrong number of marks.
- Only an allowance lets a singer off the dress rehearsal. An excuse, a make-up or a `limits` ruling doesn't.
- `--dress` needs a rehearsal on its day, in the dates. Any will do, even one with no pieces or the wrong number of marks, which then bars nobody.
- A `--dress` day that's outside the dates or has no rehearsal is named after a mistake in either file or a disagreement with the old reader, and before a piece that wasn't rehearsed.
