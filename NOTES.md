# Notes

## Rules that must always hold
Comments in the code cite these by number. "In the dates" means from `--since` to `--concert`.

1. A mark goes to the singer who held its position that evening, and follows them through changes of name or section.
2. I'm never counted absent before I joined, while I was away from the choir, or from another section's rehearsal.
3. An evening with the wrong number of marks counts neither for nor against anyone.
4. I may sing a piece exactly when I've rehearsed it enough, counting my excuses and make-ups, and didn't miss a rehearsal of it that `--dress` makes compulsory, or else when the director allows it. Whatever the rulings, I never may without a counted mark of present for it.
5. The secretary never gets a list that rests on an evening which the old reader reads differently, or that leaves out one which it finds in the dates.
6. The notes above and below the pieces change no verdict, count or reason.
7. Every piece that was rehearsed in the dates is either listed or named as also rehearsed, and never both.
8. Memory doesn't grow with the number of pieces on an evening times the size of its roster.
9. A ruling about me follows me as my marks do, and changes nobody else's verdict or reason.
10. Adding an excuse, a make-up or an allowance never costs anyone their place.
11. `--dress` never turns a no into a yes, and changes nothing in the list of a piece that wasn't rehearsed that day.
12. With `--dress`, each listed piece either has a counted rehearsal that day or is named as having none, and never both.
13. No option that I give is silently dropped.

## Other rules
These are the ones that neither SPEC.md nor README.md gives.

### Reading the files
- Lines end with LF or CR LF. Any other line break, such as a lone CR, is a mistake, even in a comment.
- In a name or a title, it makes no difference how an accent was typed, or how many spaces of what kind are between the words or at either end. Soft hyphens, spaces with no width and marks of direction are ignored.
- Lines with the same date take effect from top to bottom, so someone who joins below a rehearsal has no mark in it.
- Nobody can be renamed to the name of a present or former singer. A name that was given up by a change of name is free, and whoever joins under it starts with no marks.
- Any mistake but the wrong number of marks refuses the whole list. In the rulings, that includes a name that isn't on the day's roster, even before `--since`, a first day after the last, and a PIECE that's empty or has a `;`. Lines after `--concert` only have to be well formed and in date order.
- A file that isn't UTF-8 is unreadable, and not a mistake.
- If several things are wrong, the first of these is named: a mistake in the register, a malformed ruling, a ruling's name, a disagreement with the old reader, the day of `--dress`, and a piece that wasn't rehearsed.
- If the old reader disagrees about an evening, its line is named. The exit code is also 4 if only that reader refuses the register. It isn't asked about rehearsals before `--since`, or changes below the last evening.
- When the writer reports an error, such as a full disk, it has added nothing, so it's safe to try again. After a power cut, look at the last line.

### Pieces
- Pieces are listed in the order of `--piece`, or else of their first rehearsal, and spelled as they first were in the dates. "Also rehearsed" has the order and spelling of a list without `--piece`, and the pieces that the dress day lacks have those of their headings.
- A `--piece` that wasn't rehearsed in the dates is refused. One that's given twice is listed twice, but named only once as lacking on the dress day. Any other option that's given twice is refused, even with the same value.
- A piece that's named twice in a rehearsal counts once.
- A piece that was rehearsed only on evenings with the wrong number of marks is listed, and nobody may sing it.

### Verdicts
- Sitting in on another section's rehearsal earns nothing, and missing an evening that has no pieces is no absence.
- Two rehearsals that were missed on one day are two absences. One excuse covers both, but each needs its own make-up. Marks of present on excused days still count.
- Make-ups apply in the file's order, after all excuses.
- The mark of present that a make-up or an allowance needs has to be in the dates, and may be later than the ruling.
- A singer missed a piece's dress rehearsal if, on the day of `--dress`, they have a counted mark of absent for that piece and none of present. That day's rehearsals, and any after it, also count as ordinary ones.
- `--dress` needs a rehearsal on its day, in the dates, or the exit code is 2. Any will do, even one with no pieces, none of the listed ones or the wrong number of marks. One section's rehearsal of a piece keeps it from being named as lacking.

### Notes
- "Worth checking" and "Rulings not used" cover the lines in the dates, whatever `--piece` says and even if the singer has left. Their rows are in the files' order, with the register's first.
- A repeat names the first line that it repeats, whatever their marks. A rehearsal with the wrong number of marks is never either of the two, and a repeated make-up that took no absence is only under "Rulings not used".
- A returning singer's note names the line where they last left. A newcomer gets a note if anyone had that name on a line above, even before `--since` or in other capitals.
- A ruling that wasn't used gets the first reason that fits, in README.md's order. An allowance that isn't needed, an excuse whose absences other rulings cover and limits that a later line replaces get none.
- Of the rulings before `--since`, only limits can be under "Rulings not used". They are if no rehearsal from the top of the register to the concert has their title, counted or not.
- Blank lines and comments never count as "Ignored after the concert".
