# Notes

## Open questions
SPEC.md leaves these open. Each has the answer that the program uses until the owner gives another.

- **How much is enough?** At least 2 rehearsals of the piece, and at least 75% of those that the singer was called to. Options change both.
- **What is roster order?** Sopranos, altos, tenors and basses, each in the order that they came to the section. Leaving closes the gap, and a change of name moves nobody.
- **Who has a mark at a section's rehearsal?** Everyone on the roster, as at any other. The marks of the sections that weren't called are ignored, so sitting in on another section earns nothing either.
- **Is someone who joins under a former singer's name the same person?** Yes: they get their marks back, and aren't absent for the time away. A newcomer with that name has to be entered under a different one, or they get the other's marks, with no warning.
- **Is "ann lee" the same singer as "Ann Lee"?** No. Someone who comes back under another spelling, or under a name that they gave up by a change of name, starts again with no marks and no warning. The alternative is to ignore case, as for titles.
- **Does a rehearsal that's entered twice count twice?** Yes, since a day may have two, even with the same pieces and marks. So running the writer twice can turn one evening into "attended 2 of 2" and a yes. The alternative is to refuse an exact repeat, or to point it out in the list.
- **What if a title is misspelled on one evening?** It's another piece. The whole list shows both, but `--piece` leaves that evening out with no warning, which can change a verdict. The alternative is to name the pieces that were left out, or to declare pieces in the register.
- **May a line be dated before the one above it?** No, the register is refused. Nobody can tell whether the marks in between were written with that change or without it.
- **What if the old reader disagrees about an evening, or finds one that the command didn't?** No list is printed, and the evening's line is named.

## Rules that must always hold
1. A mark goes to the singer who held its position that evening.
2. My marks follow me through changes of name or section.
3. I'm never counted absent before I joined, or while I was away from the choir.
4. I'm never counted absent from another section's rehearsal.
5. An evening with the wrong number of marks counts neither for nor against anyone.
6. I may sing a piece exactly when I've rehearsed it enough, and never if I haven't rehearsed it.
7. The secretary never gets a list that rests on an evening which the old reader reads differently, or that leaves out one which it finds in the dates.

## Other rules
- Lines with the same date take effect from top to bottom, so someone who joins below a rehearsal has no mark in it.
- Any mistake but the wrong number of marks, such as an unknown mark or name, refuses the whole register and names the line. Lines after `--concert` only have to be well formed and in date order.
- A line with another kind of line break in it, such as a lone CR, is a mistake, even in a comment.
- In a name or a title, it makes no difference how an accent was typed, or how many spaces of what kind are between the words or at either end. Soft hyphens, spaces with no width and marks of direction are ignored.
- Nobody can be renamed to the name of a present or former singer, but a name that was given up by a change of name is free.
- Titles that differ only in case are one piece, spelled as it first was in the dates. A piece that's named twice in a rehearsal counts once.
- Pieces are listed in the order of `--piece`, or else of their first rehearsal. A `--piece` that wasn't rehearsed in the dates is refused, since it's probably misspelled. One that's given twice is listed twice.
- A piece that was rehearsed only on evenings with the wrong number of marks is listed, and nobody may sing it.
- Singers who have left aren't listed.
- When the writer reports an error, such as a full disk, it has added nothing, so it's safe to try again. After a power cut, look at the last line, since a part of one can't be told from a whole one.
