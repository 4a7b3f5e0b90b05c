# Reviews
The owner has since settled the first review's points 1 and 2, and the second's 1, 2 and 3. README.md says what happens now. The other points stay as they are.

## 2027-01-07, after `--dress` was added
**No bug was found.**

### What was tried
- 1,500 small random choirs with `--rulings`, `--since` and `--dress`, against a new model written from NOTES.md. They had many lines on one day, returning singers and reused names. Every verdict and count agreed. Each was then run with one file cut short or damaged, and there was no panic and no disagreement between the readers.
- Each character below U+20000 in a title. The readers disagree only on 56 combining marks that are newer than Python 3.11's Unicode, and that gives no list rather than a wrong one.
- Options at and past their limits, the years 0000, 0001 and 9999, the two files swapped, a register twice over, the list piped back in, links, and a closed output.
- 60 writers at once, and the writer with odd names and through a link. No line was lost, and no evening was miscounted.
- 30 years of 200 singers (5 s), 60 years of 300 (32 s, or 1 s with `--since` for the last term), 3,000 singers (2 s) and a 200 MB comment (2 s).

### For the owner to decide
Each of these follows the written rules or could be what you want, but could also give someone the wrong verdict. The most serious come first. The examples add lines to this register:

    2026-09-01 | join | Ann | soprano
    2026-09-01 | join | Bea | alto
    2026-09-07 | rehearsal | all | Gloria | PP
    2026-09-14 | rehearsal | all | Gloria | PP
    2026-09-21 | rehearsal | all | Gloria | PP

1. **A second `--rulings` or `--dress` replaces the first, with no warning.** No page says so. The first rulings file isn't even opened, so it needn't exist. With examples/autumn.rulings the Gloria has 5 of 5, and with an empty file as a second `--rulings` it has 2 of 5. Likewise, add `2026-10-12 | rehearsal | all | Gloria | PA` and `2026-10-13 | rehearsal | all | Kyrie | PP`, and give `--dress` for both days. Bea gets a yes for the Gloria, and the only sign is that the list's second line names just the 13th. Should a repeat be refused, or should both apply?
2. **A dress rehearsal can bar nobody, while the list says that it's compulsory.** This includes the open question in NOTES.md. With `--dress 2026-10-12`, Bea gets a yes for the Gloria although she wasn't there, if that day's line:
   - has the wrong number of marks (`all | Gloria | PAP`). It's under "Not counted", which doesn't say that it's the dress rehearsal.
   - misspells the title (`all | Glorai | PA`). The only sign is the extra piece.
   - has no pieces (`all | | PA`). There's no sign at all.
   - doesn't call her section (`soprano | Gloria | PA`), or falls between her leaving and coming back. Her reason has only "not called to 1" or "not in the choir for 1".

   Should the list say when the dress rehearsal counted for none of the listed pieces?
3. **A change that's put in by hand above a rehearsal can swap its marks, with no note.** With `2026-10-12 | rehearsal | all | Gloria | PA`, Bea was absent. Put `2026-10-01 | move | Ann | tenor` above it, and Ann is the one who missed it. The number of marks is still right, and the old reader agrees. The writer refuses a late entry, so the secretary may well make one in an editor. Should README.md warn of that?
4. **Without `--since`, an allowance never runs out.** `2026-09-02 | allow | Bea | Gloria` lets her off a dress rehearsal on 2026-10-12, and nothing limits it to one season. Her reason does say "but allowed". An allowance that's dated before `--since` or after `--concert` is dropped instead, and isn't under "Rulings not used".
5. **A singer who comes back under a misspelled name starts again, with no note,** as README.md says. If Bea leaves and "Beatrice" joins, she gets "no, attended 0 of 0".
6. **Turkish capitals make another piece.** NOTES.md says that titles which differ only in case are one piece, but "Işık" and "IŞIK" are two, since case goes by Unicode's default rules. Add two evenings of "Işık" with `PP` and one of "IŞIK" with `PA`. Bea gets "yes, attended 2 of 2" for "Işık", where 2 of 3 would be a no. "IŞIK" does show as another piece. So does a title with a curly apostrophe in place of a straight one.
7. **A last line that was cut short may still be read.** A rulings file that ends with `limits | Gloria | 2 | 7`, cut from 75, sets 7%. The heading shows it.
8. **Saving the register from an editor while the writer runs can lose the writer's line.** When the file was replaced while the writer waited for its lock, the writer exited with 0, and the new file didn't have the line. It took a lock that was held on purpose to see this.

## 2027-01-07, a second review of the same code
**No bug was found.** This one looked where the review above didn't. That review's eight points are still open.

### What was tried
- 600 random choirs from the writer, across a new year and a leap day, with names and titles that look like the format's own words (`all`, `join`, `#1`, `--help`, `PA`). Each list was compared with others that have to match it:
  - `--concert` and `--since`, with taking out the lines that they ignore
  - `--piece`, with that part of the whole list
  - the rulings, with the same file less its "Rulings not used"
  - both files, with copies that have a byte order mark, CR LF, tabs and no last line end
- About 199,000 titles of several characters, with stacked accents, Hangul, invisible characters and changes of case. The readers never disagreed, and the titles fell into the same pieces as by Python's case folding.
- The program moved, reached through a link or the PATH, with no environment, with misleading Python settings, in a folder of decoy Python modules, with closed streams, and 40 at once. Each list that it could print was the same. Without main.foreign, it says what's missing.
- A list that was interrupted, paused for 35 s, or had its register overwritten meanwhile, and lists taken while four writers ran. None was wrong, and no process was left behind. Killing the Python process on purpose gives a panic and no list.
- Large files of other shapes: 5,000 titles, 200,000 rulings, 50,000 evenings, 5,000 singers, and 3,000 singers replaced over the years. None took over 7 s.
- UTF-16 and zero bytes, which are refused, slips in the writer's arguments, and README.md's three printed lists, which are exact.

### For the owner to decide
None of these breaks a written rule, but each could mislead the secretary. The most serious come first. The examples use the register of Ann and Bea above.

1. **A make-up that's entered twice makes up two absences, with no note.** Change the marks of the 14th and 21st to `PA`. With `2026-10-06 | makeup | Bea | Gloria`, she gets "no, attended 2 of 3". With that line twice, she gets "yes, attended 3 of 3". A repeated rehearsal is under "Worth checking". Should a repeated make-up be too?
2. **With `--concert`, a last rehearsal whose year is mistyped vanishes.** Add two evenings of `all | Gloria | PA`, on 2026-09-28 and on 2062-10-05, meaning 2026. The writer accepts both. With `--concert 2026-10-17`, Bea gets "yes, attended 3 of 4", where 3 of 5 is a no. The only sign is "Checked 4 evenings". Should the list say how many rehearsals it ignored after the concert?
3. **A misspelled `limits` ruling that's dated before `--since` isn't pointed out.** Such rulings do apply, and a director may well set them before the term. With `2026-08-25 | limits | Glorai | 4 | 75` and `--since 2026-09-01`, both singers get a yes with 3 rehearsals, where the right title gives both a no. There's no "Rulings not used", and the only sign is that the heading has no limits of its own.
4. **If PIECES is left out, the writer takes the first singer for a piece.** `2026-09-28 rehearsal all Ann Bea` exits with 0, and adds `all | Ann | AP`. So the evening is lost to its real pieces, and if the secretary mends just the title, Ann is absent though she came. The sign is a piece called "Ann". Should the writer print the line that it added, or refuse a title that's a singer's name?
5. **Someone whose last day is the concert isn't on its list.** After `2026-10-17 | leave | Bea`, `--concert 2026-10-17` gives "Gloria: 1 of 1 may sing", and doesn't mention her. README.md does say "at the end of that day". Should it also say to date such a leave the day after?
6. **A reason names only one of the two limits.** In point 1, with no rulings, Bea has "attended 1 of 3, needs at least 2", which suggests that one make-up would do. After one, she's refused as "below 75%".
7. **Titles that differ only by "ß" and "ss" are one piece.** An evening of "Buße" and one of "Busse" are listed together as "Buße", so Ann gets "yes, attended 2 of 2". That's right for a Swiss spelling, and wrong for two different pieces.
