// Words what the command prints. A table or `replace_control_chars` makes the register's text safe
// to show.
import printf
import time { Date }
import unicode
import ./absences { Absence, Status }
import ./eligibility { Limits, Standing }
import ./history { Evening }
import ./listing { Listing }
import ./notes/line_note { LineNote }
import ./notes/notes { Notes }
import ./programme { Piece }
import ./records { Records }
import ./register { Section }
import ./roster { Singer }
import ./terms { Terms }

fn indented_table(rows: [List<Text>], alignments: [unicode.Align]) -> Text {
  unicode.format_table(rows, alignments).lines().map(line => "  {line}\n").join("")
}

fn miscount(marks: Size, singers: Size) -> Text {
  "{marks.with_noun("mark")} for {singers.with_noun("singer")}"
}

// Shows who held each position, and their marks unless the number of marks is wrong.
pub fn positions(evening: Evening) -> Text {
  rehearsal = evening.rehearsal
  called: Text = if Section.all.all(section => rehearsal.called.has(section)) {
    "all sections"
  } else {
    rehearsal.called.map(section => section.name).join(", ")
  }

  pieces: Text = if rehearsal.pieces.is_empty() { "no pieces" } else { rehearsal.pieces.join("; ") }
  var text =
    "{evening.date} (line {evening.line}), {called}: {printf.replace_control_chars(pieces)}\n"
  if evening.is_miscounted() {
    text.add("Not counted: {miscount(rehearsal.marks.size, evening.singers.size)}\n")
  }

  var rows = List<List<Text>>()
  for at, singer in evening.singers {
    var row: List<Text> = ["{at + 1}", singer.section.name, singer.name]
    if not evening.is_miscounted() {
      row.push(
        if rehearsal.called.has(singer.section) { rehearsal.marks[at].name } else { "not called" }
      )
    }

    rows.push(row)
  }

  text + indented_table(rows, [:right])
}

// Returns a part of a reason, which is empty if no absence has this status.
fn dates_part(label: Str, settled: [Absence], status: Status) -> Text {
  dates = settled.filter(absence => absence.status == status).map(absence => "{absence.date}")
  if dates.is_empty() { "" } else { "; {label} {dates.join(", ")}" }
}

fn reason(standing: Standing, limits: Limits) -> Text {
  tally = standing.tally
  var text = "attended {standing.attended()} of {standing.attended() + standing.missed()}"
  match standing.shortfall {
    none => {}
    some(:too_few) => text.add(", needs at least {limits.minimum}")
    some(:share_too_low) => text.add(", below {limits.percent}%")
  }

  if standing.missed_dress { text.add(", missed the dress rehearsal") }
  if standing.may_sing and standing.needs_allowance() { text.add(", but allowed") }
  text.add(dates_part("missed", standing.absences, :missed))
  text.add(dates_part("made up", standing.absences, :made_up))
  text.add(dates_part("excused", standing.absences, :excused))
  if tally.not_member > 0 { text.add("; not in the choir for {tally.not_member}") }
  if tally.not_called > 0 { text.add("; not called to {tally.not_called}") }
  text
}

fn answer_rows(piece: Piece, singers: [Singer], terms: Terms) -> List<List<Text>> {
  // Each singer has one row, which has "yes" beside their name exactly when they may sing.
  claim result.size == singers.size
  claim every at, singer in singers {
    standing = terms.standing(piece, singer)
    result[at] is [answer, section, name, why]
      and answer == (if standing.may_sing { "yes" } else { "no" })
      and section == singer.section.name
      and name == singer.name
      and why == reason(standing, terms.limits_for(piece))
  }

  var rows = List<List<Text>>()
  for singer in singers {
    standing = terms.standing(piece, singer)
    rows.push([
      if standing.may_sing { "yes" } else { "no" },
      singer.section.name,
      singer.name,
      reason(standing, terms.limits_for(piece)),
    ])
  }

  rows
}

fn piece_heading(title: Str, eligible: Size, singers: Size, own_limits: Limits?) -> Text {
  heading = "{printf.replace_control_chars(title)}: {eligible} of {singers} may sing"
  limits = own_limits else return "{heading}\n"
  "{heading} (at least {limits.minimum.with_noun("rehearsal")}, and {limits.percent}%)\n"
}

fn piece_list(piece: Piece, singers: [Singer], terms: Terms) -> Text {
  // The heading counts those who may sing, and the table below it is made from `answer_rows`.
  spec may_sing = singers.count(singer => terms.standing(piece, singer).may_sing)
  claim result
    == piece_heading(piece.title, may_sing, singers.size, terms.own_limits(piece))
      + indented_table(answer_rows(piece, singers, terms), [])

  rows = answer_rows(piece, singers, terms)
  eligible = rows.count(row => row[0] == "yes")
  piece_heading(piece.title, eligible, singers.size, terms.own_limits(piece))
    + indented_table(rows, [])
}

fn title_list(titles: [Text]) -> Text { printf.replace_control_chars(titles.join("; ")) }

fn introduction(limits: Limits, dress: Date?, not_at_dress: [Text]) -> Text {
  needed = limits.minimum.with_noun("rehearsal")
  usual = "To sing a piece: at least {needed} of it, and {limits.percent}% of those called to.\n"
  day = dress else return usual
  text = "{usual}The dress rehearsal on {day} is compulsory for its pieces.\n"
  if not_at_dress.is_empty() { return text }
  "{text}That day has no counted rehearsal of: {title_list(not_at_dress)}\n"
}

// This and `paragraph` end with a blank line, and are empty if there's nothing to say.
fn also_rehearsed(titles: [Text]) -> Text {
  if titles.is_empty() { return "" }
  "Also rehearsed: {title_list(titles)}\n\n"
}

// What follows the date and the line in a note's row.
fn wording(note: LineNote) -> Text {
  match note.remark {
    :miscounted(marks, singers) => ": {miscount(marks, singers)}"
    :may_repeat(line) => ": may repeat {note.file.label} {line}, and both count"
    :former_singer(name, left_at) => ": {name} is taken for the singer who left at line {left_at}"
    :used_name(name) => ": {name} is taken for a newcomer, though that name was used before"
    :no_rehearsal(title) => ": no rehearsal of {title}"
    :no_mark => ": no mark of present"
    :nothing_to_make_up => ": no absence to make up"
    :nothing_to_excuse => ": no absence to excuse"
    :first_ignored => " and below"
  }
}

// Under a heading that names the file, a row says just "line".
fn paragraph(heading: Str, notes: [LineNote], heading_names_file: Bool = false) -> Text {
  if notes.is_empty() { return "" }
  rows = notes.map(note => {
    label = if heading_names_file { "line" } else { note.file.label }
    "  {note.date} ({label} {note.line}){printf.replace_control_chars(wording(note))}\n"
  })

  "{heading}:\n{rows.join("")}\n"
}

fn footnotes(evenings: [Evening], notes: Notes) -> Text {
  also_rehearsed(notes.also_rehearsed)
    + paragraph("Not counted for or against anyone", notes.not_counted)
    + paragraph("Worth checking", notes.worth_checking)
    + paragraph("Rulings not used", notes.not_used, heading_names_file: true)
    + paragraph("Ignored after the concert", notes.ignored)
    + "Checked {evenings.size.with_noun("evening")} against the old reader.\n"
}

pub fn concert_list(records: Records, listing: Listing, notes: Notes) -> Text {
  // Each piece's list is there in turn, for these singers and these terms, with nothing between.
  // The notes only come above and below them (rule 6).
  spec lists = listing.pieces.map(piece => piece_list(piece, listing.singers, listing.terms))
  claim result
    == introduction(listing.terms.usual, listing.terms.dress, notes.not_at_dress)
      + "\n"
      + lists.join("\n")
      + "\n"
      + footnotes(records.evenings, notes)

  top = introduction(listing.terms.usual, listing.terms.dress, notes.not_at_dress)
  body = listing.pieces.map(piece => piece_list(piece, listing.singers, listing.terms)).join("\n")
  "{top}\n{body}\n{footnotes(records.evenings, notes)}"
}
