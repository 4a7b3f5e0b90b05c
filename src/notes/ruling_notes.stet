// Finds the rulings that may be slips: those that had nothing to apply to, and repeated make-ups.
// The notes cover singers who have left and pieces that aren't listed, so they can't come from the
// list's standings.
import time { Date }
import unicode
import ../absences { Absence }
import ../attendance
import ../history { Evening }
import ../period { Period }
import ../programme { Piece }
import ../records { Records }
import ../register { Entry }
import ../roster { SingerId }
import ../rulings { Ruling }
import ./line_note { LineNote, Remark }

// Each is in the rulings' order.
pub data RulingNotes { not_used: List<LineNote> = [], repeats: List<LineNote> = [] }

// One singer's marks for one piece, after the make-ups so far. Excuses are left out, since they
// change which absence a make-up takes, but not whether it finds one.
type Account { has_mark: Bool, absences: List<Absence> }

// What the evenings in the dates have for rulings to apply to. `missed` has the dates of a singer's
// absences from any piece. It and `accounts` have only what a ruling has asked about (rule 8).
// `first_makeups` has the line of the first make-up with each date, singer and piece.
type Search {
  pieces: Map<Text, Piece>,
  with_pieces: List<Evening>,
  missed: Map<SingerId, List<Date>> = Map(),
  accounts: Map<(SingerId, Text), Account> = Map(),
  first_makeups: Map<(Date, SingerId, Text), Int> = Map(),
}

// Covers the limits from before the period, and all the rulings in it.
pub fn find(records: Records) -> RulingNotes {
  early = records.resolved.filter(ruling => not records.period.has(ruling.date))
  in_period = records.resolved.filter(ruling => records.period.has(ruling.date))
  var found = RulingNotes { not_used: unrehearsed_limits(early, records.entries) }
  if in_period.is_empty() { return found }

  var search = Search {
    pieces: programme.pieces_by_key(records.evenings),
    with_pieces: records.evenings.filter(evening => not evening.rehearsal.pieces.is_empty()),
  }

  for ruling in in_period {
    if search.lack(ruling) is some(lack) {
      found.not_used.push(note_on(ruling, lack))
    } else if search.earlier_makeup(ruling) is some(line) {
      found.repeats.push(note_on(ruling, :may_repeat(line)))
    }
  }

  found
}

fn note_on(ruling: Ruling<SingerId>, take remark: Remark) -> LineNote {
  LineNote { file: :rulings, line: ruling.line, date: ruling.date, remark }
}

// Early limits may be for an earlier season's piece, so any rehearsal of their title will do.
fn unrehearsed_limits(early: [Ruling<SingerId>], entries: [Entry]) -> List<LineNote> {
  if early.is_empty() { return [] }

  rehearsed = rehearsed_keys(entries)
  early.filter_map(ruling => {
    :limits(title, _) = ruling.says else return none
    if rehearsed.has(unicode.name_key(title)) { return none }
    note_on(ruling, :no_rehearsal(title))
  })
}

fn rehearsed_keys(entries: [Entry]) -> Set<Text> {
  var keys = Set<Text>()
  for entry in entries {
    if entry.says is :rehearsal(rehearsal) { keys.extend(rehearsal.pieces.map(unicode.name_key)) }
  }

  keys
}

// Returns what the ruling lacks, or none if it's used. A make-up that's used takes its absence.
fn Search.lack(edit self, ruling: Ruling<SingerId>) -> Remark? {
  match ruling.says {
    :favour(id, :excuse(days)) => @excuse_lack(id, days)
    :favour(id, :makeup(title)) => @piece_lack(id, title, makeup_day: ruling.date)
    :favour(id, :allow(title)) => @piece_lack(id, title, makeup_day: none)
    :limits(title, _) => if @pieces.has(unicode.name_key(title)) {
      none
    } else {
      :no_rehearsal(title)
    }
  }
}

fn Search.excuse_lack(edit self, id: SingerId, days: Period) -> Remark? {
  dates = @missed.get_or_insert_by(id, () => attendance.tally(@with_pieces, id).absent_on)
  if dates.any(date => days.has(date)) { none } else { :nothing_to_excuse }
}

// A make-up needs all that an allowance does, and an absence too.
fn Search.piece_lack(edit self, id: SingerId, title: Text, makeup_day: Date?) -> Remark? {
  key = unicode.name_key(title)
  piece = @pieces.get(key) else return :no_rehearsal(title)
  edit account = @accounts.get_or_insert_by((id, key), () => Account.new(piece, id))
  if not account.has_mark { return :no_mark }
  day = try makeup_day
  if absences.make_up(edit account.absences, day) { none } else { :nothing_to_make_up }
}

// Returns the first line that this make-up repeats. Only rulings that were used get here, which
// loses nothing, since a repeat of an unused make-up is unused too.
fn Search.earlier_makeup(edit self, ruling: Ruling<SingerId>) -> Int? {
  :favour(id, :makeup(title)) = ruling.says else return none
  first = @first_makeups.get_or_insert((ruling.date, id, unicode.name_key(title)), ruling.line)
  if first == ruling.line { none } else { first }
}

fn Account.new(piece: Piece, id: SingerId) -> Account {
  tally = attendance.tally(piece.evenings, id)
  Account { has_mark: tally.present > 0, absences: absences.settle(tally.absent_on, [], []) }
}
