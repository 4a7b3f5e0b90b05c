// Finds the rulings that had nothing to apply to, which may be slips. They're only pointed out.
import time { Date }
import unicode
import ./absences { Absence }
import ./attendance
import ./eligibility
import ./history { Evening }
import ./period { Period }
import ./programme { Piece }
import ./register { Entry }
import ./roster { SingerId }
import ./rulings { Decision, Ruling }

pub type Lack = no_rehearsal(title: Text) | no_mark | nothing_to_make_up | nothing_to_excuse
pub data Unused { line: Int, date: Date, lack: Lack }

// One singer's marks for one piece, after the make-ups so far. Excuses are left out, since they
// change which absence a make-up takes, but not whether it finds one.
type Record { has_mark: Bool, absences: List<Absence> }

// What the evenings in the dates have for rulings to apply to. `missed` has the dates of a singer's
// absences from any piece. It and `records` have only what a ruling has asked about (rule 8).
type Search {
  pieces: Map<Text, Piece>,
  with_pieces: List<Evening>,
  missed: Map<SingerId, List<Date>> = Map(),
  records: Map<(SingerId, Text), Record> = Map(),
}

// Covers the limits from before the period and all the rulings in it, in order. `resolved` and
// `entries` run from the top of their files to the period's end, and `evenings` are those in it.
pub fn find(
  resolved: [Ruling<SingerId>],
  entries: [Entry],
  period: Period,
  evenings: [Evening],
) -> List<Unused> {
  find_early(resolved.filter(ruling => not period.has(ruling.date)), entries)
    + find_in_period(resolved.filter(ruling => period.has(ruling.date)), evenings)
}

// Early limits may be for an earlier season's piece, so any rehearsal of their title will do.
fn find_early(early: [Ruling<SingerId>], entries: [Entry]) -> List<Unused> {
  if early.is_empty() { return [] }

  rehearsed = rehearsed_keys(entries)
  early.filter_map(ruling => {
    :limits(title, _) = ruling.says else return none
    if rehearsed.has(unicode.name_key(title)) { return none }
    Unused { line: ruling.line, date: ruling.date, lack: :no_rehearsal(title) }
  })
}

fn rehearsed_keys(entries: [Entry]) -> Set<Text> {
  var keys = Set<Text>()
  for entry in entries {
    if entry.says is :rehearsal(rehearsal) { keys.extend(rehearsal.pieces.map(unicode.name_key)) }
  }

  keys
}

fn find_in_period(in_period: [Ruling<SingerId>], evenings: [Evening]) -> List<Unused> {
  if in_period.is_empty() { return [] }

  var search = Search {
    pieces: programme.pieces_by_key(evenings),
    with_pieces: evenings.filter(evening => not evening.rehearsal.pieces.is_empty()),
  }

  var found = List<Unused>()
  for ruling in in_period {
    if search.lack(ruling) is some(lack) {
      found.push(Unused { line: ruling.line, date: ruling.date, lack })
    }
  }

  found
}

fn Search.lack(edit self, ruling: Ruling<SingerId>) -> Lack? {
  match ruling.says {
    :favour(id, :excuse(days)) => @excuse_lack(id, days)
    :favour(id, :makeup(title)) => @piece_lack(id, title, makeup_day: ruling.date)
    :favour(id, :allow(title)) => @piece_lack(id, title, makeup_day: none)
    :limits(title, _) => if @pieces.has(unicode.name_key(title)) {
      none
    } else {
      :no_rehearsal(title)
    }
  }
}

fn Search.excuse_lack(edit self, id: SingerId, days: Period) -> Lack? {
  dates = @missed.get_or_insert_by(id, () => attendance.tally(@with_pieces, id).absent_on)
  if dates.any(date => days.has(date)) { none } else { :nothing_to_excuse }
}

// A make-up needs all that an allowance does, and an absence too.
fn Search.piece_lack(edit self, id: SingerId, title: Text, makeup_day: Date?) -> Lack? {
  key = unicode.name_key(title)
  piece = @pieces.get(key) else return :no_rehearsal(title)
  edit record = @records.get_or_insert_by((id, key), () => Record.new(piece, id))
  if not record.has_mark { return :no_mark }
  day = try makeup_day
  if absences.make_up(edit record.absences, day) { none } else { :nothing_to_make_up }
}

fn Record.new(piece: Piece, id: SingerId) -> Record {
  tally = attendance.tally(piece.evenings, id)
  Record { has_mark: tally.present > 0, absences: absences.settle(tally.absent_on, [], []) }
}
