// Gathers all that a list points out. None of it changes a verdict, a count or a reason (rule 6).
import time { Date }
import ../dated_file { Dated, File }
import ../programme { Piece }
import ../records { Records }
import ./line_note { LineNote }
import ./piece_notes
import ./register_notes
import ./ruling_notes

// The fields are in the order that they're printed. The first two hold titles.
pub data Notes {
  not_at_dress: List<Text>,
  also_rehearsed: List<Text>,
  not_counted: List<LineNote>,
  worth_checking: List<LineNote>,
  not_used: List<LineNote>,
  ignored: List<LineNote>,
}

pub spec fn Notes.are_true(self, records: Records, listed: [Piece], dress: Date?) -> Bool {
  piece_notes.accounts_for_each_piece(records.evenings, listed, @also_rehearsed)
    and (dress is not some(day)
      or piece_notes.accounts_for_day(records.evenings, listed, day, @not_at_dress))
    and starts_with_doubts(@worth_checking, records)
    and points_at(@ignored, :register, records.first_ignored_entry)
    and points_at(@ignored, :rulings, records.first_ignored_ruling)
}

// The register's lines worth checking are looked for from its top to the concert, and only the
// repeated make-ups follow them.
spec fn starts_with_doubts(worth_checking: [LineNote], records: Records) -> Bool {
  any register_notes.find(entries, period, evenings) returned doubts {
    entries == records.entries
      and period == records.period
      and evenings == records.evenings
      and any ruling_notes.find(_) returned ruled { worth_checking == doubts + ruled.repeats }
  }
}

// `ignored` has a note on this file just if the file has an ignored line, and it points at the
// first.
spec fn points_at<T>(ignored: [LineNote], file: File, first_ignored: Dated<T>?) -> Bool {
  own = ignored.filter(note => note.file == file)
  match first_ignored {
    some(first) => own is [note] and note.line == first.line and note.date == first.date
    none => own.size == 0
  }
}

pub fn Notes.gather(records: Records, listed: [Piece], dress: Date?) -> Notes {
  proved require programme.are_pieces_of(listed, records.evenings)
  claim result.are_true(records, listed, dress) by {
    if dress is some(day) {
      piece_notes.day_is_accounted_for(records.evenings, listed, day)
    }
  }

  doubts = register_notes.find(records.entries, records.period, records.evenings)
  ruled = ruling_notes.find(records)
  Notes {
    not_at_dress: if dress is some(day) { piece_notes.lacking_on(day, listed) } else { [] },
    also_rehearsed: piece_notes.left_out(records.evenings, listed),
    not_counted: register_notes.miscounts(records.evenings),
    worth_checking: doubts + ruled.repeats,
    not_used: ruled.not_used,
    ignored: ignored_from(:register, records.first_ignored_entry)
      + ignored_from(:rulings, records.first_ignored_ruling),
  }
}

fn ignored_from<T>(file: File, first_ignored: Dated<T>?) -> List<LineNote> {
  first = first_ignored else return []
  [LineNote { file, line: first.line, date: first.date, remark: :first_ignored }]
}
