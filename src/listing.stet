// Decides what a list has: its pieces, its singers, and the terms that give each verdict.
import time { Date }
import ./command_line { Concert, NotFound }
import ./eligibility { Limits }
import ./programme { Piece }
import ./records { Records }
import ./roster { Singer }
import ./spelling
import ./terms { Terms }
import ./whole_register

pub data Listing { pieces: List<Piece>, singers: List<Singer>, terms: Terms }

// The listing has the pieces, the limits and the dress rehearsal that were asked for. It's for the
// roster of the concert's day, and each verdict is the one that the two files' lines give.
pub spec fn Listing.is_for(self, concert: Concert, records: Records) -> Bool {
  programme.select(records.evenings, concert.pieces.map(spelling.tidy)) returns pieces
    and @pieces == pieces
    and @terms.usual.minimum == concert.minimum
    and @terms.usual.percent == concert.percent
    and @terms.dress == concert.dress
    and (concert.dress is not some(day) or has_rehearsal(records, day))
    and whole_register.is_true_list(
      records.entries, records.written, records.period, @pieces, @singers, @terms,
    )
}

spec fn has_rehearsal(records: Records, day: Date) -> Bool {
  records.period.has(day) and any evening in records.evenings { evening.date == day }
}

pub fn Listing.new(concert: Concert, records: Records) -> Listing {
  claim if succeeds { result.is_for(concert, records) } by {
    whole_register.list_is_true(
      records.entries, records.history, records.written, records.resolved, records.period,
      result.pieces, result.singers, result.terms,
    )
  }

  if concert.dress is some(day) { check_dress(day, records) }
  pieces = programme.select(records.evenings, concert.pieces.map(spelling.tidy))
  if pieces.is_empty() { fail NotFound { message: "found no rehearsal of any piece" } }

  usual = Limits { minimum: concert.minimum, percent: concert.percent }
  terms = Terms.new(usual, concert.dress, records.resolved, records.period)
  Listing { pieces, singers: records.singers, terms }
}

fn check_dress(day: Date, records: Records) {
  claim succeeds == has_rehearsal(records, day)

  if not records.period.has(day) {
    fail NotFound { message: "the dress rehearsal on {day} is before --since or after --concert" }
  }

  if not records.evenings.any(evening => evening.date == day) {
    fail NotFound { message: "there's no rehearsal on {day} to be the dress rehearsal" }
  }
}
