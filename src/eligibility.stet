// Who has rehearsed enough to sing each piece.
import time { Date }
import unicode
import ./absences { Absence }
import ./attendance { Tally }
import ./history { Evening }
import ./period { Period }
import ./roster { Singer }
import ./ruling_book

pub type Minimum = Int where it >= 1, "has to be at least 1"
pub type Percent = Int where 0 <= it <= 100, "has to be from 0 to 100"

// A singer needs `minimum` rehearsals of a piece, and `percent` of those that they were called to.
pub data Limits { minimum: Minimum, percent: Percent }

// The first of the limits that a singer doesn't reach.
pub type Shortfall = too_few | share_too_low

// What the director has granted one singer, as it bears on one piece.
pub data Favours { excuses: List<Period>, makeups: List<Date>, is_allowed: Bool }

// `tally` and `missed_dress` are by the marks alone, and the rest is after the rulings. The verdict
// is `may_sing`.
pub data Standing {
  singer: Singer,
  tally: Tally,
  absences: List<Absence>,
  shortfall: Shortfall?,
  missed_dress: Bool,
  may_sing: Bool,
}

// As in a reason, a rehearsal that was made up counts as attended, and one that was excused counts
// as neither attended nor missed.
pub fn Standing.attended(self) -> Size { @tally.present + absences.count(@absences, :made_up) }

pub fn Standing.missed(self) -> Size { absences.count(@absences, :missed) }

pub fn Standing.needs_allowance(self) -> Bool { @shortfall is not none or @missed_dress }

// `evenings` are those on which the piece was rehearsed.
pub data Piece { title: Text, evenings: List<Evening> }

fn Limits.shortfall(self, attended: Size, missed: Size) -> Shortfall? {
  if attended < @minimum { return :too_few }
  if attended * 100 < @percent * (attended + missed) { return :share_too_low }
  none
}

// Coming to one more rehearsal, or missing one fewer, never costs a singer their place.
pub proof fn attending_never_hurts(limits: Limits, worse: (Size, Size), better: (Size, Size)) {
  require better.0 >= worse.0, better.1 <= worse.1

  claim if limits.shortfall(worse.0, worse.1) is none {
    limits.shortfall(better.0, better.1) is none
  }
}

pub fn standing(
  piece: Piece,
  singer: Singer,
  limits: Limits,
  dress: Date?,
  favours: Favours,
) -> Standing {
  claim result.singer == singer and result.tally == attendance.tally(piece.evenings, singer.id)
  claim result.absences == ruling_book.settled(
    result.tally.absent_on,
    favours.excuses,
    if result.tally.present > 0 { favours.makeups } else { [] },
  )
  claim (result.shortfall is none)
    == (result.attended() >= limits.minimum
      and result.attended() * (100 - limits.percent) >= result.missed() * limits.percent)

  claim result.missed_dress
    == (dress is some(day) and attendance.missed_day(piece.evenings, singer.id, day))
  claim result.may_sing
    == ((result.shortfall is none and not result.missed_dress)
      or (favours.is_allowed and result.tally.present > 0))

  // Whatever the options and the rulings, nobody sings a piece that they never rehearsed.
  claim if result.may_sing {
    any evening in piece.evenings { attendance.is_marked(evening, singer.id, :present) }
  }

  tally = attendance.tally(piece.evenings, singer.id)
  has_mark = tally.present > 0

  // Everything that can stand in for a rehearsal depends on this, and the minimum is at least 1.
  prove if has_mark {
    any evening in piece.evenings { attendance.is_marked(evening, singer.id, :present) }
  }

  makeups: [Date] = if has_mark { favours.makeups } else { [] }
  settled = absences.settle(tally.absent_on, favours.excuses, makeups)
  attended = tally.present + absences.count(settled, :made_up)
  shortfall = limits.shortfall(attended, absences.count(settled, :missed))
  missed_dress = dress is some(day) and attendance.missed_day(piece.evenings, singer.id, day)
  may_sing = (shortfall is none and not missed_dress) or (favours.is_allowed and has_mark)

  // Reaching the limits takes a mark of present, and so does an allowance.
  prove if may_sing { has_mark }
  Standing { singer, tally, absences: settled, shortfall, missed_dress, may_sing }
}

pub data NeverRehearsed { title: Text }

// One of the titles has this key.
pub spec fn includes(titles: [Text], key: Text) -> Bool {
  any title in titles { unicode.name_key(title) == key }
}

pub spec fn evenings_of(evenings: [Evening], key: Text) -> [Evening] {
  evenings.filter(evening => includes(evening.rehearsal.pieces, key))
}

// Finds the pieces by their titles' keys, in the order that they were first rehearsed.
pub fn pieces_by_key(evenings: [Evening]) -> Map<Text, Piece> {
  claim is_keyed(result)
  claim every key: Text { evenings_under(result, key) == evenings_of(evenings, key) }

  var pieces = Map<Text, Piece>()
  for at, evening in evenings {
    // `add_evening` needs each piece to be under its title's key.
    invariant is_keyed(pieces)

    // Each piece has its evenings among those seen so far.
    invariant every key: Text {
      evenings_under(pieces, key) == evenings_of(evenings[..at], key)
    }

    add_evening(edit pieces, evening)
  }

  pieces
}

spec fn evenings_under(pieces: Map<Text, Piece>, key: Text) -> [Evening] {
  if pieces.get(key) is some(piece) { piece.evenings } else { [] }
}

spec fn is_keyed(pieces: Map<Text, Piece>) -> Bool {
  every key, piece in pieces {
    unicode.name_key(piece.title) == key and piece.evenings.size > 0
  }
}

fn add_evening(edit pieces: Map<Text, Piece>, evening: Evening) {
  proved require is_keyed(pieces)
  claim is_keyed(pieces)
  claim every key: Text {
    evenings_under(pieces, key)
      == evenings_under(old pieces, key)
        + if includes(evening.rehearsal.pieces, key) { [evening] } else { [] }
  }

  var seen = Set<Text>()
  for at, title in evening.rehearsal.pieces {
    invariant is_keyed(pieces)
    invariant every key: Text {
      seen.has(key) == includes(evening.rehearsal.pieces[..at], key)
    }

    invariant every key: Text {
      evenings_under(pieces, key)
        == evenings_under(old pieces, key) + if seen.has(key) { [evening] } else { [] }
    }

    key = unicode.name_key(title)
    if not seen.add(key) { continue }
    pieces.get_or_insert(key, Piece { title, evenings: [] }).evenings.push(evening)
  }
}

// Returns the pieces with these titles, or with no titles, all of them in the order that they were
// first rehearsed. Titles that differ only in case are one piece, spelled as it first was.
pub fn programme(evenings: [Evening], titles: [Text]) -> List<Piece> {
  // A piece gets each of its evenings once, in order, and no others.
  claim if succeeds {
    every piece in result {
      piece.evenings == evenings_of(evenings, unicode.name_key(piece.title))
        and piece.evenings.size > 0
    }
  }

  // The pieces are those that were asked for, unless one of them was never rehearsed.
  claim succeeds
    == every title in titles { evenings_of(evenings, unicode.name_key(title)).size > 0 }
  claim if succeeds and titles.size > 0 {
    result.size == titles.size and every at, piece in result {
      unicode.name_key(piece.title) == unicode.name_key(titles[at])
    }
  }

  // If none were asked for, each piece that was rehearsed is there once.
  claim if succeeds and titles.size == 0 {
    every key: Text {
      if evenings_of(evenings, key).size > 0 {
        any piece in result { unicode.name_key(piece.title) == key }
      }
    }
  }

  claim if succeeds and titles.size == 0 {
    every j in 0..result.size {
      every i in 0..j {
        unicode.name_key(result[i].title) != unicode.name_key(result[j].title)
      }
    }
  }

  pieces = pieces_by_key(evenings)
  if titles.is_empty() { return pieces.values() }
  titles.map(title => copy pieces.get(unicode.name_key(title)) else fail NeverRehearsed { title })
}

// Returns the titles of the pieces that were rehearsed but aren't among `listed`, in the order and
// spelling that a programme of all the pieces has.
pub fn left_out(evenings: [Evening], listed: [Piece]) -> List<Text> {
  claim accounts_for_each_piece(evenings, listed, result)

  listed_keys = Set.of(listed.map(piece => unicode.name_key(piece.title)))
  titles = pieces_by_key(evenings).values().map(piece => piece.title)
  titles.filter(title => not listed_keys.has(unicode.name_key(title)))
}

// Rule 7. `also` names each piece that was rehearsed and isn't listed, and no other.
pub spec fn accounts_for_each_piece(evenings: [Evening], listed: [Piece], also: [Text]) -> Bool {
  every key: Text {
    includes(also, key)
      == (evenings_of(evenings, key).size > 0
        and not any piece in listed { unicode.name_key(piece.title) == key })
  }
}

spec fn is_lacking(day: Date, listed: [Piece], title: Text) -> Bool {
  any piece in listed {
    piece.title == title
      and every evening in piece.evenings { evening.date != day or evening.is_miscounted() }
  }
}

// Returns the titles of the pieces that have no counted rehearsal on the day, in order. A piece
// that's listed twice is named once.
pub fn lacking_on(day: Date, listed: [Piece]) -> List<Text> {
  claim every title: Text { result.has(title) == is_lacking(day, listed, title) }
  claim every j in 0..result.size {
    every i in 0..j { result[i] != result[j] }
  }

  var titles = List<Text>(), named = Set<Text>()
  for at, piece in listed {
    invariant every title: Text { named.has(title) == titles.has(title) }
    invariant every title: Text { titles.has(title) == is_lacking(day, listed[..at], title) }

    if piece.evenings.any(evening => evening.date == day and not evening.is_miscounted()) {
      continue
    }

    if named.add(piece.title) { titles.push(piece.title) }
  }

  titles
}

// Rule 12. `named` has the title of each listed piece that has no counted rehearsal on the day,
// once, and no other.
pub spec fn accounts_for_day(
  evenings: [Evening],
  listed: [Piece],
  day: Date,
  named: [Text],
) -> Bool {
  named.all(title => listed.any(piece => piece.title == title))
    and (every at, title in named { not named[..at].has(title) })
    and every piece in listed {
      if unicode.name_key(piece.title) returns key {
        named.has(piece.title) != any evening in evenings {
          evening.date == day
            and evening.rehearsal.marks.size == evening.singers.size
            and includes(evening.rehearsal.pieces, key)
        }
      }
    }
}

pub proof fn day_is_accounted_for(evenings: [Evening], listed: [Piece], day: Date) {
  require every piece in listed {
    if unicode.name_key(piece.title) returns key { piece.evenings == evenings_of(evenings, key) }
  }

  claim if lacking_on(day, listed) returns named { accounts_for_day(evenings, listed, day, named) }
}
