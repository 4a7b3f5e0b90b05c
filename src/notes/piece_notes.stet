// Finds the notes that name pieces: those that aren't listed, and those that the dress day lacks.
import time { Date }
import unicode
import ../history { Evening }
import ../programme { Piece }

// Returns the titles of the pieces that were rehearsed but aren't among `listed`, in the order and
// spelling that a programme of all the pieces has.
pub fn left_out(evenings: [Evening], listed: [Piece]) -> List<Text> {
  claim accounts_for_each_piece(evenings, listed, result)

  listed_keys = Set.of(listed.map(piece => unicode.name_key(piece.title)))
  titles = programme.pieces_by_key(evenings).values().map(piece => piece.title)
  titles.filter(title => not listed_keys.has(unicode.name_key(title)))
}

// Rule 7. `also` names each piece that was rehearsed and isn't listed, and no other.
pub spec fn accounts_for_each_piece(evenings: [Evening], listed: [Piece], also: [Text]) -> Bool {
  every key: Text {
    programme.includes(also, key)
      == (programme.evenings_of(evenings, key).size > 0
        and not any piece in listed { unicode.name_key(piece.title) == key })
  }
}

spec fn is_lacking(day: Date, listed: [Piece], title: Text) -> Bool {
  any piece in listed {
    piece.title == title
      and every evening in piece.evenings { evening.date != day or evening.is_miscounted() }
  }
}

// Returns the titles of the pieces that have no counted rehearsal on the day, in order. A piece
// that's listed twice is named once.
pub fn lacking_on(day: Date, listed: [Piece]) -> List<Text> {
  claim every title: Text { result.has(title) == is_lacking(day, listed, title) }
  claim every j in 0..result.size {
    every i in 0..j { result[i] != result[j] }
  }

  var titles = List<Text>(), named = Set<Text>()
  for at, piece in listed {
    invariant every title: Text { named.has(title) == titles.has(title) }
    invariant every title: Text { titles.has(title) == is_lacking(day, listed[..at], title) }

    if piece.evenings.any(evening => evening.date == day and not evening.is_miscounted()) {
      continue
    }

    if named.add(piece.title) { titles.push(piece.title) }
  }

  titles
}

// Rule 12. `named` has the title of each listed piece that has no counted rehearsal on the day,
// once, and no other.
pub spec fn accounts_for_day(
  evenings: [Evening],
  listed: [Piece],
  day: Date,
  named: [Text],
) -> Bool {
  named.all(title => listed.any(piece => piece.title == title))
    and (every at, title in named { not named[..at].has(title) })
    and every piece in listed {
      if unicode.name_key(piece.title) returns key {
        named.has(piece.title) != any evening in evenings {
          evening.date == day
            and evening.rehearsal.marks.size == evening.singers.size
            and programme.includes(evening.rehearsal.pieces, key)
        }
      }
    }
}

pub proof fn day_is_accounted_for(evenings: [Evening], listed: [Piece], day: Date) {
  require programme.are_pieces_of(listed, evenings)

  claim if lacking_on(day, listed) returns named { accounts_for_day(evenings, listed, day, named) }
}
