// Groups the evenings by piece, and picks the pieces to list.
import unicode
import ./history { Evening }

// `evenings` are those on which the piece was rehearsed.
pub data Piece { title: Text, evenings: List<Evening> }

pub data NeverRehearsed { title: Text }

// One of the titles has this key.
pub spec fn includes(titles: [Text], key: Text) -> Bool {
  any title in titles { unicode.name_key(title) == key }
}

pub spec fn evenings_of(evenings: [Evening], key: Text) -> [Evening] {
  evenings.filter(evening => includes(evening.rehearsal.pieces, key))
}

// Each piece has its own evenings once, in order, and no others.
pub spec fn are_pieces_of(pieces: [Piece], evenings: [Evening]) -> Bool {
  every piece in pieces {
    if unicode.name_key(piece.title) returns key { piece.evenings == evenings_of(evenings, key) }
  }
}

// Finds the pieces by their titles' keys, in the order that they were first rehearsed.
pub fn pieces_by_key(evenings: [Evening]) -> Map<Text, Piece> {
  claim is_keyed(result)
  claim every key: Text { evenings_under(result, key) == evenings_of(evenings, key) }

  var pieces = Map<Text, Piece>()
  for at, evening in evenings {
    // `add_evening` needs each piece to be under its title's key.
    invariant is_keyed(pieces)

    // Each piece has its evenings among those seen so far.
    invariant every key: Text {
      evenings_under(pieces, key) == evenings_of(evenings[..at], key)
    }

    add_evening(edit pieces, evening)
  }

  pieces
}

spec fn evenings_under(pieces: Map<Text, Piece>, key: Text) -> [Evening] {
  if pieces.get(key) is some(piece) { piece.evenings } else { [] }
}

spec fn is_keyed(pieces: Map<Text, Piece>) -> Bool {
  every key, piece in pieces {
    unicode.name_key(piece.title) == key and piece.evenings.size > 0
  }
}

fn add_evening(edit pieces: Map<Text, Piece>, evening: Evening) {
  proved require is_keyed(pieces)
  claim is_keyed(pieces)
  claim every key: Text {
    evenings_under(pieces, key)
      == evenings_under(old pieces, key)
        + if includes(evening.rehearsal.pieces, key) { [evening] } else { [] }
  }

  var seen = Set<Text>()
  for at, title in evening.rehearsal.pieces {
    invariant is_keyed(pieces)
    invariant every key: Text {
      seen.has(key) == includes(evening.rehearsal.pieces[..at], key)
    }

    invariant every key: Text {
      evenings_under(pieces, key)
        == evenings_under(old pieces, key) + if seen.has(key) { [evening] } else { [] }
    }

    key = unicode.name_key(title)
    if not seen.add(key) { continue }
    pieces.get_or_insert(key, Piece { title, evenings: [] }).evenings.push(evening)
  }
}

// Returns the pieces with these titles, or with no titles, all of them in the order that they were
// first rehearsed. Titles that differ only in case are one piece, spelled as it first was.
pub fn select(evenings: [Evening], titles: [Text]) -> List<Piece> {
  // A piece gets each of its evenings once, in order, and no others.
  claim if succeeds {
    every piece in result {
      piece.evenings == evenings_of(evenings, unicode.name_key(piece.title))
        and piece.evenings.size > 0
    }
  }

  // The pieces are those that were asked for, unless one of them was never rehearsed.
  claim succeeds
    == every title in titles { evenings_of(evenings, unicode.name_key(title)).size > 0 }
  claim if succeeds and titles.size > 0 {
    result.size == titles.size and every at, piece in result {
      unicode.name_key(piece.title) == unicode.name_key(titles[at])
    }
  }

  // If none were asked for, each piece that was rehearsed is there once.
  claim if succeeds and titles.size == 0 {
    every key: Text {
      if evenings_of(evenings, key).size > 0 {
        any piece in result { unicode.name_key(piece.title) == key }
      }
    }
  }

  claim if succeeds and titles.size == 0 {
    every j in 0..result.size {
      every i in 0..j {
        unicode.name_key(result[i].title) != unicode.name_key(result[j].title)
      }
    }
  }

  pieces = pieces_by_key(evenings)
  if titles.is_empty() { return pieces.values() }
  titles.map(title => copy pieces.get(unicode.name_key(title)) else fail NeverRehearsed { title })
}
