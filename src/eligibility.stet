// Who has rehearsed enough to sing each piece.
import unicode
import ./attendance { Tally }
import ./history { Evening }
import ./roster { Singer }

pub type Minimum = Int where it >= 1, "has to be at least 1"
pub type Percent = Int where 0 <= it <= 100, "has to be from 0 to 100"

// A singer needs `minimum` rehearsals of a piece, and `percent` of those that they were called to.
pub data Rule { minimum: Minimum, percent: Percent }

pub type Verdict = may_sing | too_few | share_too_low
pub data Standing { singer: Singer, tally: Tally, verdict: Verdict }

// `evenings` are those on which the piece was rehearsed.
pub data Piece { title: Text, evenings: List<Evening> }

fn Rule.verdict(self, attended: Size, missed: Size) -> Verdict {
  if attended < @minimum { return :too_few }
  if attended * 100 < @percent * (attended + missed) { return :share_too_low }
  :may_sing
}

// Coming to one more rehearsal, or missing one fewer, never costs a singer their place.
pub proof fn attending_never_hurts(rule: Rule, worse: (Size, Size), better: (Size, Size)) {
  require better.0 >= worse.0, better.1 <= worse.1

  claim if rule.verdict(worse.0, worse.1) == :may_sing {
    rule.verdict(better.0, better.1) == :may_sing
  }
}

pub fn standing(piece: Piece, singer: Singer, rule: Rule) -> Standing {
  claim result.singer == singer and result.tally == attendance.tally(piece.evenings, singer.id)
  claim (result.verdict == :may_sing)
    == (result.tally.attended >= rule.minimum
      and result.tally.attended * (100 - rule.percent) >= result.tally.missed.size * rule.percent)

  // Whatever the options, nobody sings a piece that they never rehearsed.
  claim if result.verdict == :may_sing {
    any evening in piece.evenings { attendance.is_marked(evening, singer.id, :present) }
  }

  tally = attendance.tally(piece.evenings, singer.id)
  Standing { singer, tally, verdict: rule.verdict(tally.attended, tally.missed.size) }
}

pub data NeverRehearsed { title: Text }

// Returns the pieces with these titles, or with no titles, all of them in the order that they were
// first rehearsed. Titles that differ only in case are one piece, spelled as it first was.
pub fn programme(evenings: [Evening], titles: [Text]) -> List<Piece> {
  var pieces = Map<Text, Piece>()
  for evening in evenings {
    var seen = Set<Text>()
    for title in evening.rehearsal.pieces {
      key = unicode.name_key(title)
      if not seen.add(key) { continue }
      pieces.get_or_insert(key, Piece { title, evenings: [] }).evenings.push(evening)
    }
  }

  if titles.is_empty() { return pieces.values() }
  titles.map(title => copy pieces.get(unicode.name_key(title)) else fail NeverRehearsed { title })
}
