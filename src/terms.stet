// The terms on which singers may sing: the options, and the rulings that apply.
import time { Date }
import unicode
import ./eligibility { Favours, Piece, Rule, Standing }
import ./period { Period }
import ./roster { Singer, SingerId }
import ./rulings { Ruling }

// A piece is found by its title's key.
pub type Terms {
  pub readonly usual: Rule,
  limits: Map<Text, Rule> = Map(),
  excuses: Map<SingerId, List<Period>> = Map(),
  makeups: Map<(SingerId, Text), List<Date>> = Map(),
  allowed: Set<(SingerId, Text)> = Set(),
}

// None of the rulings is dated after the period. Of those before it, only excuses and limits apply.
pub fn Terms.new(usual: Rule, resolved: [Ruling<SingerId>], period: Period) -> Terms {
  var terms = Terms { usual }
  for ruling in resolved { terms.add(ruling, period) }
  terms
}

fn Terms.add(edit self, ruling: Ruling<SingerId>, period: Period) {
  match ruling.decision {
    :favour(id, :excuse(days)) => @excuses.get_or_insert(id, []).push(days)
    :favour(id, :makeup(title)) => if period.has(ruling.date) {
      @makeups.get_or_insert((id, unicode.name_key(title)), []).push(ruling.date)
    }
    :favour(id, :allow(title)) => if period.has(ruling.date) {
      _ = @allowed.add((id, unicode.name_key(title)))
    }
    :limits(title, rule) => @limits[unicode.name_key(title)] = rule
  }
}

// Returns none unless a ruling has set limits for the piece.
pub fn Terms.own_rule(self, piece: Piece) -> Rule? { @limits.get(unicode.name_key(piece.title)) }

pub fn Terms.rule(self, piece: Piece) -> Rule { @own_rule(piece) else @usual }

fn Terms.favours(self, id: SingerId, key: Text) -> Favours {
  Favours {
    excuses: @excuses.get(id) else [],
    makeups: @makeups.get((id, key)) else [],
    is_allowed: @allowed.has((id, key)),
  }
}

pub fn Terms.standing(self, piece: Piece, singer: Singer) -> Standing {
  eligibility.standing(
    piece,
    singer,
    @rule(piece),
    @favours(singer.id, unicode.name_key(piece.title)),
  )
}
