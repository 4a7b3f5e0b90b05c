// The terms on which singers may sing: the options, and the rulings that apply.
import time { Date }
import unicode
import ./eligibility { Favours, Limits, Standing }
import ./period { Period }
import ./programme { Piece }
import ./roster { Singer, SingerId }
import ./ruling_book { Grant }
import ./rulings { Ruling }

// A piece is found by its title's key.
pub type Terms {
  pub readonly usual: Limits,
  pub readonly dress: Date?,
  by_piece: Map<Text, Limits> = Map(),
  excuses: Map<SingerId, List<Period>> = Map(),
  makeups: Map<(SingerId, Text), List<Date>> = Map(),
  allowed: Set<(SingerId, Text)> = Set(),
}

pub spec fn grant_to(ruling: Ruling<SingerId>, id: SingerId) -> Grant? {
  :favour(who, favour) = ruling.says else return none
  if who == id { Grant { date: ruling.date, favour } } else { none }
}

pub spec fn grants_to(resolved: [Ruling<SingerId>], id: SingerId) -> [Grant] {
  resolved.filter_map(ruling => grant_to(ruling, id))
}

// Each piece has its last limits, and each singer has what was granted to their number.
pub spec fn Terms.are_from(self, resolved: [Ruling<SingerId>], period: Period) -> Bool {
  (every key: Text { @by_piece.get(key) == ruling_book.last_limits(resolved, key) })
    and (every id: SingerId {
      (@excuses.get(id) else []) == ruling_book.excuses(grants_to(resolved, id))
    })
    and (every id: SingerId, key: Text {
      (@makeups.get((id, key)) else []) == ruling_book.makeups(grants_to(resolved, id), period, key)
    })
    and every id: SingerId, key: Text {
      @allowed.has((id, key)) == ruling_book.is_allowed(grants_to(resolved, id), period, key)
    }
}

// None of the rulings is dated after the period. Of those before it, only excuses and limits apply.
pub fn Terms.new(
  usual: Limits,
  dress: Date?,
  resolved: [Ruling<SingerId>],
  period: Period,
) -> Terms {
  claim result.usual == usual and result.dress == dress and result.are_from(resolved, period)

  var terms = Terms { usual, dress }
  for at, ruling in resolved {
    invariant terms.usual == usual
      and terms.dress == dress
      and terms.are_from(resolved[..at], period)

    terms.add(ruling, period)
  }

  terms
}

fn Terms.add(edit self, ruling: Ruling<SingerId>, period: Period) {
  match ruling.says {
    :favour(id, :excuse(days)) => @excuses.get_or_insert(id, []).push(days)
    :favour(id, :makeup(title)) => if period.has(ruling.date) {
      @makeups.get_or_insert((id, unicode.name_key(title)), []).push(ruling.date)
    }
    :favour(id, :allow(title)) => if period.has(ruling.date) {
      _ = @allowed.add((id, unicode.name_key(title)))
    }
    :limits(title, limits) => @by_piece[unicode.name_key(title)] = limits
  }
}

// Returns none unless a ruling has set limits for the piece.
pub fn Terms.own_limits(self, piece: Piece) -> Limits? {
  @by_piece.get(unicode.name_key(piece.title))
}

pub fn Terms.limits_for(self, piece: Piece) -> Limits { @own_limits(piece) else @usual }

fn Terms.favours(self, id: SingerId, key: Text) -> Favours {
  Favours {
    excuses: @excuses.get(id) else [],
    makeups: @makeups.get((id, key)) else [],
    is_allowed: @allowed.has((id, key)),
  }
}

pub fn Terms.standing(self, piece: Piece, singer: Singer) -> Standing {
  eligibility.standing(
    piece,
    singer,
    @limits_for(piece),
    @dress,
    @favours(singer.id, unicode.name_key(piece.title)),
  )
}

// A standing is what the ruling book makes of the singer's marks and of what they were granted.
pub proof fn standing_is_judged(
  given: Terms,
  resolved: [Ruling<SingerId>],
  period: Period,
  key: Text,
  piece: Piece,
  singer: Singer,
) {
  require given.are_from(resolved, period), unicode.name_key(piece.title) == key

  claim if given.standing(piece, singer) returns standing {
    limits = ruling_book.last_limits(resolved, key) else given.usual
    granted = grants_to(resolved, singer.id)
    judged = ruling_book.judge(
      standing.tally.present, standing.tally.absent_on, standing.missed_dress, granted, period, key,
      limits,
    )
    standing.absences == judged.absences
      and (standing.shortfall is none) == judged.is_enough
      and standing.may_sing == judged.may_sing
  }

  if given.standing(piece, singer) returns standing {
    granted = grants_to(resolved, singer.id)
    favours = given.favours(singer.id, key)
    prove favours.excuses == ruling_book.excuses(granted)
    prove favours.makeups == ruling_book.makeups(granted, period, key)
    prove favours.is_allowed == ruling_book.is_allowed(granted, period, key)
    prove (standing.shortfall is none) == ruling_book.reaches(
      ruling_book.last_limits(resolved, key) else given.usual,
      standing.tally.present + ruling_book.count(standing.absences, :made_up),
      ruling_book.count(standing.absences, :missed),
    )
  }
}
