// The inductions behind fairness.stet.
part of fairness

proof fn favours_set_no_limits(
  above: [Ruling<Text>],
  ruling: Ruling<Text>,
  below: [Ruling<Text>],
  key: Text,
) {
  require ruling.says is :favour(_, _)

  claim ruling_book.last_limits(above + [ruling] + below, key)
    == ruling_book.last_limits(above + below, key)

  if below.size > 0 {
    favours_set_no_limits(above, ruling, below[..below.size - 1], key)
  }
}

proof fn grants_split(
  entries: [Entry],
  above: [Ruling<Text>],
  ruling: Ruling<Text>,
  below: [Ruling<Text>],
  name: Text,
) {
  spec before = ruling_book.grants(entries, above, name)
  spec after = ruling_book.grants(entries, below, name)
  claim ruling_book.grants(entries, above + below, name) == before + after
  claim ruling_book.grants(entries, above + [ruling] + below, name)
    == if ruling_book.grant(entries, ruling, name) is some(added) {
      before + [added] + after
    } else {
      before + after
    }
}

spec fn are_in_order(days: [Date]) -> Bool {
  every later in 0..days.size {
    every earlier in 0..later { days[earlier] <= days[later] }
  }
}

spec fn grants_in_order(granted: [Grant]) -> Bool {
  every later in 0..granted.size {
    every earlier in 0..later { granted[earlier].date <= granted[later].date }
  }
}

proof fn grants_keep_order(entries: [Entry], written: [Ruling<Text>], name: Text) {
  require dated_file.in_date_order(written)

  claim grants_in_order(ruling_book.grants(entries, written, name))
}

proof fn makeups_keep_order(granted: [Grant], period: Period, key: Text) {
  require grants_in_order(granted)

  claim are_in_order(ruling_book.makeups(granted, period, key))
}

// How many of the absences on these dates are on or before the day, and aren't excused.
spec fn due(absent: [Date], excuses: [Period], day: Date) -> Int {
  absent.count(date => date <= day and not is_excused(excuses, date))
}

spec fn unexcused(absent: [Date], excuses: [Period]) -> Int {
  absent.count(date => not is_excused(excuses, date))
}

// How many absences that aren't excused are taken by make-ups on these days, which are in order.
// With no excuses, that's how many make-ups find an absence.
spec fn taken(absent: [Date], excuses: [Period], days: [Date]) -> Int {
  day = days.last() else return 0
  min(taken(absent, excuses, days[..days.size - 1]) + 1, due(absent, excuses, day))
}

// Every absence that has been made up is on or before `day`, so it's one fewer for a make-up on it.
proof fn what_is_left(absent: [Date], excuses: [Period], days: [Date], day: Date) {
  require are_in_order(days), every earlier in days { earlier <= day }
  decreases days.size

  spec all = settled(absent, excuses, days)
  claim all.count(absence => ruling_book.is_open(absence, :missed, day))
    == due(absent, excuses, day) - taken(absent, excuses, days)
  claim all.count(absence => absence.status != :made_up and absence.date <= day)
    == due(absent, [], day) - taken(absent, [], days)
  claim count(all, :missed) == unexcused(absent, excuses) - taken(absent, excuses, days)
  claim count(all, :made_up) == taken(absent, [], days)

  if days.last() is some(last) {
    what_is_left(absent, excuses, days[..days.size - 1], last)
    what_is_left(absent, excuses, days[..days.size - 1], day)
    one_makeup(settled(absent, excuses, days[..days.size - 1]), last, day)
  }
}

proof fn one_makeup(before: [Absence], day: Date, later: Date) {
  require day <= later

  spec after = ruling_book.after_makeup(before, day)
  spec from_missed = min(1, before.count(absence => ruling_book.is_open(absence, :missed, day)))
  spec found = min(1, before.count(absence => absence.status != :made_up and absence.date <= day))
  claim after.count(absence => ruling_book.is_open(absence, :missed, later))
    == before.count(absence => ruling_book.is_open(absence, :missed, later)) - from_missed
  claim after.count(absence => absence.status != :made_up and absence.date <= later)
    == before.count(absence => absence.status != :made_up and absence.date <= later) - found
  claim count(after, :missed) == count(before, :missed) - from_missed
  claim count(after, :made_up) == count(before, :made_up) + found
}

proof fn settled_counts(absent: [Date], excuses: [Period], days: [Date]) {
  require are_in_order(days)

  claim count(settled(absent, excuses, days), :missed)
    == unexcused(absent, excuses) - taken(absent, excuses, days)
  claim count(settled(absent, excuses, days), :made_up) == taken(absent, [], days)

  if days.last() is some(last) { what_is_left(absent, excuses, days, last) }
}

proof fn one_more_makeup(
  absent: [Date],
  excuses: [Period],
  above: [Date],
  day: Date,
  below: [Date],
) {
  require are_in_order(above + [day] + below)

  claim taken(absent, excuses, above + [day] + below) >= taken(absent, excuses, above + below)

  if below.size > 0 {
    one_more_makeup(absent, excuses, above, day, below[..below.size - 1])
  }
}

// Excusing more absences may leave make-ups with fewer to take, but by no more than it excuses.
proof fn more_excuses(absent: [Date], fewer: [Period], more: [Period], days: [Date]) {
  require every excuse in fewer { more.has(excuse) }

  claim unexcused(absent, more) - taken(absent, more, days)
    <= unexcused(absent, fewer) - taken(absent, fewer, days)

  if days.last() is some(day) {
    more_excuses(absent, fewer, more, days[..days.size - 1])
    prove due(absent, fewer, day) - due(absent, more, day)
      <= unexcused(absent, fewer) - unexcused(absent, more)
  }
}

proof fn a_grant_never_hurts(
  present: Int,
  absent: [Date],
  has_missed_dress: Bool,
  above: [Grant],
  added: Grant,
  below: [Grant],
  period: Period,
  key: Text,
  limits: Limits,
) {
  require grants_in_order(above + [added] + below)

  claim if ruling_book.judge(
    present,
    absent,
    has_missed_dress,
    above + below,
    period,
    key,
    limits,
  ).may_sing {
    ruling_book.judge(
      present,
      absent,
      has_missed_dress,
      above + [added] + below,
      period,
      key,
      limits,
    ).may_sing
  }

  fewer = ruling_book.excuses(above + below)
  more = ruling_book.excuses(above + [added] + below)
  fewer_days = if present > 0 { ruling_book.makeups(above + below, period, key) } else { [] }
  more_days = if present > 0 {
    ruling_book.makeups(above + [added] + below, period, key)
  } else {
    []
  }

  prove grants_in_order(above + below)
  makeups_keep_order(above + below, period, key)
  makeups_keep_order(above + [added] + below, period, key)
  settled_counts(absent, fewer, fewer_days)
  settled_counts(absent, more, more_days)
  prove every excuse in fewer { more.has(excuse) }
  more_excuses(absent, fewer, more, fewer_days)
  if more_days != fewer_days {
    days_above = ruling_book.makeups(above, period, key)
    days_below = ruling_book.makeups(below, period, key)
    prove fewer_days == days_above + days_below
      and more_days == days_above + [added.date] + days_below
    one_more_makeup(absent, more, days_above, added.date, days_below)
    one_more_makeup(absent, [], days_above, added.date, days_below)
  }

  worse = settled(absent, fewer, fewer_days)
  better = settled(absent, more, more_days)
  prove count(better, :missed) <= count(worse, :missed)
    and count(better, :made_up) >= count(worse, :made_up)
  limits_stay_reached(
    limits,
    (present + count(worse, :made_up), count(worse, :missed)),
    (present + count(better, :made_up), count(better, :missed)),
  )
  prove if ruling_book.is_allowed(above + below, period, key) {
    ruling_book.is_allowed(above + [added] + below, period, key)
  }
}

// Each pair is the rehearsals attended, and those missed.
proof fn limits_stay_reached(limits: Limits, worse: (Int, Int), better: (Int, Int)) {
  require better.0 >= worse.0, better.1 <= worse.1

  claim if ruling_book.reaches(limits, worse.0, worse.1) {
    ruling_book.reaches(limits, better.0, better.1)
  }
}
