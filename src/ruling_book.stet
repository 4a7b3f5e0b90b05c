// What the rulings mean, in the terms of NOTES.md. Only claims use this module. As in the rulebook,
// a singer goes by their final name, and not by the program's number for them.
import time { Date }
import unicode
import ./absences { Absence, Status }
import ./eligibility { Limits }
import ./period { Period }
import ./register { Entry }
import ./rulebook
import ./rulings { Favour, Ruling }

// How many of the register's entries have taken effect at the end of this day.
pub spec fn count_through(entries: [Entry], date: Date) -> Int {
  entries.find_where(entry => entry.date > date) else entries.size
}

// The ruling names nobody, or someone who is on the roster at the end of its day.
pub spec fn fits(entries: [Entry], ruling: Ruling<Text>) -> Bool {
  members = rulebook.choir_above(entries, count_through(entries, ruling.date)).members
  ruling.says is not :favour(name, _) or rulebook.position(members, name) is not none
}

// The final name of whoever has this name at the end of this day.
pub spec fn meant(entries: [Entry], date: Date, name: Text) -> Text {
  rulebook.final_name(entries, count_through(entries, date), name)
}

pub spec data Grant { date: Date, favour: Favour }

// What the rulings grant the singer whose final name is `name`, in the file's order.
pub spec fn grants(entries: [Entry], written: [Ruling<Text>], name: Text) -> [Grant] {
  written.filter_map(ruling => grant(entries, ruling, name))
}

pub spec fn grant(entries: [Entry], ruling: Ruling<Text>, name: Text) -> Grant? {
  :favour(who, favour) = ruling.says else return none
  if meant(entries, ruling.date, who) == name { Grant { date: ruling.date, favour } } else { none }
}

pub spec fn excuses(granted: [Grant]) -> [Period] {
  granted.filter_map(each => if each.favour is :excuse(days) { some(days) } else { none })
}

pub spec fn makeups(granted: [Grant], period: Period, key: Text) -> [Date] {
  granted
    .filter(
      each => each.favour is :makeup(title)
        and unicode.name_key(title) == key
        and period.has(each.date)
    )
    .map(each => each.date)
}

pub spec fn is_allowed(granted: [Grant], period: Period, key: Text) -> Bool {
  any each in granted {
    each.favour is :allow(title) and unicode.name_key(title) == key and period.has(each.date)
  }
}

// The last limits for the piece with this key, whatever their date.
pub spec fn last_limits<Who>(all: [Ruling<Who>], key: Text) -> Limits? {
  last = all.last() else return none
  if last.says is :limits(title, limits) and unicode.name_key(title) == key { return limits }
  last_limits(all[..all.size - 1], key)
}

pub spec fn is_excused(excused_days: [Period], date: Date) -> Bool {
  any days in excused_days { days.has(date) }
}

pub spec fn is_open(absence: Absence, status: Status, day: Date) -> Bool {
  absence.status == status and absence.date <= day
}

// A make-up takes the first absence on or before its day that's missed, or else that's excused.
pub spec fn after_makeup(before: [Absence], day: Date) -> [Absence] {
  first = before.find_where(absence => is_open(absence, :missed, day))
    else before.find_where(absence => is_open(absence, :excused, day))
  at = first else return before
  before.with_item_at(at, Absence { date: before[at].date, status: :made_up })
}

// All the excuses apply first, and then a make-up on each of these days in turn.
pub spec fn settled(absent: [Date], excused_days: [Period], days: [Date]) -> [Absence] {
  // Each absence is there once, in its place.
  claim result.size == absent.size and every at, absence in result { absence.date == absent[at] }

  if days.last() is some(day) {
    return after_makeup(settled(absent, excused_days, days[..days.size - 1]), day)
  }

  absent.map(date => Absence {
    date,
    status: if is_excused(excused_days, date) { :excused } else { :missed },
  })
}

pub spec fn count(all: [Absence], status: Status) -> Int {
  all.count(absence => absence.status == status)
}

pub spec fn reaches(limits: Limits, attended: Int, missed: Int) -> Bool {
  attended >= limits.minimum and 100 * attended >= limits.percent * (attended + missed)
}

pub spec data Judgement {
  absences: List<Absence>,
  is_enough: Bool,
  missed_dress: Bool,
  may_sing: Bool,
}

// For a singer with this many marks of present for a piece, and marks of absent on these dates.
pub spec fn judge(
  present: Int,
  absent: [Date],
  missed_dress: Bool,
  granted: [Grant],
  period: Period,
  key: Text,
  limits: Limits,
) -> Judgement {
  days = if present > 0 { makeups(granted, period, key) } else { [] }
  all = settled(absent, excuses(granted), days)
  is_enough = reaches(limits, present + count(all, :made_up), count(all, :missed))
  may_sing = (is_enough and not missed_dress) or (present > 0 and is_allowed(granted, period, key))
  Judgement { absences: all, is_enough, missed_dress, may_sing }
}
