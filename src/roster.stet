// Who holds each position. A singer is known by a number that never changes, and their name and
// section are only facts about them, which is how their marks follow them.
import ./register { Change, Section }
import ./rulebook { Choir, Member }

// Singers are numbered from 0, in the order that they first joined.
pub type SingerId = Size
pub data Seat { id: SingerId, section: Section }
pub data Singer { id: SingerId, name: Text, section: Section }

// `names` has the latest name of everyone who has ever joined, by id.
pub type Roster { pub readonly names: List<Text> = [], pub readonly seats: List<Seat> = [] }
  claim every seat in @seats { seat.id < @names.size }
  // No name stands for two singers.
  claim every j in 0..@names.size {
    every i in 0..j { @names[i] != @names[j] }
  }
  // Nobody holds two positions, and the sections are in order.
  claim is_seating(@seats)

pub table Misfit | message: Str {
  already_member | "that singer is already on the roster"
  not_member     | "nobody on the roster has that name"
  same_section   | "that singer is already in that section"
  name_taken     | "the new name belongs to a present or former singer"
}

spec fn is_seating(seats: [Seat]) -> Bool {
  every j in 0..seats.size {
    every i in 0..j {
      seats[i].id != seats[j].id and Int(seats[i].section) <= Int(seats[j].section)
    }
  }
}

// `after` is `before` with the seat put in at the end of its section.
spec fn is_added(before: [Seat], seat: Seat, after: [Seat]) -> Bool {
  at = before.find_where(other => Int(other.section) > Int(seat.section)) else before.size
  after == before[..at] + [seat] + before[at..]
}

spec fn without(seats: [Seat], at: Int) -> [Seat] {
  if 0 <= at < seats.size { seats[..at] + seats[at + 1..] } else { seats }
}

// The roster in the rulebook's terms. A singer's number is where their name is in `known`.
pub spec fn Roster.choir(self) -> Choir {
  Choir {
    members: @seats.map(seat => Member { name: @names[seat.id], section: seat.section }),
    known: @names,
  }
}

// These are the choir's members in order, each with their own name, section and number.
pub spec fn are_members(singers: [Singer], choir: Choir) -> Bool {
  singers.size == choir.members.size and every at, singer in singers {
    singer.name == choir.members[at].name
      and singer.section == choir.members[at].section
      and singer.id < choir.known.size
      and choir.known[singer.id] == singer.name
  }
}

pub fn Roster.new() -> Roster { Roster {} }

// The members, in roster order.
pub fn Roster.singers(self) -> List<Singer> {
  claim are_members(result, @choir())

  @seats.map(seat => Singer { id: seat.id, name: @names[seat.id], section: seat.section })
}

// Returns none for a former singer too.
pub fn Roster.id_of(self, name: Str) -> SingerId? {
  claim (result is none) == (rulebook.position(@choir().members, name) is none)
  claim if result is some(id) { @names.get(id) == name }

  @seats[try @position_of(name)].id
}

pub fn Roster.apply(edit self, change: Change) {
  claim succeeds == rulebook.fits((old self).choir(), change)
  claim if succeeds { @choir() == rulebook.after((old self).choir(), change) }

  // Every number still stands for the same singer, under their new name if they took one.
  claim if succeeds {
    every id, name in old @names { @names.get(id) == rulebook.name_after(change, name) }
  }

  match change {
    :join(name, section) => @join(name, section)
    :leave(name) => @leave(name)
    :move(name, section) => @move(name, section)
    :rename(name, new_name) => @rename(name, new_name)
  }
}

fn Roster.position_of(self, name: Str) -> Size? {
  claim (result is none) == every seat in @seats { @names[seat.id] != name }
  claim if result is some(at) { at < @seats.size and @names[@seats[at].id] == name }

  @seats.find_where(seat => @names[seat.id] == name)
}

fn add_seat(edit seats: List<Seat>, seat: Seat) {
  proved require is_seating(seats), every other in seats { other.id != seat.id }
  claim is_added(old seats, seat, seats) and is_seating(seats)

  at = seats.find_where(other => Int(other.section) > Int(seat.section)) else seats.size
  seats.insert(at, seat)
}

fn Roster.join(edit self, name: Str, section: Section) {
  claim succeeds == ((old self).position_of(name) is none)

  // A former singer gets their old number back, and a newcomer gets one that nobody has had.
  claim if succeeds {
    @names == if (old @names).has(name) { old @names } else { old @names + [name] }
  }

  claim if succeeds {
    @names.find(name) is some(id) and is_added(old @seats, Seat { id, section }, @seats)
  }

  if @position_of(name) is not none { fail Misfit.already_member }
  @names.push_unique(name)
  id = @names.find(name) else panic("the name was just added")
  add_seat(edit @seats, Seat { id, section })
}

fn Roster.leave(edit self, name: Str) {
  claim match (old self).position_of(name) {
    some(at) => succeeds and @seats == without(old @seats, at) and @names == old @names
    none => fails
  }

  at = @position_of(name) else fail Misfit.not_member
  _ = @seats.remove(at)
}

fn Roster.move(edit self, name: Str, section: Section) {
  // The singer keeps their number, and the others keep their order.
  claim match (old self).position_of(name) {
    some(at) if (old @seats)[at].section != section => succeeds
      and is_added(without(old @seats, at), Seat { id: (old @seats)[at].id, section }, @seats)
      and @names == old @names
    else => fails
  }

  at = @position_of(name) else fail Misfit.not_member
  if @seats[at].section == section { fail Misfit.same_section }
  seat = @seats.remove(at)
  add_seat(edit @seats, Seat { id: seat.id, section })
}

fn Roster.rename(edit self, name: Str, new_name: Str) {
  claim fails == ((old self).position_of(name) is none or (old @names).has(new_name))

  // Nobody's number or position changes, and nobody else's name does.
  claim @seats == old @seats
  claim if succeeds {
    @names.size == (old @names).size and every id, was in old @names {
      @names[id] == if was == name { new_name } else { was }
    }
  }

  at = @position_of(name) else fail Misfit.not_member
  if @names.has(new_name) { fail Misfit.name_taken }
  @names[@seats[at].id] = new_name
}
