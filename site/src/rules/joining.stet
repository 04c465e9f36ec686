// Puts a village's year together as one piece of evidence, on which a quarter's bounds work as they
// are. The proofs show that whoever fits the year fits that too.
import ./ages { Ages }
import ./crowd { Person, agrees, is_counted, on_both }
import ./evidence { Evidence, Overlap }
import ./form { Quarter }
import ./lives { Life, at_both, crowd_in, lives_agree }
import ./register { Line, Register, Sex }
import ./year_evidence { Seat, YearEvidence }

// The proofs give each person a Map of their registers, which holds no more than this.
const map_limit = 4_294_967_295

// It has a register for each of `year.seats()`.
pub fn join(year: YearEvidence) -> Evidence {
  claim result.population == year.population and loses_nobody(year, result)

  seats = year.seats()
  if seats.size >= map_limit { panic("no page can hold four billion registers") }
  joined = Evidence {
    population: year.population,
    registers: seats.map(
      seat => in_quarters(year.register_at(seat), year.seasons[seat.season].number)
    ),
    overlaps: overlaps_among(year, seats),
    is_year: true,
  }

  prove every lives: List<Life> {
    if lives_agree(lives, year) {
      any crowd: List<Person> {
        agrees(crowd, joined) and are_same_people(crowd, lives, seats)
      }
    }
  } by {
    lives_fit_joined(lives, year, seats, joined)
  }

  joined
}

pub spec fn loses_nobody(year: YearEvidence, joined: Evidence) -> Bool {
  every lives: List<Life> {
    if lives_agree(lives, year) {
      any crowd: List<Person> {
        agrees(crowd, joined) and are_same_people(crowd, lives, year.seats())
      }
    }
  }
}

pub spec fn are_same_people(crowd: [Person], lives: [Life], seats: [Seat]) -> Bool {
  crowd.size == lives.size
    and (every sex: Sex {
      crowd.count(it => it.sex == sex) == lives.count(it => it.sex == sex)
    })
    and every i, life in lives {
      every at, seat in seats { crowd[i].is_on(at) == life.is_at(seat) }
    }
}

fn in_quarters(register: Register, quarter: Quarter) -> Register {
  claim are_in_quarters(register.lines, quarter, result.lines)

  lines = register.lines.map(line => Line { ..line, ages: line.ages?.in_quarters(quarter) })
  Register { activity: register.activity, lines }
}

spec fn are_in_quarters(before: [Line], quarter: Int, after: [Line]) -> Bool {
  after.size == before.size and every at, was in before { is_in_quarters(was, quarter, after[at]) }
}

spec fn is_in_quarters(was: Line, quarter: Int, now: Line) -> Bool {
  now.sex == was.sex and now.people == was.people and match was.ages {
    none => now.ages is none
    some(band) => now.ages is some(ages)
      and ages.from == 4 * band.from + 4 - quarter
      and ages.until == 4 * band.until + 4 - quarter
  }
}

// The facts across quarters, and those within each.
fn overlaps_among(year: YearEvidence, seats: [Seat]) -> List<Overlap> {
  claim every overlap in result { holds_all_year(overlap, year, seats) }

  var overlaps = List<Overlap>()
  for tie in year.ties {
    invariant every overlap in overlaps { holds_all_year(overlap, year, seats) }

    overlaps.push(overlap_at(seats, tie.first, tie.second, tie.least, tie.most))
  }

  for at, season in year.seasons {
    invariant every overlap in overlaps { holds_all_year(overlap, year, seats) }

    for it in season.bounds.evidence.overlaps {
      invariant every overlap in overlaps { holds_all_year(overlap, year, seats) }

      first = Seat { season: at, register: it.first }
      second = Seat { season: at, register: it.second }
      prove every lives: List<Life> {
        at_both(lives, first, second)
          == on_both(crowd_in(lives, at, season.number), it.first, it.second)
      }

      overlaps.push(overlap_at(seats, first, second, it.least, it.most))
    }
  }

  overlaps
}

spec fn holds_all_year(overlap: Overlap, year: YearEvidence, seats: [Seat]) -> Bool {
  overlap.first < seats.size and overlap.second < seats.size and every lives: List<Life> {
    if lives_agree(lives, year) {
      overlap.least <= at_both(lives, seats[overlap.first], seats[overlap.second]) <= overlap.most
    }
  }
}

fn overlap_at(seats: [Seat], first: Seat, second: Seat, least: Int, most: Int) -> Overlap {
  Overlap {
    first: seats.find(first) else panic("every register has a seat"),
    second: seats.find(second) else panic("every register has a seat"),
    least,
    most,
  }
}

proof fn lives_fit_joined(
  lives: List<Life>,
  year: YearEvidence,
  seats: List<Seat>,
  joined: Evidence,
) {
  require lives_agree(lives, year) and year.has_just(seats) and seats.size < map_limit
  require joined.population == year.population and joined.registers.size == seats.size
  require every overlap in joined.overlaps { holds_all_year(overlap, year, seats) }
  require every at, seat in seats {
    are_in_quarters(
      year.register_at(seat).lines,
      year.seasons[seat.season].number,
      joined.registers[at].lines,
    )
  }

  claim any crowd: List<Person> {
    agrees(crowd, joined) and are_same_people(crowd, lives, seats)
  }

  crowd = lives.map(life => all_year(life, seats))
  prove every at, register in joined.registers { is_counted(crowd, at, register.lines) } by {
    seat = seats[at]
    seat_is_counted(
      lives,
      crowd,
      seats,
      at,
      year.seasons[seat.season].number,
      year.register_at(seat).lines,
      register.lines,
    )
  }

  prove every i, life in lives {
    any at in 0..seats.size { crowd[i].is_on(at) }
  } by {
    has_a_seat(lives, year, seats, life)
  }

  prove every overlap in joined.overlaps {
    on_both(crowd, overlap.first, overlap.second)
      == at_both(lives, seats[overlap.first], seats[overlap.second])
  }

  prove agrees(crowd, joined)
  prove are_same_people(crowd, lives, seats)
}

pub proof fn has_a_seat(lives: List<Life>, year: YearEvidence, seats: [Seat], life: Life) {
  require lives_agree(lives, year) and year.has_just(seats) and lives.has(life)
  claim any seat in seats { life.is_at(seat) }
  claim every at in 0..year.seasons.size {
    if life.came_in(at) {
      any seat in seats { seat.season == at and life.is_at(seat) }
    }
  }

  prove every at, season in year.seasons {
    if life.came_in(at) {
      any seat in seats { seat.season == at and life.is_at(seat) }
    }
  } by {
    person = life.seen_in(at, season.number)
    prove crowd_in(lives, at, season.number).has(person)
    prove every register in 0..season.bounds.evidence.registers.size {
      if person.is_on(register) {
        seats.has(Seat { season: at, register }) and life.is_at(Seat { season: at, register })
      }
    }
  }
}

proof fn seat_is_counted(
  lives: [Life],
  crowd: [Person],
  seats: [Seat],
  at: Size,
  number: Quarter,
  before: [Line],
  after: [Line],
) {
  require at < seats.size and crowd.size == lives.size
  require every i, life in lives { is_all_year(crowd[i], life, seats) }
  require is_counted(crowd_in(lives, seats[at].season, number), seats[at].register, before)
  require are_in_quarters(before, number, after)
  claim is_counted(crowd, at, after)

  seat = seats[at]
  prove every line in 0..before.size {
    lives.count(life => life.line_at(seat) == line) == crowd_in(lives, seat.season, number)
      .count(person => person.lines.get(seat.register) == line)
  }

  prove every line in 0..before.size {
    lives.count(life => life.line_at(seat) == line)
      == crowd.count(person => person.lines.get(at) == line)
  }

  prove every i, life in lives {
    if life.line_at(seat) is some(line) { 0 <= line < after.size and crowd[i].fits(after[line]) }
  } by {
    prove crowd_in(lives, seat.season, number).has(life.seen_in(seat.season, number))
  }
}

// The same person, with their age in quarters, and with the registers numbered as the seats are.
spec fn is_all_year(person: Person, life: Life, seats: [Seat]) -> Bool {
  person.sex == life.sex
    and person.age == 4 * life.age + 8 - life.birthday
    and every at, seat in seats { person.lines.get(at) == life.line_at(seat) }
}

fn all_year(life: Life, seats: [Seat]) -> Person {
  require seats.size < map_limit
  claim never panics
  claim is_all_year(result, life, seats)

  var lines = Map<Int, Int>()
  for at, seat in seats {
    invariant every i: Int {
      lines.get(i) == if 0 <= i < at { life.line_at(seats[i]) } else { none }
    }

    if life.visits.get(seat.season)?.get(seat.register) is some(line) { lines[at] = line }
  }

  Person { sex: life.sex, age: 4 * life.age + 8 - life.birthday, lines }
}
