// What the year's bounds are bounds on. As with crowd.stet, the page never runs this file.
import ./ages { no_limit }
import ./crowd { Person, agrees }
import ./register { Sex }
import ./year_evidence { Season, Seat, YearEvidence }

// One person over a year. They're `age` years old in Q1, and one more from the quarter of their
// `birthday`, which is 5 if they don't turn older. `visits` has each quarter in which they came, by
// its position, with what a Person has as `lines`.
pub data Life { sex: Sex, age: Int, birthday: Int, visits: Map<Int, Map<Int, Int>> }
  where 0 <= age < no_limit and 2 <= birthday <= 5

pub spec fn Life.came_in(self, season: Int) -> Bool { @visits.has(season) }

pub spec fn Life.line_at(self, seat: Seat) -> Int? {
  lines = @visits.get(seat.season) else return none
  lines.get(seat.register)
}

pub spec fn Life.is_at(self, seat: Seat) -> Bool { @line_at(seat) is not none }

// Who they were in the quarter that has this position and this number.
pub spec fn Life.seen_in(self, season: Int, number: Int) -> Person {
  age = if number >= @birthday { @age + 1 } else { @age }
  Person { sex: @sex, age, lines: @visits.get(season) else Map() }
}

pub spec fn crowd_in(lives: [Life], season: Int, number: Int) -> [Person] {
  lives.filter(life => life.came_in(season)).map(life => life.seen_in(season, number))
}

pub spec fn at_both(lives: [Life], a: Seat, b: Seat) -> Int {
  lives.count(life => life.is_at(a) and life.is_at(b))
}

// How many first came in the quarter that has this position.
pub spec fn new_in(lives: [Life], season: Int) -> Int {
  lives.count(life => life.came_in(season) and not life.came_before(season))
}

// How many came in any quarter before that one.
pub spec fn reached_before(lives: [Life], season: Int) -> Int {
  lives.count(life => life.came_before(season))
}

pub spec fn Life.came_before(self, season: Int) -> Bool {
  any at in 0..season { @came_in(at) }
}

// Whether these could be the different people who were reached in the village over the year.
pub spec fn lives_agree(lives: [Life], evidence: YearEvidence) -> Bool {
  lives.size <= evidence.population
    and (every life in lives {
      any at in 0..evidence.seasons.size { life.came_in(at) }
    })
    and (every at, season in evidence.seasons {
      agrees(crowd_in(lives, at, season.number), season.bounds.evidence)
    })
    and every tie in evidence.ties {
      tie.least <= at_both(lives, tie.first, tie.second) <= tie.most
    }
}

// Those who came in a quarter are within its bounds.
pub proof fn seasons_hold_everyone(evidence: YearEvidence) {
  claim every lives: List<Life> {
    if lives_agree(lives, evidence) {
      every at, season in evidence.seasons {
        season.bounds.lower.people
          <= lives.count(life => life.came_in(at))
          <= season.bounds.upper.people
      }
    }
  }
}

// The quarters count everyone at least once, and those whom a tie is about at least twice.
pub proof fn seasons_count_everyone(lives: List<Life>, evidence: YearEvidence) {
  require lives_agree(lives, evidence)
  claim lives.size <= evidence.seasons.sum(it => it.bounds.upper.people)
  claim every tie in evidence.ties {
    lives.size + tie.least <= evidence.seasons.sum(it => it.bounds.upper.people)
  }

  seasons_hold_everyone(evidence)
  size = evidence.seasons.size
  visits_add_up(lives, evidence.seasons)
  prove every life in lives { quarters_of(life, size) >= 1 }
  prove every tie in evidence.ties {
    lives.size + at_both(lives, tie.first, tie.second) <= lives.sum(life => quarters_of(life, size))
  }
}

// In how many of the first seasons they came.
spec fn quarters_of(life: Life, size: Int) -> Int {
  claim result >= 0
  claim every a in 0..size {
    if life.came_in(a) { result >= 1 }
  }

  claim every b in 0..size {
    every a in 0..b {
      if life.came_in(a) and life.came_in(b) { result >= 2 }
    }
  }

  if size <= 0 { 0 } else { quarters_of(life, size - 1) + Int(life.came_in(size - 1)) }
}

proof fn visits_add_up(lives: [Life], seasons: [Season]) {
  require every at, season in seasons {
    lives.count(life => life.came_in(at)) <= season.bounds.upper.people
  }

  claim lives.sum(life => quarters_of(life, seasons.size))
    <= seasons.sum(it => it.bounds.upper.people)

  if seasons.size > 0 { visits_add_up(lives, seasons[..seasons.size - 1]) }
}
