// The bounds for a whole year. People keep their village, so the villages' bounds add up.
import ./bounds { Bounds, Conflict }
import ./census { has_anyone }
import ./crowd { Person, agrees, register_adds_up }
import ./evidence { Evidence }
import ./form { Form }
import ./lives { Life, at_both, crowd_in, lives_agree, new_in }
import ./reach { bounds_of, has_problem, limits_on_repeats }
import ./register { Register }
import ./totals { Totals }
import ./year_bounds { YearBounds }
import ./year_census {
  YearCensus, attended, could_be_in, could_have_lived, is_link_about, is_link_true,
}
import ./year_evidence { Season, Seat, Tie, YearEvidence }
import ./yearbook { Link, Session, Yearbook }

pub data YearPlace { key name: Text, bounds: YearBounds }

// `places` has the villages that were served in any quarter, and the other fields are their totals.
pub type YearReach {
  pub readonly places: List<YearPlace> = [],
  pub readonly population: Int = 0,
  pub readonly attendance: Int = 0,
  pub readonly lower: Int = 0,
  pub readonly upper: Int = 0,
}
  claim 0 <= @lower <= @upper <= @population
  claim @population == @places.sum(place => place.bounds.evidence.population)
  claim @attendance == @places.sum(place => place.bounds.attendance)
  claim @lower == @places.sum(place => place.bounds.lower)
  claim @upper == @places.sum(place => place.bounds.upper)

pub fn YearReach.totals(self) -> Totals {
  claim (result.lower, result.upper, result.population) == (@lower, @upper, @population)

  Totals {
    villages: @places.size,
    population: @population,
    attendance: @attendance,
    lower: @lower,
    upper: @upper,
  }
}

fn YearReach.add(edit self, take place: YearPlace) {
  @population += place.bounds.evidence.population
  @attendance += place.bounds.attendance
  @lower += place.bounds.lower
  @upper += place.bounds.upper
  @places.push(place)
}

// Gives none while any village has a problem, in one quarter or across several.
pub fn year_reach_of(book: Yearbook) -> YearReach? {
  // Whoever really came, if every quarter and every fact is true of them, the year gets a range
  // that holds their number.
  claim every census: YearCensus {
    if book.holds_together() and census.bears_out(book) {
      result is some(year)
        and year.lower <= book.village_names().sum(it => census.lives_in(it).size) <= year.upper
    }
  }

  // Each village's bounds, which keep to the rules of YearBounds, come from its own figures.
  claim if book.holds_together() and result is some(year) {
    every place in year.places { is_evidence_of(place.bounds.evidence, book, place.name) }
  }

  claim every census: YearCensus {
    if book.holds_together() and census.bears_out(book) and result is some(year) {
      have_everyone(year.places, census, book.village_names())
    }
  }

  // If a quarter has no range, the year has none.
  claim if book.holds_together() and result is not none {
    every form in book.quarters {
      every village in form.villages { not has_problem(form, village) }
    }
  }

  var year = YearReach {}
  names = book.village_names()
  for at, name in names {
    invariant every census: YearCensus {
      if book.holds_together() and census.bears_out(book) {
        year.lower <= names[..at].sum(it => census.lives_in(it).size) <= year.upper
      }
    }

    invariant if book.holds_together() {
      every place in year.places { is_evidence_of(place.bounds.evidence, book, place.name) }
    }

    invariant every census: YearCensus {
      if book.holds_together() and census.bears_out(book) {
        have_everyone(year.places, census, names[..at])
      }
    }

    invariant every done in names[..at] { has_no_problem(book, done) }

    bounds = YearBounds.of(evidence_for(book, name)) catch Conflict(_) { return none }
    if bounds.upper > 0 { year.add(YearPlace { name, bounds }) }
  }

  year
}

// Whether each place's people fit its evidence, and nobody first came in a village that's left out.
pub spec fn have_everyone(places: [YearPlace], census: YearCensus, names: [Text]) -> Bool {
  (every place in places {
    lives_agree(census.lives_in(place.name), place.bounds.evidence)
  })
    and every season: Int {
      places.sum(it => new_in(census.lives_in(it.name), season))
        == names.sum(it => new_in(census.lives_in(it), season))
    }
}

// Whether the evidence has the village's own bounds in each quarter, the largest of its populations
// while it was served, and the repeats that each fact across quarters gives.
pub spec fn is_evidence_of(evidence: YearEvidence, book: Yearbook, name: Str) -> Bool {
  are_seasons_of(evidence.seasons, book, name)
    and (every form in book.quarters { population_served(form, name) <= evidence.population })
    and (any form in book.quarters { population_served(form, name) == evidence.population })
    and every link in book.links {
      if is_link_about(link, name) {
        any tie in evidence.ties { gives_repeats_of(tie, link, book, name) }
      }
    }
}

spec fn are_seasons_of(seasons: [Season], book: Yearbook, name: Str) -> Bool {
  seasons.size == book.quarters.size and every at, form in book.quarters {
    seasons[at].number == form.quarter and is_season_of(seasons[at].bounds, form, name)
  }
}

spec fn is_season_of(bounds: Bounds, form: Form, name: Str) -> Bool {
  bounds.evidence.population == population_served(form, name)
    and bounds.evidence.registers.size == form.activities.size
    and (every at, activity in form.activities {
      bounds.evidence.registers[at].lines.sum(line => line.people)
        == attendance_in(form, name, activity.id)
    })
    and if form.village_named(name) is some(village) and has_anyone(village) {
      bounds_of(form, village) returns some(own) and identical(bounds, own)
    } else {
      true
    }
}

spec fn population_served(form: Form, name: Str) -> Int {
  if form.village_named(name) is some(village) and has_anyone(village) {
    village.population else 0
  } else {
    0
  }
}

spec fn attendance_in(form: Form, name: Str, activity: Int) -> Int {
  if form.village_named(name) is some(village) { village.attendance_at(activity) } else { 0 }
}

spec fn gives_repeats_of(tie: Tie, link: Link, book: Yearbook, name: Str) -> Bool {
  match link.share {
    :exactly | :at_least => tie.least == link.people
    :everyone => any form in book.quarters {
      form.id == link.first.quarter and tie.least == attendance_in(form, name, link.first.activity)
    }
    :at_most | :nobody => tie.least == 0
  }
}

spec fn has_no_problem(book: Yearbook, name: Str) -> Bool {
  every form in book.quarters {
    if form.village_named(name) is some(village) { not has_problem(form, village) }
  }
}

spec fn are_in_seasons(lives: [Life], seasons: [Season], book: Yearbook) -> Bool {
  seasons.size == book.quarters.size and every at, season in seasons {
    agrees(crowd_in(lives, at, season.number), season.bounds.evidence)
  }
}

// It fails if the village has a problem in some quarter.
pub fn evidence_for(book: Yearbook, name: Str) -> YearEvidence fails Conflict {
  claim if succeeds { has_no_problem(book, name) }
  claim if book.holds_together() and succeeds { is_evidence_of(result, book, name) }
  claim every lives: List<Life> {
    if book.holds_together() and could_have_lived(lives, book, name) {
      succeeds and lives_agree(lives, result)
    }
  }

  seasons =
    book.quarters.map(form => Season { number: form.quarter, bounds: bounds_in(form, name) })
  YearEvidence {
    population: seasons.map(season => season.bounds.evidence.population).max() else 0,
    ties: book.links.filter_map(link => tie_of(book, seasons, name, link)),
    seasons,
  }
}

fn bounds_in(form: Form, name: Str) -> Bounds fails Conflict {
  claim if succeeds and form.village_named(name) is some(it) { not has_problem(form, it) }
  claim if form.holds_together() and succeeds { is_season_of(result, form, name) }
  claim every crowd: List<Person> {
    if form.holds_together() and could_be_in(crowd, form, name) {
      succeeds and agrees(crowd, result.evidence)
    }
  }

  village = form.village_named(name) else return unserved(form)
  bounds_of(form, village) else unserved(form)
}

// Where nobody came, the registers are empty and the population doesn't count.
pub fn unserved(form: Form) -> Bounds fails Conflict {
  claim succeeds and result.evidence.population == 0 and agrees(List<Person>(), result.evidence)
  claim succeeds and result.evidence.registers.size == form.activities.size
  claim succeeds and every register in result.evidence.registers { register.lines.size == 0 }

  registers = form.activities.map(activity => Register { activity: activity.id, lines: [] })
  evidence = Evidence { population: 0, registers }
  prove agrees(List<Person>(), evidence)
  Bounds.of(evidence)
}

// What a fact across quarters says about one village, if it's about that village.
fn tie_of(book: Yearbook, seasons: [Season], name: Str, link: Link) -> Tie? {
  claim if book.has_session(link.first)
      and book.has_session(link.second)
      and book.holds_together() {
    (result is not none) == is_link_about(link, name)
  }

  claim if book.holds_together() and are_seasons_of(seasons, book, name) and result is some(tie) {
    gives_repeats_of(tie, link, book, name)
  }

  claim every lives: List<Life> {
    if result is some(tie)
        and book.holds_together()
        and are_in_seasons(lives, seasons, book)
        and is_link_true(link, lives, book) {
      tie.least <= at_both(lives, tie.first, tie.second) <= tie.most
    }
  }

  if link.village is some(other) and other != name { return none }

  (first, second) = (try seat_of(book, link.first), try seat_of(book, link.second))
  everyone = seasons[first.season].bounds.evidence.registers[first.register].attendance()
  prove every lives: List<Life> {
    if book.holds_together() and are_in_seasons(lives, seasons, book) {
      (every life in lives {
        attended(life, book, link.first) == life.is_at(first)
          and attended(life, book, link.second) == life.is_at(second)
      }) and lives.count(life => life.is_at(first)) == everyone
    }
  } by {
    crowd = crowd_in(lives, first.season, seasons[first.season].number)
    register_adds_up(
      crowd,
      first.register,
      seasons[first.season].bounds.evidence.registers[first.register].lines,
    )
    prove crowd.count(person => person.is_on(first.register))
      == lives.count(life => life.is_at(first))
  }

  (least, most) = limits_on_repeats(link.share, link.people, everyone)
  Tie { first, second, least, most }
}

fn seat_of(book: Yearbook, session: Session) -> Seat? {
  claim every life: Life {
    if book.holds_together() and result is some(seat) {
      attended(life, book, session) == life.is_at(seat)
    }
  }

  season = try book.quarters.find_where(it => it.id == session.quarter)
  register = try book.quarters[season].activities.find_where(it => it.id == session.activity)
  Seat { season, register }
}
