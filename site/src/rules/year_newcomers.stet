// How many people were new in each quarter. They're how much the year to date grew, but one range
// less another would be far wider than it need be, so they're also counted for themselves.
import ./crowd { Person, agrees }
import ./joining { are_same_people, has_a_seat, loses_nobody }
import ./lives { Life, lives_agree, new_in, reached_before, seasons_hold_everyone }
import ./newcomers { Turnout, is_on_any, new_among }
import ./year_bounds { YearBounds }
import ./year_census { YearCensus }
import ./year_evidence { Seat, YearEvidence }
import ./year_reach { YearReach, have_everyone, year_reach_of }
import ./yearbook { Yearbook }

pub data Span { least: Int, most: Int }

spec fn Span.holds(self, people: Int) -> Bool { @least <= people <= @most }

fn Span.plus(self, other: Span) -> Span {
  Span { least: @least + other.least, most: @most + other.most }
}

fn Span.minus(self, other: Span) -> Span {
  Span { least: @least - other.most, most: @most - other.least }
}

fn Span.within(self, other: Span) -> Span {
  Span { least: max(@least, other.least), most: min(@most, other.most) }
}

// People keep their village, so the villages' new people add up.
pub fn new_by_quarter(year: YearReach, quarters: Size) -> List<Span> {
  require every place in year.places { place.bounds.evidence.seasons.size == quarters }
  claim result.size == quarters

  // No range is backward or below zero, and none goes above the quarter's own.
  claim every at, span in result {
    0
      <= span.least
      <= span.most
      <= year.places.sum(it => it.bounds.evidence.seasons[at].bounds.upper.people)
  }

  // Everyone in the earliest quarter is new.
  claim if quarters > 0 {
    result[0].least == year.places.sum(it => it.bounds.evidence.seasons[0].bounds.lower.people)
      and result[0].most == year.places.sum(it => it.bounds.evidence.seasons[0].bounds.upper.people)
  }

  claim every census: YearCensus {
    if every place in year.places {
      lives_agree(census.lives_in(place.name), place.bounds.evidence)
    } {
      every at, span in result {
        span.holds(year.places.sum(it => new_in(census.lives_in(it.name), at)))
      }
    }
  }

  villages = year.places.map(place => new_in_village(place.bounds))
  List.filled_by(quarters, at => Span {
    least: villages.sum(spans => spans[at].least),
    most: villages.sum(spans => spans[at].most),
  })
}

// Whoever really came, if every quarter and every fact is true of them, each quarter's range holds
// the number who first came then.
pub proof fn ranges_hold_new_people(book: Yearbook, census: YearCensus) {
  require book.holds_together() and census.bears_out(book)
  claim if year_reach_of(book) returns some(year)
      and new_by_quarter(year, book.quarters.size) returns spans {
    every at, span in spans {
      span.holds(book.village_names().sum(it => new_in(census.lives_in(it), at)))
    }
  }
}

spec fn hold_new_people(spans: [Span], lives: [Life]) -> Bool {
  every at, span in spans { span.holds(new_in(lives, at)) }
}

spec fn hold_totals(spans: [Span], lives: [Life]) -> Bool {
  every at, span in spans { span.holds(reached_before(lives, at)) }
}

fn new_in_village(bounds: YearBounds) -> List<Span> {
  claim result.size == bounds.evidence.seasons.size
  claim every at, season in bounds.evidence.seasons {
    0 <= result[at].least <= result[at].most <= season.bounds.upper.people
  }

  claim if bounds.evidence.seasons.first() is some(first) {
    result[0] == Span { least: first.bounds.lower.people, most: first.bounds.upper.people }
  }

  claim every lives: List<Life> {
    if lives_agree(lives, bounds.evidence) { hold_new_people(result, lives) }
  }

  (evidence, size) = (bounds.evidence, bounds.evidence.seasons.size)
  turnout = Turnout.of(bounds.joined.evidence)
  narrowed = reconcile(
    List.filled_by(size, at => added_by(evidence, turnout, at)),
    List.filled_by(size + 1, at => total_before(bounds, turnout, at)),
  )

  // Bounds that cross show a contradiction which the year's own checks miss. The year keeps its
  // range, so its new people go by the quarters' own ranges alone.
  is_possible = narrowed.all(span => span.least <= span.most)
  List.filled_by(size, at => {
    if is_possible and not is_first(evidence, at) {
      narrowed[at]
    } else {
      by_own_range(evidence, at)
    }
  })
}

// Whether nobody came in any earlier quarter.
fn is_first(evidence: YearEvidence, season: Size) -> Bool {
  evidence.seasons[..season].all(it => it.bounds.upper.people == 0)
}

fn by_own_range(evidence: YearEvidence, season: Size) -> Span {
  proved require season < evidence.seasons.size
  claim every lives: List<Life> {
    if lives_agree(lives, evidence) { result.holds(new_in(lives, season)) }
  } by {
    seasons_hold_everyone(evidence)
  }

  prove every lives: List<Life> {
    if lives_agree(lives, evidence) and is_first(evidence, season) {
      every life in lives { not life.came_before(season) }
    }
  }

  own = evidence.seasons[season].bounds
  Span {
    least: if is_first(evidence, season) { own.lower.people } else { 0 },
    most: own.upper.people,
  }
}

// A quarter's new people, going by its registers and the earlier ones.
fn added_by(evidence: YearEvidence, turnout: Turnout, season: Size) -> Span {
  proved require season < evidence.seasons.size and loses_nobody(evidence, turnout.evidence)
  claim result.least >= 0 and result.most <= evidence.seasons[season].bounds.upper.people
  claim every lives: List<Life> {
    if lives_agree(lives, evidence) { result.holds(new_in(lives, season)) }
  } by {
    seasons_hold_everyone(evidence)
  }

  own = by_own_range(evidence, season)
  if is_first(evidence, season) { return own }

  most = own.most - known_to_return(evidence, season)
  growth(evidence, turnout, season, season + 1).within(Span { ..own, most })
}

// The most repeats that any one fact gives between this quarter and an earlier one.
fn known_to_return(evidence: YearEvidence, season: Size) -> Int {
  claim result >= 0
  claim every lives: List<Life> {
    if lives_agree(lives, evidence) {
      result <= lives.count(life => life.came_in(season) and life.came_before(season))
    }
  }

  var repeats = 0
  for tie in evidence.ties {
    if max(tie.first.season, tie.second.season) == season { repeats = max(repeats, tie.least) }
  }

  repeats
}

// The year to date as this quarter began. The population is the whole year's.
fn total_before(bounds: YearBounds, turnout: Turnout, season: Size) -> Span {
  proved require season <= bounds.evidence.seasons.size
  proved require loses_nobody(bounds.evidence, turnout.evidence)
  claim every lives: List<Life> {
    if lives_agree(lives, bounds.evidence) { result.holds(reached_before(lives, season)) }
  } by {
    seasons_hold_everyone(bounds.evidence)
  }

  seasons = bounds.evidence.seasons
  if season == seasons.size { return Span { least: bounds.lower, most: bounds.upper } }

  least = seasons[..season].map(it => it.bounds.lower.people).max() else 0
  growth(bounds.evidence, turnout, 0, season).within(Span { least, most: bounds.upper })
}

// How many first came in the quarters from `from` up to but not including `until`.
fn growth(evidence: YearEvidence, turnout: Turnout, from: Size, until: Size) -> Span {
  proved require from <= until <= evidence.seasons.size and loses_nobody(evidence, turnout.evidence)
  claim every lives: List<Life> {
    if lives_agree(lives, evidence) {
      result.holds(reached_before(lives, until) - reached_before(lives, from))
    }
  }

  seats = evidence.seats()
  (earlier, now) = (registers_in(seats, 0, from), registers_in(seats, from, until))
  prove every lives: List<Life> {
    every crowd: List<Person> {
      if lives_agree(lives, evidence) and are_same_people(crowd, lives, seats) {
        new_among(crowd, earlier, now) == reached_before(lives, until) - reached_before(lives, from)
      }
    }
  } by {
    prove every i, life in lives {
      (is_on_any(crowd[i], now) and not is_on_any(crowd[i], earlier))
        == (life.came_before(until) and not life.came_before(from))
    } by {
      has_a_seat(lives, evidence, seats, life)
    }
  }

  Span { least: turnout.fewest_new(earlier, now), most: turnout.most_new(earlier, now) }
}

fn registers_in(seats: [Seat], from: Size, until: Size) -> List<Size> {
  claim every at in result { at < seats.size and from <= seats[at].season < until }
  claim every at, seat in seats {
    if from <= seat.season < until { result.has(at) }
  }

  var registers = List<Size>()
  for at, seat in seats {
    if from <= seat.season < until { registers.push(at) }
  }

  registers
}

// Each quarter's `added` takes the year to date from one of `totals` to the next, so each of the
// three narrows the others. One pass each way carries that through the year.
fn reconcile(added: [Span], take totals: List<Span>) -> List<Span> {
  proved require totals.size == added.size + 1
  claim result.size == added.size
  claim every at, span in result {
    added[at].least <= span.least and span.most <= added[at].most
  }

  claim every lives: List<Life> {
    if hold_new_people(added, lives) and hold_totals(old totals, lives) {
      hold_new_people(result, lives)
    }
  }

  spec given = totals
  prove every lives: List<Life> {
    every at in 0..added.size {
      reached_before(lives, at + 1) == reached_before(lives, at) + new_in(lives, at)
    }
  }

  for at, span in added {
    totals[at + 1] = totals[at + 1].within(totals[at].plus(span))
  }

  for at, span in reverse added {
    invariant every lives: List<Life> {
      if hold_new_people(added, lives) and hold_totals(given, lives) { hold_totals(totals, lives) }
    }

    totals[at] = totals[at].within(totals[at + 1].minus(span))
  }

  List.filled_by(added.size, at => added[at].within(totals[at + 1].minus(totals[at])))
}
