// The bounds for a whole year. People keep their village, so the villages' bounds add up.
import ./bounds { Bounds, Conflict }
import ./evidence { Evidence }
import ./form { Form }
import ./reach { bounds_of, limits_on_repeats }
import ./register { Register }
import ./totals { Totals }
import ./year_bounds { YearBounds }
import ./year_census { YearCensus }
import ./year_evidence { Season, Seat, Tie, YearEvidence }
import ./yearbook { Link, Session, Yearbook }

pub data YearPlace { key name: Text, bounds: YearBounds }

// `places` has the villages that were served in any quarter, and the other fields are their totals.
pub type YearReach {
  pub readonly places: List<YearPlace> = [],
  pub readonly population: Int = 0,
  pub readonly attendance: Int = 0,
  pub readonly lower: Int = 0,
  pub readonly upper: Int = 0,
}
  claim 0 <= @lower <= @upper <= @population
  claim @population == @places.sum(place => place.bounds.evidence.population)
  claim @attendance == @places.sum(place => place.bounds.attendance)
  claim @lower == @places.sum(place => place.bounds.lower)
  claim @upper == @places.sum(place => place.bounds.upper)

pub fn YearReach.totals(self) -> Totals {
  Totals {
    villages: @places.size,
    population: @population,
    attendance: @attendance,
    lower: @lower,
    upper: @upper,
  }
}

fn YearReach.add(edit self, take place: YearPlace) {
  @population += place.bounds.evidence.population
  @attendance += place.bounds.attendance
  @lower += place.bounds.lower
  @upper += place.bounds.upper
  @places.push(place)
}

// Gives none while any village has a problem, in one quarter or across several.
pub fn year_reach_of(book: Yearbook) -> YearReach? {
  // Whoever really came, if every quarter and every fact is true of them, the year gets a range
  // that holds their number.
  claim every census: YearCensus {
    if book.holds_together() and census.bears_out(book) {
      result is some(year)
        and year.lower <= book.village_names().sum(it => census.lives_in(it).size) <= year.upper
    }
  }

  var year = YearReach {}
  for name in book.village_names() {
    bounds = YearBounds.of(evidence_for(book, name)) catch Conflict(_) { return none }
    if bounds.upper > 0 { year.add(YearPlace { name, bounds }) }
  }

  year
}

// It fails if the village has a problem in some quarter.
pub fn evidence_for(book: Yearbook, name: Str) -> YearEvidence fails Conflict {
  seasons =
    book.quarters.map(form => Season { number: form.quarter, bounds: bounds_in(form, name) })
  YearEvidence {
    population: seasons.map(season => season.bounds.evidence.population).max() else 0,
    ties: book.links.filter_map(link => tie_of(book, seasons, name, link)),
    seasons,
  }
}

fn bounds_in(form: Form, name: Str) -> Bounds fails Conflict {
  village = form.village_named(name) else return unserved(form)
  bounds_of(form, village) else unserved(form)
}

// Where nobody came, the registers are empty and the population doesn't count.
pub fn unserved(form: Form) -> Bounds fails Conflict {
  registers = form.activities.map(activity => Register { activity: activity.id, lines: [] })
  Bounds.of(Evidence { population: 0, registers })
}

// What a fact across quarters says about one village, if it's about that village.
fn tie_of(book: Yearbook, seasons: [Season], name: Str, link: Link) -> Tie? {
  if link.village is some(other) and other != name { return none }

  (first, second) = (try seat_of(book, link.first), try seat_of(book, link.second))
  everyone = seasons[first.season].bounds.evidence.registers[first.register].attendance()
  (least, most) = limits_on_repeats(link.share, link.people, everyone)
  Tie { first, second, least, most }
}

fn seat_of(book: Yearbook, session: Session) -> Seat? {
  season = try book.quarters.find_where(it => it.id == session.quarter)
  register = try book.quarters[season].activities.find_where(it => it.id == session.activity)
  Seat { season, register }
}
