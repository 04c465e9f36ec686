// The bounds for a whole form. People are counted in the village where they live, so no two
// villages share anyone, and their bounds add up.
import ./bounds { Bounds, Conflict }
import ./crowd { Person, agrees }
import ./evidence { Evidence, Overlap }
import ./form { Fact, Form, Village, activities_cover }

pub data Place { key id: Int, name: Text, bounds: Bounds }

pub data Problem { key id: Int, conflict: Conflict }

// `places` has the villages that were served, and the other fields are their totals.
pub type Reach {
  pub readonly places: List<Place> = [],
  pub readonly population: Int = 0,
  pub readonly attendance: Int = 0,
  pub readonly lower: Int = 0,
  pub readonly upper: Int = 0,
}
  claim 0 <= @lower <= @upper <= @population
  claim @population == @places.sum(place => place.bounds.evidence.population)
  claim @attendance == @places.sum(
    place => place.bounds.evidence.registers.sum(it => it.lines.sum(line => line.people))
  )
  claim @lower == @places.sum(place => place.bounds.lower.people)
  claim @upper == @places.sum(place => place.bounds.upper.people)

fn Reach.add(edit self, take place: Place) {
  @population += place.bounds.evidence.population
  @attendance += place.bounds.evidence.attendance()
  @lower += place.bounds.lower.people
  @upper += place.bounds.upper.people
  @places.push(place)
}

// Gives none while any village has a problem, since a total that left it out would be wrong.
pub fn reach_of(form: Form) -> Reach? {
  // The upper bound never exceeds the population of the places served.
  claim if result is some(reach) { reach.upper <= form.villages.sum(population_served) }

  // The lower bound is never below any one activity's attendance, over all its villages.
  claim if result is some(reach) {
    every activity in form.activities {
      reach.lower >= form.villages.sum(village => village.attendance_at(activity.id))
    }
  }

  // Every count on the form is in the total of attendances, just once.
  claim if form.holds_together() and result is some(reach) { reach.attendance == form.all_entered() }

  var reach = Reach {}
  for at, village in form.villages {
    invariant reach.population == form.villages[..at].sum(population_served)
    invariant if form.holds_together() {
      reach.attendance == form.villages[..at].sum(it => it.all_entered())
    }

    invariant every activity in form.activities {
      reach.lower >= form.villages[..at].sum(it => it.attendance_at(activity.id))
    }

    proof if form.holds_together() { activities_cover(village, form.activities) }
    found = bounds_of(form, village) catch Conflict(_) { return none }
    bounds = found else continue
    reach.add(Place { id: village.id, name: village.name, bounds })
  }

  reach
}

// Whoever really came in each village, their number is within the totals.
pub proof fn totals_hold_everyone(reach: Reach, crowds: [List<Person>]) {
  require crowds.size == reach.places.size
  require every at, crowd in crowds { agrees(crowd, reach.places[at].bounds.evidence) }
  claim reach.lower <= crowds.sum(crowd => crowd.size) <= reach.upper
}

pub fn problems_in(form: Form) -> List<Problem> {
  var problems = List<Problem>()
  for village in form.villages {
    _ = bounds_of(form, village) catch conflict {
      problems.push(Problem { id: village.id, conflict })
    }
  }

  problems
}

pub fn is_served(village: Village) -> Bool {
  village.registers.any(register => register.lines.any(line => line.people > 0))
}

spec fn population_served(village: Village) -> Int {
  has_anyone = any register in village.registers {
    any line in register.lines { line.people > 0 }
  }

  if has_anyone { village.population else 0 } else { 0 }
}

// Gives none for a village where nobody came.
fn bounds_of(form: Form, village: Village) -> Bounds? fails Conflict {
  claim if succeeds { (result is none) == not is_served(village) }
  claim if succeeds and result is some(bounds) {
    village.population == bounds.evidence.population and every activity in form.activities {
      bounds.lower.people >= village.attendance_at(activity.id)
    }
  }

  claim if succeeds and result is some(bounds) {
    bounds.evidence.registers.sum(it => it.lines.sum(line => line.people))
      == form.activities.sum(it => village.attendance_at(it.id))
  }

  overlaps = form.facts.filter_map(fact => overlap_of(form, village, fact))
  if not is_served(village) {
    overlap = try overlaps.first_where(it => it.least > 0)
    fail Conflict.too_many_repeats(overlap.first, overlap.second, overlap.least, 0)
  }

  // Every activity gets a register, even an empty one, so that they have the same positions.
  Bounds.of(Evidence {
    population: village.population else fail Conflict.no_population,
    registers: form.activities.map(activity => village.register(activity.id)),
    overlaps,
  })
}

// What a fact says about one village, if it's about that village.
fn overlap_of(form: Form, village: Village, fact: Fact) -> Overlap? {
  if fact.village is some(id) and id != village.id { return none }

  everyone = village.register(fact.first).attendance()
  (least, most): (Int, Int) = match fact.share {
    :exactly => (fact.people, fact.people)
    :at_least => (fact.people, everyone)
    :at_most => (0, fact.people)
    :everyone => (everyone, everyone)
    :nobody => (0, 0)
  }

  first = try form.activities.find_where(it => it.id == fact.first)
  second = try form.activities.find_where(it => it.id == fact.second)
  Overlap { first, second, least, most }
}
