// The bounds for a whole form. People are counted in the village where they live, so no two
// villages share anyone, and their bounds add up.
import ./bounds { Bounds, Conflict }
import ./census {
  Census, are_counted, came_to, could_be, counts_show_someone, has_anyone, is_about, is_true,
}
import ./crowd { Person, agrees, on_both, register_adds_up }
import ./evidence { Evidence, Overlap }
import ./form { Fact, Form, Share, Village, activities_cover, has_id }
import ./totals { Totals }

pub data Place { key id: Int, name: Text, bounds: Bounds }

pub data Problem { key id: Int, conflict: Conflict }

// `places` has the villages that were served, and the other fields are their totals.
pub type Reach {
  pub readonly places: List<Place> = [],
  pub readonly population: Int = 0,
  pub readonly attendance: Int = 0,
  pub readonly lower: Int = 0,
  pub readonly upper: Int = 0,
}
  claim 0 <= @lower <= @upper <= @population
  claim @population == @places.sum(place => place.bounds.evidence.population)
  claim @attendance == @places.sum(
    place => place.bounds.evidence.registers.sum(it => it.lines.sum(line => line.people))
  )
  claim @lower == @places.sum(place => place.bounds.lower.people)
  claim @upper == @places.sum(place => place.bounds.upper.people)

pub fn Reach.totals(self) -> Totals {
  claim (result.lower, result.upper, result.population) == (@lower, @upper, @population)

  Totals {
    villages: @places.size,
    population: @population,
    attendance: @attendance,
    lower: @lower,
    upper: @upper,
  }
}

fn Reach.add(edit self, take place: Place) {
  @population += place.bounds.evidence.population
  @attendance += place.bounds.evidence.attendance()
  @lower += place.bounds.lower.people
  @upper += place.bounds.upper.people
  @places.push(place)
}

// Whether the places are the form's villages where anyone came, each with its own figures.
pub spec fn Reach.is_of(self, form: Form) -> Bool {
  form.holds_together() and stand_for(@places, form, form.villages.filter(has_anyone))
}

pub spec fn stand_for(places: [Place], form: Form, villages: [Village]) -> Bool {
  places.size == villages.size and every at, place in places {
    place.id == villages[at].id
      and place.name == villages[at].name
      and says_the_same(place.bounds.evidence, form, villages[at])
      and heeds_facts(place.bounds.upper.people, form, villages[at])
  }
}

// Whether the evidence says just what the form does, with no count or fact lost, and none made up.
pub spec fn says_the_same(evidence: Evidence, form: Form, village: Village) -> Bool {
  village.population == evidence.population
    and evidence.registers.size == form.activities.size
    and (every at, activity in form.activities {
      evidence.registers[at].activity == activity.id
        and evidence.registers[at].lines == village.lines_at(activity.id)
    })
    and every crowd: List<Person> { agrees(crowd, evidence) == could_be(crowd, form, village) }
}

// An upper bound is never above the village's attendances, less the repeats that any one fact
// gives.
pub spec fn heeds_facts(upper: Int, form: Form, village: Village) -> Bool {
  upper <= village.all_entered() and every fact in form.facts {
    if is_about(fact, village) {
      upper <= village.all_entered() - known_repeats(fact, village)
    }
  }
}

pub spec fn known_repeats(fact: Fact, village: Village) -> Int {
  match fact.share {
    :exactly | :at_least => fact.people
    :everyone => village.attendance_at(fact.first)
    :at_most | :nobody => 0
  }
}

// Gives none while any village has a problem, since a total that left it out would be wrong.
pub fn reach_of(form: Form) -> Reach? {
  // The upper bound never exceeds the population of the places served.
  claim if result is some(reach) { reach.upper <= form.villages.sum(population_served) }

  // The lower bound is never below any one activity's attendance, over all its villages.
  claim if result is some(reach) {
    every activity in form.activities {
      reach.lower >= form.villages.sum(village => village.attendance_at(activity.id))
    }
  }

  // Every count on the form is in the total of attendances, just once.
  claim if form.holds_together() and result is some(reach) {
    reach.attendance == form.all_entered()
  }

  // Whoever really came, if the form is true of them, it gets a range that holds their number.
  claim every census: Census {
    if form.holds_together() and census.bears_out(form) {
      result is some(reach)
        and reach.lower <= form.villages.sum(it => census.crowd_in(it.id).size) <= reach.upper
    }
  }

  // There's a range unless some village has a problem, and it's made of the form's own figures.
  claim (result is none) == any village in form.villages { has_problem(form, village) }
  claim if form.holds_together() and result is some(reach) { reach.is_of(form) }

  var reach = Reach {}
  for at, village in form.villages {
    invariant reach.population == form.villages[..at].sum(population_served)
    invariant if form.holds_together() {
      reach.attendance == form.villages[..at].sum(it => it.all_entered())
    }

    invariant every census: Census {
      if form.holds_together() and census.bears_out(form) {
        reach.lower <= form.villages[..at].sum(it => census.crowd_in(it.id).size) <= reach.upper
      }
    }

    invariant if form.holds_together() {
      stand_for(reach.places, form, form.villages[..at].filter(has_anyone))
    }

    invariant every activity in form.activities {
      reach.lower >= form.villages[..at].sum(it => it.attendance_at(activity.id))
    }

    proof if form.holds_together() { activities_cover(village, form.activities) }
    found = bounds_of(form, village) catch Conflict(_) { return none }
    bounds = found else continue
    reach.add(Place { id: village.id, name: village.name, bounds })
  }

  reach
}

pub fn problems_in(form: Form) -> List<Problem> {
  claim result.map(problem => problem.id)
    == form.villages.filter(village => has_problem(form, village)).map(village => village.id)

  // No village is blamed while its figures could be true.
  claim every crowd: List<Person> {
    every village in form.villages {
      if form.holds_together() and could_be(crowd, form, village) {
        every problem in result { problem.id != village.id }
      }
    }
  }

  var problems = List<Problem>()
  for village in form.villages {
    _ = bounds_of(form, village) catch conflict {
      problems.push(Problem { id: village.id, conflict })
    }
  }

  problems
}

// A form has either a range or a problem to show, and never both. The page lists a problem under
// its village's name, so that has to be on the form.
pub proof fn no_range_has_a_reason(form: Form) {
  claim if reach_of(form) returns reach and problems_in(form) returns problems {
    (reach is none) == (problems.size > 0) and every problem in problems {
      any village in form.villages { village.id == problem.id }
    }
  }
}

pub spec fn has_problem(form: Form, village: Village) -> Bool { bounds_of(form, village) fails _ }

pub fn is_served(village: Village) -> Bool {
  village.registers.any(register => register.lines.any(line => line.people > 0))
}

spec fn population_served(village: Village) -> Int {
  if has_anyone(village) { village.population else 0 } else { 0 }
}

// Gives none for a village where nobody came.
pub fn bounds_of(form: Form, village: Village) -> Bounds? fails Conflict {
  claim if succeeds { (result is none) == not is_served(village) }
  claim if succeeds and result is some(bounds) {
    village.population == bounds.evidence.population and every activity in form.activities {
      bounds.lower.people >= village.attendance_at(activity.id)
    }
  }

  claim if succeeds and result is some(bounds) {
    bounds.evidence.registers.sum(it => it.lines.sum(line => line.people))
      == form.activities.sum(it => village.attendance_at(it.id))
  }

  claim if form.holds_together() and succeeds and result is some(bounds) {
    says_the_same(bounds.evidence, form, village)
  }

  claim if form.holds_together()
      and form.villages.has(village)
      and succeeds
      and result is some(bounds) {
    heeds_facts(bounds.upper.people, form, village)
  } by {
    activities_cover(village, form.activities)
  }

  // Figures that could be true are never refused.
  claim every crowd: List<Person> {
    if form.holds_together() and form.villages.has(village) and could_be(crowd, form, village) {
      succeeds and (result is none) == (crowd.size == 0)
    }
  }

  prove every crowd: List<Person> {
    if form.holds_together() and form.villages.has(village) and could_be(crowd, form, village) {
      is_served(village) == (crowd.size > 0)
    }
  } by {
    counts_show_someone(crowd, form, village)
  }

  overlaps = overlaps_in(form, village)
  if not is_served(village) {
    overlap = try overlaps.first_where(it => it.least > 0)
    fail Conflict.too_many_repeats(overlap.first, overlap.second, overlap.least, 0)
  }

  // Every activity gets a register, even an empty one, so that they have the same positions.
  Bounds.of(Evidence {
    population: village.population else fail Conflict.no_population,
    registers: form.activities.map(activity => village.register(activity.id)),
    overlaps,
  })
}

// The facts about a village, as limits on repeats that a crowd keeps just if the facts are true.
fn overlaps_in(form: Form, village: Village) -> List<Overlap> {
  claim every fact in form.facts {
    if form.holds_together() and is_about(fact, village) {
      any overlap in result { gives_repeats_of(overlap, fact, form, village) }
    }
  }

  claim every crowd: List<Person> {
    if form.holds_together() and are_counted(crowd, form, village) {
      (every overlap in result { is_kept(overlap, crowd) }) == every fact in form.facts {
        if is_about(fact, village) { is_true(fact, crowd, form) }
      }
    }
  }

  form.facts.filter_map(fact => overlap_of(form, village, fact))
}

spec fn gives_repeats_of(overlap: Overlap, fact: Fact, form: Form, village: Village) -> Bool {
  overlap.first != overlap.second
    and max(overlap.first, overlap.second) < form.activities.size
    and overlap.least == known_repeats(fact, village)
}

spec fn is_kept(overlap: Overlap, crowd: [Person]) -> Bool {
  overlap.least <= on_both(crowd, overlap.first, overlap.second) <= overlap.most
}

// What a fact says about one village, if it's about that village.
fn overlap_of(form: Form, village: Village, fact: Fact) -> Overlap? {
  claim if result is some(overlap) { gives_repeats_of(overlap, fact, form, village) }
  claim if has_id(form.activities, fact.first) and has_id(form.activities, fact.second) {
    (result is not none) == is_about(fact, village)
  }

  claim every crowd: List<Person> {
    if result is some(overlap) and form.holds_together() and are_counted(crowd, form, village) {
      is_kept(overlap, crowd) == is_true(fact, crowd, form)
    }
  }

  if fact.village is some(id) and id != village.id { return none }

  everyone = village.register(fact.first).attendance()
  (least, most) = limits_on_repeats(fact.share, fact.people, everyone)
  first = try form.activities.find_where(it => it.id == fact.first)
  second = try form.activities.find_where(it => it.id == fact.second)
  prove every crowd: List<Person> {
    if form.holds_together() and are_counted(crowd, form, village) {
      (every person in crowd {
        came_to(person, form, fact.first) == person.is_on(first)
          and came_to(person, form, fact.second) == person.is_on(second)
      }) and crowd.count(person => person.is_on(first)) == everyone
    }
  } by {
    register_adds_up(crowd, first, village.lines_at(fact.first))
  }

  Overlap { first, second, least, most }
}

// The least and the most who came to both, by a fact whose first register has `everyone` on it.
pub fn limits_on_repeats(share: Share, people: Int, everyone: Int) -> (Int, Int) {
  match share {
    :exactly => (people, people)
    :at_least => (people, everyone)
    :at_most => (0, people)
    :everyone => (everyone, everyone)
    :nobody => (0, 0)
  }
}
