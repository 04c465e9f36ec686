import ./changes { add_activity, add_fact, add_village, set_count, set_population }
import ./districts { Eighth, Inquiry, Resident, Third, honest_form }
import ./example { example }
import ./form { Share }
import ./samples { Few, line }
import ./wording { explain_conflict }

test "the example's bounds are those worked out by hand" {
  reach = reach_of(example) else panic("it has no problems")
  expect reach.places.map(it => (it.bounds.lower.people, it.bounds.upper.people))
    == [(980, 1110), (540, 700), (335, 560), (125, 125)]
  expect (reach.lower, reach.upper, reach.population, reach.attendance) == (1980, 2495, 2850, 3340)
}

test "a village where nobody came isn't a place served, and needs no population" {
  var form = example
  add_village(edit form, "Far Hill", each(some(5000), none))
  expect reach_of(form) == reach_of(example) and problems_in(form).is_empty()
}

test "a fact can't have people in a village where nobody came" {
  var form = example
  id = add_village(edit form, "Far Hill", 500)
  add_fact(edit form, Fact { ..example.facts[0], village: id })
  expect reach_of(form) is none
  expect problems_in(form) == [Problem { id, conflict: :too_many_repeats(1, 0, 300, 0) }]
}

test "there are no totals until every village is in order" {
  var form = example
  set_population(edit form, 2, none)
  set_population(edit form, 4, 79)
  expect reach_of(form) is none
  expect problems_in(form)
    == [Problem { id: 2, conflict: :no_population }, Problem { id: 4, conflict: :overfull(1) }]
}

// Each of two villages had 30 people at the first activity and 100 at the second.
fn bounds_given(share: Share, village: Int?) -> (Int, Int)? {
  var form = Form()
  villages = [add_village(edit form, "North", 999), add_village(edit form, "South", 999)]
  (first, second) = (add_activity(edit form, "Talk", []), add_activity(edit form, "Meal", []))
  for id in villages {
    set_count(edit form, id, first, line(30))
    set_count(edit form, id, second, line(100))
  }

  add_fact(edit form, Fact { share, people: 10, first, second, village })
  reach_of(form).map(reach => (reach.lower, reach.upper))
}

test "each kind of fact moves the right bound, in the villages that it's about" {
  expect bounds_given(:exactly, 1) == (220, 250)
  expect bounds_given(:at_least, 1) == (200, 250)
  expect bounds_given(:at_most, 1) == (220, 260)
  expect bounds_given(:everyone, 1) == (200, 230)
  expect bounds_given(:nobody, 1) == (230, 260)
  expect bounds_given(:everyone, none) == (200, 200)
  expect bounds_given(:nobody, none) == (260, 260)
}

test "a fact counts, whichever two of a dozen activities it's about" {
  var form = Form()
  village = add_village(edit form, "North", 999)
  for n in 0..12 {
    set_count(edit form, village, add_activity(edit form, "A{n}", []), line(30))
  }

  for first in form.activities {
    for second in form.activities.filter(it => it.id != first.id) {
      fact = Fact { share: :exactly, people: 10, first: first.id, second: second.id, village }
      var told = copy form
      add_fact(edit told, fact)
      expect reach_of(told).map(reach => (reach.lower, reach.upper)) == (50, 350)
    }
  }
}

test "an honest form gets a range that holds the true number, in each village and in all" (
  residents: List<Resident>,
  inquiries: List<Inquiry>,
) {
  form = honest_form(residents, inquiries)
  expect problems_in(form) == []
  reach = reach_of(form) else panic("it has no problems")
  expect reach.lower <= residents.count(it => it.came()) <= reach.upper

  for at, village in form.villages {
    real = residents.count(it => it.village == at and it.came())
    match reach.places.first_where(it => it.id == village.id) {
      some(place) => expect 0 < place.bounds.lower.people <= real <= place.bounds.upper.people
      none => expect real == 0
    }
  }
}

test "each fact narrows the range as far as it would alone" (
  residents: List<Resident>,
  inquiries: List<Inquiry>,
) {
  form = honest_form(residents, inquiries)
  for place in (reach_of(form) else panic("it's honest")).places {
    village = form.village(place.id) else panic("a place is a village")
    attendance = village.registers.sum(it => it.attendance())
    for fact in form.facts.filter(it => (it.village else place.id) == place.id) {
      first = village.register(fact.first).attendance()
      second = village.register(fact.second).attendance()
      repeats = if fact.share == :everyone { first } else { fact.people }
      if fact.share != :at_most { expect place.bounds.upper.people <= attendance - repeats }
      if fact.share != :at_least { expect place.bounds.lower.people >= first + second - repeats }
    }
  }
}

type Slip = population(Third, Few?) | fact(Third, Share, Few, Eighth, Eighth)

test "a form with slips in it has a range, or else a problem in a village that has a slip" (
  residents: List<Resident>,
  inquiries: List<Inquiry>,
  slips: List<Slip>,
) {
  var form = honest_form(residents, inquiries), spoiled = Set<Int>()
  ids = form.activities.map(it => it.id)
  for slip in slips {
    (:population(at, _) | :fact(at, _, _, _, _)) = slip
    village = copy form.villages[at].id
    spoiled.add(village)
    match slip {
      :population(_, people) => set_population(edit form, village, people)
      :fact(_, share, people, a, b) => if a != b {
        add_fact(edit form, Fact { share, people, first: ids[a], second: ids[b], village })
      }
    }
  }

  problems = problems_in(form)
  expect (reach_of(form) is none) == not problems.is_empty()
  for problem in problems {
    village = form.village(problem.id) else panic("the page lists it under its village")
    expect spoiled.has(village.id)
    explanation = explain_conflict(form, village, problem.conflict)
    expect not explanation.is_blank()

    // If taking the facts away would put it right, the officer has to be told to look at them.
    if not problems_in(Form { ..form, facts: [] }).any(it => it.id == village.id) {
      expect explanation.contains("fact")
    }
  }
}
