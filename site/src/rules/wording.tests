import ./changes { add_activity, add_fact, add_village, set_count }
import ./form { Share }
import ./reach { problems_in }
import ./register { Headcount }
import ./samples { line }

// One village had 40 people at a talk, 40 at a meal and 60 at a fair, whose ids are 1, 2 and 3.
fn problems_given(facts: [(Share, Headcount, Int, Int)], at_market: Headcount = 0) -> List<Text> {
  var form = Form()
  for name in ["Talk", "Meal", "Fair", "Market"] { add_activity(edit form, name, []) }

  village = add_village(edit form, "North", 999)
  set_count(edit form, village, 1, line(40))
  set_count(edit form, village, 2, line(40))
  set_count(edit form, village, 3, line(60))
  set_count(edit form, village, 4, line(at_market))
  for (share, people, first, second) in facts {
    add_fact(edit form, Fact { share, people, first, second, village })
  }

  problems_in(form).map(problem => explain_conflict(form, form.villages[0], problem.conflict))
}

test "two facts that disagree are both named" {
  expect problems_given([(:at_least, 20, 1, 3), (:at_most, 19, 3, 1)])
    == ["One fact puts at least 20 people at both Talk and Fair, and another at most 19."]
}

test "facts that can't all be true aren't blamed on the population" {
  expect problems_given([(:nobody, 0, 1, 2), (:everyone, 0, 1, 3), (:everyone, 0, 2, 3)]) == [
    "The facts about repeats can't all be true. They need at least 80 people, and allow at most 60.",
  ]
}

test "a contradiction that takes several facts is pinned on two activities" {
  expect problems_given(
    [(:at_least, 30, 1, 2), (:at_least, 25, 2, 3), (:at_most, 14, 1, 3)],
    at_market: 500,
  )
    == [
      "Taken together, the facts put at least 15 people at both Talk and Fair, but the rest of the "
        + "form allows at most 14.",
    ]
}

test "the registers aren't said to need more people than live there when it's a fact that does" {
  expect problems_given([(:nobody, 0, 3, 4)], at_market: 950) == [
    "With the facts about repeats, the registers need at least 1,010 people, but the population is 999.",
  ]
}
