import ./form { Activity }
import ./samples { Comparison, Villager, survey }

test "the working adds up to the bounds" (villagers: List<Villager>, pairs: List<Comparison>) {
  form = Form {
    villages: [],
    activities: List.filled_by(4, id => Activity { id, name: "{id}", bands: [] }),
  }

  bounds = Bounds.of(survey(villagers, pairs))
  expect lower_terms(form, bounds).sum(term => term.added()) == bounds.lower.people
  expect min(upper_terms(form, bounds).sum(term => term.added()), villagers.size)
    == bounds.upper.people
}
