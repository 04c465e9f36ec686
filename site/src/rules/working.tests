import ./form { Activity }
import ./samples { Comparison, Villager, survey }
import ./year_reach { year_reach_of }
import ./years { Native, YearInquiry, honest_year }

test "the working adds up to the bounds" (villagers: List<Villager>, pairs: List<Comparison>) {
  form = Form {
    villages: [],
    activities: List.filled_by(4, id => Activity { id, name: "{id}", bands: [] }),
  }

  bounds = Bounds.of(survey(villagers, pairs))
  expect lower_terms(form, bounds).sum(term => term.added()) == bounds.lower.people
  expect min(upper_terms(form, bounds).sum(term => term.added()), villagers.size)
    == bounds.upper.people
}

test "the year's working adds up to its bounds" (
  natives: List<Native>,
  inquiries: List<YearInquiry>,
) {
  set_time_limit(120s)
  book = honest_year(natives, inquiries)
  for place in (year_reach_of(book) else panic("it's honest")).places {
    (lower, upper) = (year_lower_terms(book, place.bounds), year_upper_terms(book, place.bounds))
    expect lower.sum(it => it.added()) == place.bounds.lower
    expect min(upper.sum(it => it.added()), place.bounds.evidence.population) == place.bounds.upper
    expect (lower + upper).all(it => 0 <= it.repeats <= it.counted)
  }
}
