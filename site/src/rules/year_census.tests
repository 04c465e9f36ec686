// The proofs speak of people who could be the real ones. They'd say nothing if nobody could.
import ./census { person_for }
import ./years { Native, YearInquiry, honest_year }

fn life_of(native: Native, book: Yearbook) -> Life {
  var visits = Map<Int, Map<Int, Int>>()
  for at, form in book.quarters {
    resident = native.during(at)
    if resident.came() { visits[at] = person_for(resident, form).lines }
  }

  first = native.during(0)
  Life { sex: first.sex(), age: first.age(), birthday: native.birthday + 2, visits }
}

test "the people who really came could be the year's, and no fewer of them could" (
  natives: List<Native>,
  inquiries: List<YearInquiry>,
) {
  set_time_limit(120s)
  var book = honest_year(natives, inquiries)
  for edit form in book.quarters {
    form.villages.sort_by(it => it.id)
    form.activities.sort_by(it => it.id)
  }

  claim book.holds_together()
  for at in 0..3 {
    lives = natives.filter(it => it.village == at and it.came()).map(it => life_of(it, book))
    claim could_have_lived(lives, book, "Village {at}")
    if not lives.is_empty() {
      claim not could_have_lived(lives[1..], book, "Village {at}")
    }
  }
}
