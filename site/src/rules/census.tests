// The proofs speak of crowds that could be the real one. They'd say nothing if no crowd could.
import ./districts { Inquiry, Resident, honest_form }

pub fn person_for(resident: Resident, form: Form) -> Person {
  var lines = Map<Int, Int>()
  for at, activity in form.activities {
    if not resident.came_to(at) { continue }
    box = resident.box_at(form, at)
    register = form.villages[resident.village].register(activity.id)
    lines[at] = register.lines.find_where(it => it.sex == box.sex and it.ages == box.ages)
      else panic("they were counted")
  }

  Person { sex: resident.sex(), age: resident.age(), lines }
}

test "the people who really came could be the crowd, and no fewer of them could" (
  residents: List<Resident>,
  inquiries: List<Inquiry>,
) {
  form = honest_form(residents, inquiries)
  claim form.holds_together()
  for at, village in form.villages {
    crowd = residents.filter(it => it.village == at and it.came()).map(it => person_for(it, form))
    claim could_be(crowd, form, village)
    if not crowd.is_empty() {
      claim not could_be(crowd[1..], form, village)
    }
  }
}
