import ./ages { read_bands }
import ./districts { Inquiry, Resident, honest_form }

test "all three totals of attendances count each visit once" (
  residents: List<Resident>,
  inquiries: List<Inquiry>,
) {
  form = honest_form(residents, inquiries)
  visits = List.filled_by(form.activities.size, at => residents.count(it => it.came_to(at)))
  expect attendance_by_activity(form).rows.map(row => row.figures[0]) == visits
  expect attendance_by_activity(form).totals == [visits.sum()]
  expect attendance_by_age_and_sex(form).totals[3] == visits.sum()
  expect people_by_village(reach_of(form) else panic("it's honest")).totals[1] == visits.sum()
}

test "each visit is under its sex, and in a band only if its own band fits there" (
  residents: List<Resident>,
  inquiries: List<Inquiry>,
) {
  form = Form { ..honest_form(residents, inquiries), report_bands: read_bands("0-17, 18-59") }
  var expected = Map<(Text, Sex), Int>()
  for resident in residents {
    for activity in 0..form.activities.size {
      if not resident.came_to(activity) { continue }
      box = resident.box_at(form, activity)
      label = match box.ages {
        none => "Age unknown"
        some(ages) if ages.until <= 18 => "0–17"
        some(ages) if ages.from >= 18 and ages.until <= 60 => "18–59"
        else => "In no single band"
      }

      expected.get_or_insert((label, box.sex), 0) += 1
    }
  }

  for row in attendance_by_age_and_sex(form).rows {
    expect row.figures[..3] == Sex.all.map(sex => expected.get((row.label, sex)) else 0)
  }
}
