import ./ages { read_bands }
import ./changes { add_activity, add_village, set_count }
import ./districts { Inquiry, Resident, honest_form }
import ./example { example }
import ./register { Line }
import ./samples { line }

test "all three totals of attendances count each visit once" (
  residents: List<Resident>,
  inquiries: List<Inquiry>,
) {
  form = honest_form(residents, inquiries)
  visits = List.filled_by(form.activities.size, at => residents.count(it => it.came_to(at)))
  expect attendance_by_activity(form).rows.map(row => row.figures[0]) == visits
  expect attendance_by_activity(form).totals == [visits.sum()]
  expect attendance_by_age_and_sex(form).totals[3] == visits.sum()
  expect people_by_village(reach_of(form) else panic("it's honest")).totals[1] == visits.sum()
}

test "each visit is under its sex, and in a band only if its own band fits there" (
  residents: List<Resident>,
  inquiries: List<Inquiry>,
) {
  form = Form { ..honest_form(residents, inquiries), report_bands: read_bands("0-17, 18-59") }
  var expected = Map<(Text, Sex), Int>()
  for resident in residents {
    for activity in 0..form.activities.size {
      if not resident.came_to(activity) { continue }
      box = resident.box_at(form, activity)
      label = match box.ages {
        none => "Age unknown"
        some(ages) if ages.until <= 18 => "0–17"
        some(ages) if ages.from >= 18 and ages.until <= 60 => "18–59"
        else => "In no single band"
      }

      expected.get_or_insert((label, box.sex), 0) += 1
    }
  }

  for row in attendance_by_age_and_sex(form).rows {
    expect row.figures[..3] == Sex.all.map(sex => expected.get((row.label, sex)) else 0)
  }
}

test "a band has no more people than were recorded in it, and no fewer than at one activity" (
  residents: List<Resident>,
  inquiries: List<Inquiry>,
) {
  bands = read_bands(each("0-4, 5-17, 18-59, 60+", "0-24, 25+", "5-17", "0+"))
  form = Form { ..honest_form(residents, inquiries), report_bands: bands }
  rows = people_by_age(form, reach_of(form) else panic("it's honest")).rows
  for at, band in bands {
    expect_share(rows[at].figures[0], form, residents, box => {
      box.ages is some(ages) and band.from <= ages.from and ages.until <= band.until
    })
  }
}

test "a sex has no more people than were recorded as it, and no fewer than at one activity" (
  residents: List<Resident>,
  inquiries: List<Inquiry>,
) {
  form = honest_form(residents, inquiries)
  rows = people_by_sex(reach_of(form) else panic("it's honest")).rows
  expect_share(rows[0].figures[0], form, residents, box => box.sex == :female)
  expect_share(rows[1].figures[0], form, residents, box => box.sex == :male)
}

fn expect_share(people: Int, form: Form, residents: [Resident], is_chosen: fn(Line) -> Bool) {
  var recorded = Set<Int>()
  for activity in 0..form.activities.size {
    var here = 0
    for at, resident in residents {
      if resident.came_to(activity) and is_chosen(resident.box_at(form, activity)) {
        here += 1
        recorded.add(at)
      }
    }

    expect people >= here
  }

  expect people <= recorded.size
}

test "a band for every age holds the whole lower bound if recorded ages alone show it" {
  form = Form { ..example, report_bands: read_bands("0+") }
  reach = reach_of(form) else panic("it has no problems")
  expect people_by_age(form, reach).rows.map(row => row.figures[0]) == [1980, 0]
  expect attendance_by_age_and_sex(form).rows.map(row => row.figures[3]) == [2750, 0, 590]
}

test "unknown ages stay unknown when the registers' bands cross so much that only 0+ fits" {
  var form = Form()
  village = add_village(edit form, "North", 999)
  clinic = add_activity(edit form, "Clinic", read_bands("0-17, 18+"))
  youth = add_activity(edit form, "Youth club", read_bands("15-24"))
  set_count(edit form, village, clinic, line(10, :female, "0-17"))
  set_count(edit form, village, clinic, line(10, :female, "18+"))
  set_count(edit form, village, youth, line(10, :female, "15-24"))
  set_count(edit form, village, add_activity(edit form, "Fair", []), line(100))

  rows = people_by_age(form, reach_of(form) else panic("it has no problems")).rows
  expect rows.map(row => "{row.label}: {row.figures[0]}")
    == ["0+: 20", "Unknown or not settled: 80"]
}
