// Whole forms, filled in honestly from a made-up district whose people the tests know.
import ./ages { read_bands }
import ./changes { add_activity, add_fact, add_village, remove_activity, set_count }
import ./form { Fact, Form, Share }
import ./register { Line, Sex }
import ./samples { Doubt, Visit }

const village_count = 3

// The activities' bands cross each other, or leave gaps, or are missing.
const schemes: List<Text> = [
  "0-4, 5-17, 18-59, 60+",
  "0-14, 15-24, 25+",
  "",
  "0-4",
  "0-17, 18+",
  "15-24, 60+",
  "5+",
  "0-4, 5-17, 18+",
]

// Most of these are at the edge of a band.
const sample_ages = [0, 4, 5, 17, 18, 24, 59, 60]

pub type Third = Int where 0 <= it < 3
pub type Eighth = Int where 0 <= it < 8

// A resident stays away from each activity that isn't among their visits.
pub data Resident {
  village: Third,
  is_female: Bool,
  age_choice: Eighth,
  visits: List<(Eighth, Visit)>,
  is_older: Bool = false,
}

// Something that the field officer looked into. It goes on the form only if it's true.
pub data Inquiry { share: Share, first: Eighth, second: Eighth, village: Third?, doubt: Doubt }

pub fn Resident.age(self) -> Int { sample_ages[@age_choice] + Int(@is_older) }

pub fn Resident.sex(self) -> Sex {
  if @is_female { :female } else { :male }
}

fn Resident.visit(self, activity: Int) -> Visit {
  @visits.first_where(visit => visit.0 == activity).map(visit => visit.1) else :absent
}

pub fn Resident.came_to(self, activity: Int) -> Bool { @visit(activity) != :absent }

pub fn Resident.came(self) -> Bool { @visits.any(visit => @came_to(visit.0)) }

// The box in which the resident was counted. An age that's in no band is written as unknown.
pub fn Resident.box_at(self, form: Form, activity: Int) -> Line {
  visit = @visit(activity)
  band = form.activities[activity].bands.first_where(it => it.from <= @age() < it.until)
  Line {
    sex: if visit is :without_sex | :without_either { :unknown } else { @sex() },
    ages: if visit is :without_age | :without_either { none } else { band },
    people: 1,
  }
}

pub fn honest_form(residents: [Resident], inquiries: [Inquiry]) -> Form {
  var form = Form()

  // This keeps a mix-up of ids and positions from going unnoticed.
  mistake = add_activity(edit form, "Mistake", [])
  for at, scheme in schemes { add_activity(edit form, "Activity {at}", read_bands(scheme)) }
  remove_activity(edit form, mistake)

  for at in 0..village_count {
    add_village(edit form, "Village {at}", residents.count(it => it.village == at))
  }

  for resident in residents {
    for activity in 0..schemes.size {
      if resident.came_to(activity) { count_in(edit form, resident, activity) }
    }
  }

  for inquiry in inquiries {
    add_fact(edit form, finding(form, residents, inquiry) else continue)
  }

  form
}

fn count_in(edit form: Form, resident: Resident, activity: Int) {
  box = resident.box_at(form, activity)
  (village_id, activity_id) = (form.villages[resident.village].id, form.activities[activity].id)
  lines = form.villages[resident.village].register(activity_id).lines
  so_far = lines.first_where(it => it.sex == box.sex and it.ages == box.ages)?.people else 0
  set_count(edit form, village_id, activity_id, Line { ..box, people: so_far + 1 })
}

// The fact's number, given that `both` of those who were asked came to both, or none if it's false.
pub fn Inquiry.people_for(self, both: Int, asked: Int) -> Int? {
  match @share {
    :exactly => both
    :at_least => max(0, both - @doubt)
    :at_most => both + @doubt
    :everyone if both == asked => 0
    :nobody if both == 0 => 0
    else => none
  }
}

fn finding(form: Form, residents: [Resident], inquiry: Inquiry) -> Fact? {
  if inquiry.first == inquiry.second { return none }
  village = if inquiry.share.has_number { some(inquiry.village else 0) } else { inquiry.village }
  asked =
    residents.filter(it => it.came_to(inquiry.first) and (village else it.village) == it.village)
  both = asked.count(it => it.came_to(inquiry.second))
  Fact {
    share: inquiry.share,
    people: try inquiry.people_for(both, asked.size),
    first: form.activities[inquiry.first].id,
    second: form.activities[inquiry.second].id,
    village: village.map(at => form.villages[at].id),
  }
}
