// The changes to one quarter's villages, activities, counts and facts. Renaming a village affects
// every quarter, so that's in year_changes.stet.
import ./ages { Ages, Bands, share_no_age }
import ./form { Activity, Fact, Form, Village, Year }
import ./naming { name_activity, name_new_village }
import ./refusal { Refusal }
import ./register { Headcount, Line, Register, Sex, people_where }

// `in_year` has the names of the villages in all the year's quarters.
pub fn add_village(
  edit form: Form,
  name: Str,
  population: Headcount?,
  in_year: [Text] = [],
) -> ignorable Int {
  claim if (old form).holds_together() { form.holds_together() }

  checked = name_new_village(name, form.villages.map(it => it.name), in_year)
  id = next_id(edit form)
  form.villages.push(Village { id, name: checked, population })
  id
}

pub fn set_population(edit form: Form, id: Int, population: Headcount?) {
  claim if (old form).holds_together() { form.holds_together() }

  for edit village in form.villages {
    if village.id == id { village.population = population }
  }
}

pub fn remove_village(edit form: Form, id: Int) {
  claim if (old form).holds_together() { form.holds_together() }

  form.villages.retain(village => village.id != id)
  form.facts.retain(fact => fact.village != id)
}

pub fn add_activity(edit form: Form, name: Str, bands: Bands) -> ignorable Int {
  claim if (old form).holds_together() { form.holds_together() }

  checked = name_activity(name, form.activities.map(it => it.name))
  id = next_id(edit form)
  form.activities.push(Activity { id, name: checked, bands })
  id
}

pub fn rename_activity(edit form: Form, id: Int, name: Str) {
  claim if (old form).holds_together() { form.holds_together() }

  others = form.activities.filter(it => it.id != id).map(it => it.name)
  checked = name_activity(name, others)
  for edit activity in form.activities {
    if activity.id == id { activity.name = checked }
  }
}

pub fn remove_activity(edit form: Form, id: Int) {
  claim if (old form).holds_together() { form.holds_together() }

  form.activities.retain(activity => activity.id != id)
  form.facts.retain(fact => fact.first != id and fact.second != id)
  for edit village in form.villages { village.registers.retain(it => it.activity != id) }
}

// Changes the bands of an activity's registers, and moves its counts to suit.
pub fn set_bands(edit form: Form, id: Int, bands: Bands) {
  claim if (old form).holds_together() { form.holds_together() }
  claim if fails { identical(form, old form) }
  claim identical(form, Form { ..old form, villages: form.villages, activities: form.activities })
  claim if succeeds {
    form.activities
      == (old form).activities.map(it => if it.id == id { Activity { ..it, bands } } else { it })
  }

  claim form.villages.size == (old form).villages.size
  claim if succeeds {
    every at, village in form.villages { is_rebanded((old form).villages[at], village, id, bands) }
  }

  var villages = form.villages
  for edit village in villages { reband_village(edit village, id, bands) }

  form.villages = villages
  for edit activity in form.activities {
    if activity.id == id { activity.bands = bands }
  }
}

fn reband_village(edit village: Village, id: Int, bands: Bands) {
  claim if succeeds { is_rebanded(old village, village, id, bands) }

  for edit register in village.registers {
    if register.activity == id { register.lines = rebanded(register.lines, bands) }
  }
}

// How many people's ages would become unknown if an activity had these bands.
pub fn ages_lost(form: Form, id: Int, bands: Bands) -> Int {
  lines = form.villages.flat_map(village => village.register(id).lines)
  lines.filter(it => it.ages is not none and it.band_among(bands) is none).sum(it => it.people)
}

// A count goes to the new band that holds its old one. If none does, its ages become unknown.
fn rebanded(lines: [Line], bands: Bands) -> List<Line> {
  claim if succeeds { are_moved(lines, result, bands) }

  proof share_no_age(bands)
  var moved = List<Line>()
  for done, line in lines {
    invariant are_moved(lines[..done], moved, bands)

    ages = line.band_among(bands)
    if moved.find_where(it => it.sex == line.sex and it.ages == ages) is some(at) {
      moved[at].people =
        Headcount.of(moved[at].people + line.people) else fail Refusal.too_many_people
    } else {
      moved.push(Line { ..line, ages })
    }
  }

  moved
}

// Whether the activity's counts have moved to the bands, and nothing else in the village has
// changed.
pub spec fn is_rebanded(before: Village, after: Village, activity: Int, bands: [Ages]) -> Bool {
  after == Village { ..before, registers: after.registers }
    and after.registers.size == before.registers.size
    and every at, was in before.registers {
      now = after.registers[at]
      if was.activity == activity {
        now.activity == activity and are_moved(was.lines, now.lines, bands)
      } else {
        now == was
      }
    }
}

pub spec fn are_moved(before: [Line], after: [Line], bands: [Ages]) -> Bool {
  after.sum(line => line.people) == before.sum(line => line.people)
    and (every line in after {
      if line.ages is some(ages) { bands.has(ages) }
    })
    and every sex: Sex {
      // A band has just those of each sex who were known to be of its ages.
      (every band in bands {
        people_where(after, sex, line => line.ages == band)
          == people_where(before, sex, line => line.is_within(band))
      })
        // Everyone else is of unknown age, which includes all who were before.
        and people_where(after, sex, line => line.ages is none)
          == people_where(before, sex, line => not bands.any(band => line.is_within(band)))
    }
}

// Fills in one box of a register. It does nothing if the form no longer has that box.
pub fn set_count(edit form: Form, village_id: Int, activity_id: Int, line: Line) {
  claim if (old form).holds_together() { form.holds_together() }
  claim identical(form, Form { ..old form, villages: form.villages })
  claim form.villages.size == (old form).villages.size

  spec has_box = (old form).activity(activity_id) is some(it)
    and (line.ages is none or it.bands.any(band => band == line.ages))
  claim if (old form).holds_together() {
    every at, was in (old form).villages {
      if was.id == village_id and has_box {
        is_filled_in(was, form.villages[at], activity_id, line)
      } else {
        form.villages[at] == was
      }
    }
  }

  activity = form.activity(activity_id) else return
  if line.ages is some(ages) and not activity.bands.has(ages) { return }

  edit village = form.villages[form.villages.find_where(it => it.id == village_id) else return]
  var register = village.register(activity_id)
  register.lines.retain(it => it.sex != line.sex or it.ages != line.ages)
  if line.people > 0 { register.lines.push(line) }
  village.registers.retain(it => it.activity != activity_id)
  if not register.lines.is_empty() { village.registers.push(register) }
}

// Whether the line's box has its count, and nothing else in the village has changed.
pub spec fn is_filled_in(before: Village, after: Village, activity: Int, line: Line) -> Bool {
  others = before.lines_at(activity).filter(it => it.sex != line.sex or it.ages != line.ages)
  after == Village { ..before, registers: after.registers }
    and after.lines_at(activity) == others + (if line.people > 0 { [line] } else { [] })
    and after.registers.filter(it => it.activity != activity)
      == before.registers.filter(it => it.activity != activity)
}

pub fn add_fact(edit form: Form, fact: Fact) {
  claim if (old form).holds_together() { form.holds_together() }

  if not form.knows_parts_of(fact) { return }
  id = next_id(edit form)
  form.facts.push(Fact { ..fact, id })
}

pub fn remove_fact(edit form: Form, id: Int) {
  claim if (old form).holds_together() { form.holds_together() }

  form.facts.retain(fact => fact.id != id)
}

// Keeps the villages and activities, and clears all that was counted or claimed.
pub fn start_next_quarter(edit form: Form) {
  claim if (old form).holds_together() { form.holds_together() }

  if form.quarter == 4 and form.year is some(year) { form.year = Year.of(year + 1) }
  form.quarter = form.quarter % 4 + 1
  form.facts.clear()
  form.headline = none
  for edit village in form.villages { village.registers.clear() }
}

// A file may have no new ids left, and then it gets the first that isn't in use.
fn next_id(edit form: Form) -> Int {
  if form.last_id < u32.max_value() {
    form.last_id += 1
    return form.last_id
  }

  used = Set.of(form.ids())
  for id in 1..=Int(form.last_id) {
    if not used.has(id) { return id }
  }

  panic("no page can hold four billion villages, activities and facts")
}
