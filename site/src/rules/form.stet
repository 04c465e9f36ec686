// What the field officer enters for one quarter. What the page calls "the form" is the whole year,
// which is in yearbook.stet.
import json { Json }
import ./ages { Bands }
import ./naming { are_distinct }
import ./register { Headcount, Line, Register }

pub type Quarter = Int where 1 <= it <= 4
pub type Year = Int where 1000 <= it <= 9999, "Enter a year, such as 2027."

// An activity that wasn't held in the village has no register there.
pub data Village { key id: Int, name: Text, population: Headcount?, registers: List<Register> = [] }

pub data Activity { key id: Int, name: Text, bands: Bands }

// How many of those at one activity were also at another.
pub table Share | label: Str | has_number: Bool {
  exactly       | "Exactly"  | true
  at_least      | "At least" | true
  at_most       | "At most"  | true
  everyone      | "Everyone" | false
  nobody        | "Nobody"   | false
}

// Something known about repeat attendance. With no `village`, it's true of every one.
pub data Fact {
  key id: Int = 0,
  share: Share,
  people: Headcount = 0,
  first: Int,
  second: Int,
  village: Int? = none,
  source: Text = "",
} where first != second and (village is not none or not share.has_number)

// With no `report_bands`, the report uses the finest bands that fit every register. `id` tells it
// from the year's other quarters, and stays the same when its number is changed.
pub data Form {
  key id: Int = 0,
  project: Text = "",
  district: Text = "",
  officer: Text = "",
  quarter: Quarter = 1,
  year: Year? = none,
  villages: List<Village>,
  activities: List<Activity>,
  facts: List<Fact> = [],
  report_bands: Bands? = none,
  headline: Headcount? = none,
  is_example: Bool = false,
  last_id: u32 = 0,
}

Form is Json

// What the rules rely on. No two villages or activities have the same id, and none is past the
// last. Each count belongs to just one activity, and each fact is about activities that are on the
// form.
pub spec fn Form.holds_together(self) -> Bool {
  @villages.all_distinct(it => it.id)
    and @activities.all_distinct(it => it.id)
    and (every village in @villages { village.id <= @last_id })
    and (every activity in @activities { activity.id <= @last_id })
    and (every village in @villages { village.counts_only(@activities) })
    and every fact in @facts {
      has_id(@activities, fact.first) and has_id(@activities, fact.second)
    }
}

pub spec fn Village.counts_only(self, activities: [Activity]) -> Bool {
  @registers.all_distinct(it => it.activity)
    and every register in @registers { has_id(activities, register.activity) }
}

pub spec fn has_id(activities: [Activity], id: Int) -> Bool {
  any activity in activities { activity.id == id }
}

pub fn Form.new() -> Form {
  claim result.holds_together()

  Form { villages: [], activities: [] }
}

// The lines of the village's register for an activity, if it has one.
pub spec fn Village.lines_at(self, activity: Int) -> [Line] {
  register = @registers.first_where(it => it.activity == activity) else return []
  register.lines
}

pub spec fn Village.attendance_at(self, activity: Int) -> Int {
  @lines_at(activity).sum(line => line.people)
}

// Every count on the form, added up.
pub spec fn Form.all_entered(self) -> Int { @villages.sum(village => village.all_entered()) }

pub spec fn Village.all_entered(self) -> Int {
  @registers.sum(it => it.lines.sum(line => line.people))
}

// Going through the activities finds each of a village's counts just once.
pub proof fn activities_cover(village: Village, activities: [Activity]) {
  require activities.all_distinct(it => it.id) and village.counts_only(activities)
  claim activities.sum(it => village.attendance_at(it.id)) == village.all_entered()

  sum_by_rows_or_columns(
    activities,
    village.registers,
    (activity, register) => if register.activity == activity.id {
      register.lines.sum(line => line.people)
    } else {
      0
    },
    activity => village.attendance_at(activity.id),
    register => register.lines.sum(line => line.people),
  )
}

pub fn Village.register(self, activity: Int) -> Register {
  claim result.activity == activity and result.lines == @lines_at(activity)

  @registers.first_where(register => register.activity == activity)
    else Register { activity, lines: [] }
}

pub fn Form.village(self, id: Int) -> read Village? { @villages.first_where(it => it.id == id) }

pub fn Form.village_named(self, name: Str) -> read Village? {
  @villages.first_where(it => it.name == name)
}

pub fn Form.activity(self, id: Int) -> read Activity? { @activities.first_where(it => it.id == id) }

pub fn Form.ids(self) -> List<Int> {
  @villages.map(it => it.id) + @activities.map(it => it.id) + @facts.map(it => it.id)
}

pub fn Form.period(self) -> Text {
  if @year is some(year) { "Q{@quarter} {year}" } else { "Q{@quarter}" }
}

pub fn Form.file_name(self, extension: Str) -> Text {
  "people-reached-{@period().replace(" ", "-")}.{extension}"
}

// Reads a saved form. One that was changed by hand could hold counts that the page has no box for,
// so its parts have to fit together.
pub fn read_form(text: Str) -> Form? {
  claim if result is some(opened) { opened.holds_together() }

  form = try json.try_decode<Form>(text)
  if form.is_whole() { form } else { none }
}

pub fn Form.is_whole(self) -> Bool {
  claim if result { @holds_together() }

  ids = @ids()
  Set.of(ids).size == ids.size
    and ids.all(id => id <= @last_id)
    and are_distinct(@villages.map(it => it.name))
    and are_distinct(@activities.map(it => it.name))
    and @villages.all(village => @has_boxes_for(village))
    and @facts.all(fact => @knows_parts_of(fact))
}

fn Form.has_boxes_for(self, village: Village) -> Bool {
  claim if result { village.counts_only(@activities) }

  Set.of(village.registers.map(it => it.activity)).size == village.registers.size
    and village.registers.all(register => {
      activity = @activity(register.activity) else return false
      Set.of(register.lines.map(line => (line.sex, line.ages))).size == register.lines.size
        and register.lines.all(line => activity.bands.has(line.ages else return true))
    })
}

pub fn Form.knows_parts_of(self, fact: Fact) -> Bool {
  if fact.village is some(id) and @village(id) is none { return false }
  @activity(fact.first) is not none and @activity(fact.second) is not none
}
