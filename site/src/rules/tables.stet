// The report's tables, as they're shown and exported.
import fields
import ./breakdown {
  all_lines, are_rows_of, attendance_by_age, is_fair_share, people_by, report_bands,
}
import ./census { Census }
import ./form { Form, activities_cover }
import ./reach { Reach, reach_of }
import ./register { Kind, Sex }

pub data Row { label: Text, figures: List<Int>, is_total: Bool = false }
pub Row is fields.Fields

// Every column adds up to its total.
pub type Table {
  pub readonly title: Text,
  pub readonly corner: Text,
  pub readonly headings: List<Text>,
  pub readonly rows: List<Row>,
  pub readonly totals: List<Int>,
}
  claim @totals.size == @headings.size
  claim every row in @rows { row.figures.size == @headings.size }
  claim every column, total in @totals { total == @rows.sum(row => row.figures[column]) }

pub fn Table.new(title: Str, corner: Str, headings: List<Text>, rows: List<Row>) -> Table {
  proved require every row in rows { row.figures.size == headings.size }

  totals = List.filled_by(headings.size, column => rows.sum(row => row.figures[column]))
  Table { title, corner, headings, rows, totals }
}

pub fn Table.rows_and_total(self) -> List<Row> {
  @rows + [Row { label: "Total", figures: @totals, is_total: true }]
}

pub fn attendance_by_age_and_sex(form: Form) -> Table {
  claim every row in result.rows {
    row.figures[0] + row.figures[1] + row.figures[2] == row.figures[3]
  }

  claim result.totals[3] == form.all_entered()

  // Each count is under its sex, in the row that has the name of its band.
  claim result.headings == ["Female", "Male", "Other or unknown", "All"]
  claim result.rows.map(row => row.label)
    == report_bands(form).map(band => band.label()) + ["In no single band", "Age unknown"]
  claim every column, sex in [Sex.female, Sex.male, Sex.unknown] {
    are_rows_of(
      all_lines(form),
      report_bands(form),
      sex,
      result.rows.map(row => row.figures[column]),
    )
  }

  bands = report_bands(form)
  labels = bands.map(band => band.label()) + ["In no single band", "Age unknown"]
  var rows = List<Row>()
  for at, row in attendance_by_age(all_lines(form), bands) {
    rows.push(Row { label: labels[at], figures: [row.female, row.male, row.unknown, row.total()] })
  }

  Table("Attendances by age and sex", "Age", Sex.all.map(sex => "{sex.label}") + ["All"], rows)
}

pub fn attendance_by_activity(form: Form) -> Table {
  claim result.rows.size == form.activities.size
  claim every at, activity in form.activities {
    result.rows[at].label == activity.name
      and result.rows[at].figures == [form.villages.sum(it => it.attendance_at(activity.id))]
  }

  claim if form.holds_together() { result.totals == [form.all_entered()] } by {
    prove every village in form.villages {
      village.all_entered() == form.activities.sum(it => village.attendance_at(it.id))
    } by {
      activities_cover(village, form.activities)
    }

    sum_by_rows_or_columns(
      form.activities,
      form.villages,
      (activity, village) => village.attendance_at(activity.id),
      activity => form.villages.sum(it => it.attendance_at(activity.id)),
      village => village.all_entered(),
    )
  }

  rows = form.activities.map(activity => Row {
    label: activity.name,
    figures: [form.villages.sum(village => village.register(activity.id).attendance())],
  })

  Table("Attendances by activity", "Activity", ["Attendances"], rows)
}

pub fn people_by_village(reach: Reach) -> Table {
  claim result.totals == [reach.population, reach.attendance, reach.lower, reach.upper]
  claim result.rows.map(row => row.label) == reach.places.map(place => place.name)
  claim every at, place in reach.places {
    result.rows[at].figures[2..] == [place.bounds.lower.people, place.bounds.upper.people]
  }

  rows = reach.places.map(place => Row {
    label: place.name,
    figures: [
      place.bounds.evidence.population,
      place.bounds.evidence.attendance(),
      place.bounds.lower.people,
      place.bounds.upper.people,
    ],
  })

  Table("People by village", "Village", ["Population", "Attendances", "At least", "At most"], rows)
}

// The report's three totals of attendances are the same number.
pub proof fn attendances_agree(form: Form) {
  require form.holds_together()
  claim if attendance_by_age_and_sex(form) returns by_age {
    if attendance_by_activity(form) returns by_activity {
      by_activity.totals[0] == by_age.totals[3]
    }
  }

  claim if attendance_by_age_and_sex(form) returns by_age {
    if reach_of(form) returns some(reach) and people_by_village(reach) returns by_village {
      by_village.totals[1] == by_age.totals[3]
    }
  }
}

pub fn people_by_age(form: Form, reach: Reach) -> Table {
  claim result.totals == [reach.lower]
  claim result.rows.map(row => row.label)
    == report_bands(form).map(band => band.label()) + ["Unknown or not settled"]
  claim if reach.is_of(form) {
    are_fair_shares(result.rows, report_bands(form).map(ages => Kind { ages }), form)
  }

  // Unknown ages stay unknown. A band has only people whom some register recorded as of its ages.
  claim every census: Census {
    if reach.is_of(form) and census.bears_out(form) {
      every at, band in report_bands(form) {
        result.rows[at].figures[0] <= census.count_recorded(form, Kind { ages: band })
      }
    }
  }

  bands = report_bands(form)
  rows = split_rows(
    reach,
    bands.map(ages => Kind { ages }),
    bands.map(band => band.label()),
    "Unknown or not settled",
  )
  Table("The lower bound by age", "Age", ["People"], rows)
}

pub fn people_by_sex(reach: Reach) -> Table {
  claim result.totals == [reach.lower]
  claim result.rows.map(row => row.label) == ["Female", "Male", "Other, unknown or not settled"]
  claim every form: Form {
    if reach.is_of(form) {
      are_fair_shares(result.rows, [Kind { sex: :female }, Kind { sex: :male }], form)
    }
  }

  kinds = [Kind { sex: :female }, Kind { sex: :male }]
  rows =
    split_rows(reach, kinds, [Sex.female.label, Sex.male.label], "Other, unknown or not settled")
  Table("The lower bound by sex", "Sex", ["People"], rows)
}

// There's a row for each kind, and a last one for those who can't be placed. Those may have been
// recorded in full, if a fact shows that they exist but not which row they're in.
pub spec fn are_fair_shares(rows: [Row], kinds: [Kind], form: Form) -> Bool {
  rows.size == kinds.size + 1
    and (every row in rows { row.figures.size == 1 and row.figures[0] >= 0 })
    and every at, kind in kinds { is_fair_share(rows[at].figures[0], kind, form) }
}

fn split_rows(reach: Reach, kinds: [Kind], labels: List<Text>, rest_label: Str) -> List<Row> {
  claim every row in result { row.figures.size == 1 }
  claim result.sum(row => row.figures[0]) == reach.lower
  claim if labels.size == kinds.size { result.map(row => row.label) == labels + [rest_label] }
  claim every form: Form {
    if reach.is_of(form) { are_fair_shares(result, kinds, form) }
  }

  split = people_by(reach, kinds)
  var rows = List<Row>()
  for at, people in split.known { rows.push(Row { label: labels[at], figures: [people] }) }

  rows.push(Row { label: rest_label, figures: [split.unknown] })
  rows
}
