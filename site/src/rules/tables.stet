// The report's tables, as they're shown and exported.
import fields
import ./breakdown { all_lines, attendance_by_age, people_by, report_bands }
import ./form { Form }
import ./reach { Reach }
import ./register { Kind, Sex }

pub data Row { label: Text, figures: List<Int>, is_total: Bool = false }
pub Row is fields.Fields

// Every column adds up to its total.
pub type Table {
  pub readonly title: Text,
  pub readonly corner: Text,
  pub readonly headings: List<Text>,
  pub readonly rows: List<Row>,
  pub readonly totals: List<Int>,
}
  claim @totals.size == @headings.size
  claim every row in @rows { row.figures.size == @headings.size }
  claim every column, total in @totals { total == @rows.sum(row => row.figures[column]) }

fn Table.new(title: Str, corner: Str, headings: List<Text>, rows: List<Row>) -> Table {
  proved require every row in rows { row.figures.size == headings.size }

  totals = List.filled_by(headings.size, column => rows.sum(row => row.figures[column]))
  Table { title, corner, headings, rows, totals }
}

pub fn Table.rows_and_total(self) -> List<Row> {
  @rows + [Row { label: "Total", figures: @totals, is_total: true }]
}

pub fn attendance_by_age_and_sex(form: Form) -> Table {
  claim every row in result.rows {
    row.figures[0] + row.figures[1] + row.figures[2] == row.figures[3]
  }

  claim result.totals[3]
    == form.villages.sum(village => village.registers.sum(it => it.lines.sum(line => line.people)))

  bands = report_bands(form)
  labels = bands.map(band => band.label()) + ["In no single band", "Age unknown"]
  var rows = List<Row>()
  for at, row in attendance_by_age(all_lines(form), bands) {
    rows.push(Row { label: labels[at], figures: [row.female, row.male, row.unknown, row.total()] })
  }

  Table("Attendances by age and sex", "Age", Sex.all.map(sex => "{sex.label}") + ["All"], rows)
}

pub fn attendance_by_activity(form: Form) -> Table {
  rows = form.activities.map(activity => Row {
    label: activity.name,
    figures: [form.villages.sum(village => village.register(activity.id).attendance())],
  })

  Table("Attendances by activity", "Activity", ["Attendances"], rows)
}

pub fn people_by_village(reach: Reach) -> Table {
  claim result.totals == [reach.population, reach.attendance, reach.lower, reach.upper]

  rows = reach.places.map(place => Row {
    label: place.name,
    figures: [
      place.bounds.evidence.population,
      place.bounds.evidence.attendance(),
      place.bounds.lower.people,
      place.bounds.upper.people,
    ],
  })

  Table("People by village", "Village", ["Population", "Attendances", "At least", "At most"], rows)
}

pub fn people_by_age(form: Form, reach: Reach) -> Table {
  claim result.totals == [reach.lower]

  bands = report_bands(form)
  rows = split_rows(
    reach,
    bands.map(ages => Kind { ages }),
    bands.map(band => band.label()),
    "Band unknown",
  )
  Table("The lower bound by age", "Age", ["People"], rows)
}

pub fn people_by_sex(reach: Reach) -> Table {
  claim result.totals == [reach.lower]

  kinds = [Kind { sex: :female }, Kind { sex: :male }]
  rows = split_rows(reach, kinds, [Sex.female.label, Sex.male.label], Sex.unknown.label)
  Table("The lower bound by sex", "Sex", ["People"], rows)
}

fn split_rows(reach: Reach, kinds: [Kind], labels: List<Text>, rest_label: Str) -> List<Row> {
  claim every row in result { row.figures.size == 1 }
  claim result.sum(row => row.figures[0]) == reach.lower

  split = people_by(reach, kinds)
  var rows = List<Row>()
  for at, people in split.known { rows.push(Row { label: labels[at], figures: [people] }) }

  rows.push(Row { label: rest_label, figures: [split.unknown] })
  rows
}
