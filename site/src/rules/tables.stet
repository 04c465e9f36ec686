// The report's tables, as they're shown and exported.
import fields
import ./breakdown { all_lines, attendance_by_age, report_bands }
import ./form { Form }
import ./register { Sex }

pub data Row { label: Text, figures: List<Int>, is_total: Bool = false }
pub Row is fields.Fields

// Every column adds up to its total.
pub type Table {
  pub readonly title: Text,
  pub readonly corner: Text,
  pub readonly headings: List<Text>,
  pub readonly rows: List<Row>,
  pub readonly totals: List<Int>,
}
  claim @totals.size == @headings.size
  claim every row in @rows { row.figures.size == @headings.size }
  claim every column, total in @totals { total == @rows.sum(row => row.figures[column]) }

fn Table.new(title: Str, corner: Str, headings: List<Text>, rows: List<Row>) -> Table {
  proved require every row in rows { row.figures.size == headings.size }

  totals = List.filled_by(headings.size, column => rows.sum(row => row.figures[column]))
  Table { title, corner, headings, rows, totals }
}

pub fn Table.rows_and_total(self) -> List<Row> {
  @rows + [Row { label: "Total", figures: @totals, is_total: true }]
}

pub fn attendance_by_age_and_sex(form: Form) -> Table {
  bands = report_bands(form)
  labels = bands.map(band => band.label()) + ["In no single band", "Age unknown"]
  var rows = List<Row>()
  for at, row in attendance_by_age(all_lines(form), bands) {
    rows.push(Row { label: labels[at], figures: [row.female, row.male, row.unknown, row.total()] })
  }

  Table("Attendances by age and sex", "Age", Sex.all.map(sex => "{sex.label}") + ["All"], rows)
}
