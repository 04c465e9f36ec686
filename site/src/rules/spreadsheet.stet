// The report as a file that a spreadsheet opens.
import csv
import ./form { Form }
import ./reach { Reach }
import ./tables
import ./wording

// Without this mark, Excel misreads the dashes in the age bands.
const byte_order_mark = "\u{feff}"

pub fn report_csv(form: Form, reach: Reach) -> Text {
  var sheet = csv.Writer.for_people(',')
  for paragraph in wording.summarize(form, reach.totals()) { sheet.write_row([paragraph]) }

  for figures in [
    tables.people_by_village(reach),
    tables.people_by_age(form, reach),
    tables.people_by_sex(reach),
    tables.attendance_by_age_and_sex(form),
    tables.attendance_by_activity(form),
  ] {
    sheet.write_row([""])
    sheet.write_row([figures.title])
    sheet.write_row([figures.corner] + figures.headings)
    for row in figures.rows_and_total() {
      sheet.write_row([row.label] + row.figures.map(it => "{it}"))
    }
  }

  "{byte_order_mark}{sheet.take_text()}"
}
