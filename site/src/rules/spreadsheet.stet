// The reports as files that a spreadsheet opens.
import csv
import ./form { Form }
import ./reach { Reach }
import ./tables { Table }
import ./wording
import ./working { Term, year_lower_terms, year_upper_terms }
import ./year_newcomers { Span }
import ./year_reach { YearReach }
import ./year_tables
import ./year_wording
import ./yearbook { Yearbook }

// Without this mark, Excel misreads the dashes in the age bands.
const byte_order_mark = "\u{feff}"

pub fn report_csv(form: Form, reach: Reach) -> Text {
  var sheet = csv.Writer.for_people(',')
  for paragraph in wording.summarize(form, reach.totals()) { sheet.write_row([paragraph]) }

  for figures in [
    tables.people_by_village(reach),
    tables.people_by_age(form, reach),
    tables.people_by_sex(reach),
    tables.attendance_by_age_and_sex(form),
    tables.attendance_by_activity(form),
  ] {
    write_table(edit sheet, figures)
  }

  "{byte_order_mark}{sheet.take_text()}"
}

pub fn year_report_csv(book: Yearbook, year: YearReach, new_people: [Span]) -> Text {
  var sheet = csv.Writer.for_people(',')
  for paragraph in year_wording.summarize(book, year, new_people) { sheet.write_row([paragraph]) }

  for figures in [
    year_tables.people_by_village(year),
    year_tables.people_by_sex(year),
    year_tables.attendance_by_quarter(book),
  ] {
    write_table(edit sheet, figures)
  }

  if not book.links.is_empty() { write_title(edit sheet, "Facts across quarters") }
  for link in book.links {
    sheet.write_row([year_wording.state_link(book, link), link.source])
  }

  for place in year.places {
    write_title(edit sheet, "Working for {place.name}")
    write_sum(edit sheet, year_lower_terms(book, place.bounds), "At least", place.bounds.lower)
    write_sum(edit sheet, year_upper_terms(book, place.bounds), "At most", place.bounds.upper)
  }

  "{byte_order_mark}{sheet.take_text()}"
}

fn write_title(edit sheet: csv.Writer, title: Str) {
  sheet.write_row([""])
  sheet.write_row([title])
}

fn write_table(edit sheet: csv.Writer, figures: Table) {
  write_title(edit sheet, figures.title)
  sheet.write_row([figures.corner] + figures.headings)
  for row in figures.rows_and_total() {
    sheet.write_row([row.label] + row.figures.map(it => "{it}"))
  }
}

fn write_sum(edit sheet: csv.Writer, terms: [Term], label: Str, bound: Int) {
  for term in terms {
    sheet.write_row([
      term.label,
      "{term.added()}",
      if term.repeats > 0 { term.explain() } else { "" },
    ])
  }

  excess = terms.sum(term => term.added()) - bound
  if excess > 0 { sheet.write_row(["More than live there", "{-excess}"]) }
  sheet.write_row([label, "{bound}"])
}
