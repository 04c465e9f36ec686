// The tables of the year's report.
import ./breakdown { all_lines }
import ./register { Sex }
import ./tables { Row, Table }
import ./year_reach { YearReach }
import ./yearbook { Yearbook }

pub fn people_by_village(year: YearReach) -> Table {
  claim result.totals == [year.population, year.attendance, year.lower, year.upper]
  claim result.rows.map(row => row.label) == year.places.map(place => place.name)
  claim every at, place in year.places {
    result.rows[at].figures[2..] == [place.bounds.lower, place.bounds.upper]
  }

  rows = year.places.map(place => Row {
    label: place.name,
    figures: [
      place.bounds.evidence.population,
      place.bounds.attendance,
      place.bounds.lower,
      place.bounds.upper,
    ],
  })

  Table("People by village", "Village", ["Population", "Attendances", "At least", "At most"], rows)
}

pub fn people_by_sex(year: YearReach) -> Table {
  claim result.totals == [year.lower]
  claim every row in result.rows { row.figures[0] >= 0 }

  (female, male) = (certainly_of(year, :female), certainly_of(year, :male))
  if female > year.lower - male { panic("the search for the total tries each sex too") }
  Table(
    "The lower bound by sex",
    "Sex",
    ["People"],
    [
      Row { label: Sex.female.label, figures: [female] },
      Row { label: Sex.male.label, figures: [male] },
      Row { label: "Other, unknown or not settled", figures: [year.lower - male - female] },
    ],
  )
}

fn certainly_of(year: YearReach, sex: Sex) -> Int {
  claim result >= 0

  year.places.sum(place => place.bounds.certainly_of(sex))
}

pub fn attendance_by_quarter(book: Yearbook) -> Table {
  claim result.rows.map(row => row.figures[0]) == book.quarters.map(form => form.all_entered())
  claim result.totals == [book.quarters.sum(form => form.all_entered())]

  rows = book.quarters.map(form => Row {
    label: form.period(),
    figures: [all_lines(form).sum(line => line.people)],
  })

  Table("Attendances by quarter", "Quarter", ["Attendances"], rows)
}
