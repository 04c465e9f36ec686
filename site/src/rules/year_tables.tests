import ./reach { reach_of }
import ./wording
import ./year_newcomers { new_by_quarter }
import ./year_reach { year_reach_of }
import ./year_wording { quarter_ranges }
import ./years { Native, YearInquiry, honest_year }

test "the year's tables agree with its quarters', and no sex has more people than it really has" (
  natives: List<Native>,
  inquiries: List<YearInquiry>,
) {
  set_time_limit(120s)
  book = honest_year(natives, inquiries)
  year = year_reach_of(book) else panic("it's honest")
  expect attendance_by_quarter(book).totals == [people_by_village(year).totals[1]]
  reaches = book.quarters.map(form => reach_of(form) else panic("it's honest"))
  spans = new_by_quarter(year, 4)
  expect quarter_ranges(book, year, spans) == List.filled_by(4, at => {
    own = wording.range(reaches[at].lower, reaches[at].upper)
    "Q{at + 1}: {own} (new: {wording.range(spans[at].least, spans[at].most)})"
  })

  for at, is_female in [true, false] {
    people = people_by_sex(year).rows[at].figures[0]
    expect people <= natives.count(it => it.came() and it.is_female == is_female)
    expect reaches.all(reach => people >= tables.people_by_sex(reach).rows[at].figures[0])
  }
}
