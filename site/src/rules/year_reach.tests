import ./changes { set_population }
import ./form { Share }
import ./reach { reach_of }
import ./register { Headcount }
import ./samples { line }
import ./year_changes { start_next_quarter }
import ./years { Native, YearInquiry, came_again, honest_year, ridge, ridge_book, women }

fn range_of(book: Yearbook, links: [Link] = []) -> (Int, Int)? {
  year_reach_of(Yearbook { ..book, links }).map(year => (year.lower, year.upper))
}

test "the population is the largest of the quarters in which the village was served" {
  var book = ridge_book([women(400), women(150)])
  expect range_of(book) == (400, 500)
  set_population(edit book.quarters[1], ridge, 520)
  expect range_of(book) == (400, 520)
  start_next_quarter(edit book, 0)
  set_population(edit book.quarters[2], ridge, each(some(900), none))
  expect range_of(book) == (400, 520)
  set_population(edit book.quarters[0], ridge, none)
  expect range_of(book) is none
}

test "groups who can't be the same people add up" {
  (infants, girls) = (line(100, :female, "0-4"), line(80, :female, "5-17"))
  expect range_of(ridge_book([infants, girls])) == (100, 180)
  expect range_of(ridge_book([infants, girls]), [came_again(:exactly, 30)]) == (150, 150)
  expect range_of(ridge_book([girls, infants])) == (180, 180)
  expect range_of(ridge_book([infants, women(80)])) == (180, 180)
  expect range_of(ridge_book([infants, line(80, :male, "0-4")])) == (180, 180)
}

test "each kind of fact across quarters moves the right bound" {
  (share, people, expected): (Share, Headcount, (Int, Int)?) = each(
    (:exactly, 120, (230, 230)),
    (:at_least, 120, (200, 230)),
    (:at_most, 120, (230, 350)),
    (:everyone, 0, (200, 200)),
    (:nobody, 0, (350, 350)),
    (:exactly, 160, none),
  )
  expect range_of(ridge_book(), [came_again(share, people)]) == expected
}

test "a chain of facts runs through the year" {
  book = ridge_book([women(200), women(200), women(200), women(200)])
  expect range_of(book) == (200, 500) and year_reach_of(book)?.attendance == 800
  chain = [2, 3, 4].map(it => came_again(:everyone, first: it, second: it - 1))
  expect range_of(book, chain) == (200, 200)
}

test "a fact about every village holds where a quarter has none of it" {
  var book = ridge_book()
  book.quarters[0].villages.clear()
  expect range_of(book, [Link { ..came_again(:nobody), village: none }]) == (150, 150)
  expect range_of(book, [Link { ..came_again(:everyone), village: none }]) is none
}

test "an honest year gets a range that holds the true number, and keeps to the year's rules" (
  natives: List<Native>,
  inquiries: List<YearInquiry>,
) {
  set_time_limit(120s)
  book = honest_year(natives, inquiries)
  year = year_reach_of(book) else panic("it's honest")
  expect book.is_whole() and year.lower <= natives.count(it => it.came()) <= year.upper

  quarters = book.quarters.map(form => reach_of(form) else panic("it's honest"))
  expect quarters.all(it => it.lower <= year.lower)
  expect year.attendance == quarters.sum(it => it.attendance)
  for at in 0..3 {
    name = "Village {at}"
    real = natives.count(it => it.village == at and it.came())
    bounds = year.places.first_where(it => it.name == name)?.bounds else {
      expect real == 0
      continue
    }

    expect 0 < bounds.lower <= real <= bounds.upper <= natives.count(it => it.village == at)
    own = quarters.filter_map(reach => reach.places.first_where(it => it.name == name)?.bounds)
    expect own.all(it => it.lower.people <= bounds.lower)

    // Each fact narrows the range as far as it would alone.
    for link in book.links.filter(it => (it.village else name) == name) {
      (first, second) = (counted(book, name, link.first), counted(book, name, link.second))
      repeats = if link.share == :everyone { first } else { link.people }
      if link.share != :at_most {
        expect bounds.upper <= own.sum(it => it.upper.people) - repeats
      }

      if link.share != :at_least { expect bounds.lower >= first + second - repeats }
    }
  }
}

fn counted(book: Yearbook, name: Str, session: Session) -> Int {
  form = book.quarter(session.quarter) else panic("it's whole")
  (form.village_named(name) else panic("it's in every quarter")).register(session.activity)
    .attendance()
}
