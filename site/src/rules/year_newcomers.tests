import ./ages { read_bands }
import ./changes { add_activity, set_count, set_population }
import ./form { Share }
import ./reach { reach_of }
import ./register { Headcount, Line }
import ./samples { line }
import ./wording
import ./year_reach { year_reach_of }
import ./yearbook { Link, Session, Yearbook }
import ./years {
  Native, YearInquiry, came_again, honest_year, ridge, ridge_book, usual_bands, women,
}

fn spans_of(book: Yearbook) -> List<Span> {
  new_by_quarter(year_reach_of(book) else panic("it has a range"), book.quarters.size)
}

fn new_people(book: Yearbook, links: [Link] = []) -> List<Text> {
  spans_of(Yearbook { ..book, links }).map(it => wording.range(it.least, it.most))
}

// Adds an activity to one quarter, which is given by its position.
fn with_talk(take book: Yearbook, at: Size, count: Line, name: Str = "Talk") -> Yearbook {
  edit form = book.quarters[at]
  talk = add_activity(edit form, name, read_bands(usual_bands))
  set_count(edit form, ridge, talk, count)
  book
}

fn men(people: Headcount) -> Line { line(people, :male, "18-59") }

test "doubt about how many came earlier doesn't spread to those who are known to be new, or not" {
  (count, share, expected): (Line, Share?, Text) = each(
    (women(0), none, "0"),
    (men(50), none, "50"),
    (line(50, :female, "0-4"), none, "50"),
    (women(330), none, "30 to 300"),
    (women(150), :everyone, "0"),
    (women(150), :nobody, "50 to 150"),
  )
  book = with_talk(ridge_book([women(200), count]), 0, women(100))
  links: List<Link> = if share is some(known) { [came_again(known)] } else { [] }
  expect new_people(book, links) == ["200 to 300", expected]
}

test "someone who misses a quarter isn't new when they come back" {
  book = ridge_book([women(200), men(100), women(150)])
  expect new_people(book) == ["200", "100", "0 to 150"]
  expect new_people(book, [came_again(:nobody, first: 3, second: 2)]) == ["200", "100", "0 to 150"]
  expect new_people(book, [came_again(:exactly, 120, first: 1, second: 3)]) == ["200", "100", "30"]
}

test "everyone is new in the first quarter in which anyone came, whatever comes later" {
  book = with_talk(ridge_book([women(0), women(100), men(350)]), 1, women(100))
  expect new_people(book) == ["0", "100 to 200", "350"]
  expect new_people(ridge_book([women(0), women(0)])) == ["0", "0"]
}

test "a later quarter's counts and facts narrow an earlier one's new people" {
  expect new_people(ridge_book([women(200), women(150), men(250)])) == ["200", "0 to 50", "250"]

  book = ridge_book([women(200), women(150), women(150)])
  same = came_again(:everyone, first: 3, second: 2)
  expect new_people(book, [same, came_again(:at_least, 100, first: 3)]) == ["200", "0 to 50", "0"]
  expect new_people(book, [same, came_again(:nobody, first: 3)]) == ["200", "150", "0"]
}

test "new people fit in the year's population, and not just in that of the quarters so far" {
  var book = ridge_book([women(400), women(150), women(10)])
  expect new_people(book) == ["400", "0 to 100", "0 to 10"]
  set_population(edit book.quarters[2], ridge, 900)
  expect new_people(book) == ["400", "0 to 150", "0 to 10"]
  set_count(edit book.quarters[1], ridge, years.clinic, men(300))
  expect new_people(book) == ["400", "300 to 450", "0 to 10"]
}

test "a quarter's own population limits its new people" {
  var book = with_talk(ridge_book([women(70), women(100)]), 1, women(100))
  set_population(edit book.quarters[1], ridge, 120)
  expect new_people(book, [came_again(:at_least, 30)]) == ["70", "30 to 90"]
}

test "a contradiction that the year misses leaves it its range, and no range of new people backward" {
  // Any two of Q3's three groups could be among the 100 people of Q2, but not all of them.
  var book = with_talk(ridge_book([women(100), line(100), men(50)]), 0, women(100))
  book = with_talk(book, 2, line(50, :male, "0-4"))
  book = with_talk(book, 2, line(50, :male, "60+"), name: "Second talk")
  link = came_again(:everyone, first: 3, second: 2)
  book.links = book.latest().activities
    .map(it => Link { ..link, first: Session { ..link.first, activity: it.id } })
  expect year_reach_of(book).map(year => (year.lower, year.upper)) == (250, 300)
  expect new_people(book, book.links) == ["100 to 200", "0 to 100", "0 to 150"]
}

// The form as it stood when it had just its first quarters.
fn year_to_date(book: Yearbook, quarters: Size) -> Span {
  if quarters == 0 { return Span { least: 0, most: 0 } }
  var so_far = Yearbook { quarters: book.quarters[..quarters] }
  so_far.links = book.links.filter(link => so_far.knows_parts_of(link))
  year = year_reach_of(so_far) else panic("it's honest")
  Span { least: year.lower, most: year.upper }
}

test "an honest year's new people are in their ranges, which are no wider than those found by hand" (
  natives: List<Native>,
  inquiries: List<YearInquiry>,
) {
  set_time_limit(120s)
  book = honest_year(natives, inquiries)
  totals = List.filled_by(5, quarters => year_to_date(book, quarters))
  for at, span in spans_of(book) {
    real = natives.count(it => [0, 1, 2, 3].find_where(quarter => it.during(quarter).came()) == at)
    own = reach_of(book.quarters[at]) else panic("it's honest")
    expect 0 <= span.least <= real <= span.most <= own.upper
    expect at > 0 or span == Span { least: own.lower, most: own.upper }
    expect span.least >= totals[at + 1].least - totals[at].most
    expect span.most <= totals[at + 1].most - totals[at].least
  }
}
