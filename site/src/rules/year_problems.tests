import ./changes { set_population }
import ./districts { Eighth, Third }
import ./form { Share }
import ./samples { line }
import ./year_changes { add_link }
import ./year_reach { year_reach_of }
import ./yearbook { Link, Session }
import ./years { Native, YearInquiry, came_again, honest_year, ridge, ridge_book, women }

fn problems_given(book: Yearbook, links: [Link] = []) -> List<Text> {
  year_problems_in(Yearbook { ..book, links })
    .map(it => "{it.village} {it.quarters.map(number => "Q{number}").join(" ")}: {it.reason}")
}

test "a quarter's own problem is named once, with that quarter" {
  var book = ridge_book()
  set_population(edit book.quarters[0], ridge, none)
  expect problems_given(book, [came_again(:exactly, 160)])
    == ["Ridge Q1: Enter its population, since people attended there."]
}

test "a conflict across quarters names just the quarters that it needs" {
  book = ridge_book([women(200), women(150), women(150), women(150)])
  expect problems_given(book, [
    came_again(:everyone, first: 3),
    came_again(:exactly, 160, first: 4),
  ])
    == [
      "Ridge Q1 Q4: A fact puts 160 people at both Clinic in Q4 and Clinic in Q1, but their counts "
        + "by age and sex leave room for 150.",
    ]

  chain = [
    came_again(:everyone),
    came_again(:everyone, first: 4, second: 2),
    came_again(:nobody, first: 4),
  ]
  expect problems_given(book, chain)[0].starts_with("Ridge Q1 Q2 Q4: ")
  expect problems_given(ridge_book([women(400), women(10), line(400, :male)]))
    == ["Ridge Q1 Q3: The registers need at least 800 people, but the population is 500."]
}

data Slip {
  village: Third,
  share: Share,
  people: Eighth,
  quarter: Third,
  first: Eighth,
  second: Eighth,
}

test "a year with slips in it has a range, or else a problem in a village that has a slip" (
  natives: List<Native>,
  inquiries: List<YearInquiry>,
  slips: [Slip; 2],
) {
  set_time_limit(120s)
  var book = honest_year(natives, inquiries)
  for slip in slips {
    (first, second) = (book.quarters[slip.quarter], book.latest())
    link = Link {
      share: slip.share,
      people: slip.people / 3,
      first: Session { quarter: first.id, activity: first.activities[slip.first].id },
      second: Session { quarter: second.id, activity: second.activities[slip.second].id },
      village: "Village {slip.village}",
    }

    add_link(edit book, link)
  }

  problems = year_problems_in(book)
  expect (year_reach_of(book) is none) == not problems.is_empty()
  for problem in problems {
    expect slips.any(it => problem.village == "Village {it.village}")
    expect problem.quarters.size > 1 and problem.quarters.has(4) and problem.reason.contains("fact")
  }
}
