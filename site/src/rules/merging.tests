import ./form { Form }
import ./year_changes { add_village, renumber }
import ./year_reach { year_reach_of }
import ./years { Native, YearInquiry, came_again, honest_year, ridge_book, women }

// Q3 alone, with Ridge and Lakeside.
fn third_quarter() -> Yearbook {
  var book = ridge_book([women(90)])
  renumber(edit book, 0, 3)
  add_village(edit book, 0, "Lakeside", 300)
  book
}

test "a file's facts across quarters come with it, under the form's names" {
  var book = third_quarter(), file = Yearbook { ..ridge_book(), links: [came_again(:exactly, 120)] }
  rename_villages(edit file, Map.of(["Ridge"], it => (it, "Rigde")))
  add_quarters(edit book, file, Map.of(["Rigde"], it => (it, some("Ridge"))), 0)
  expect book.is_whole() and book.village_names() == ["Ridge", "Lakeside"]
  expect year_reach_of(book).map(it => (it.lower, it.upper)) == (230, 320)
}

test "two villages of a file can't be the same one, even if they're in different quarters" {
  var file = ridge_book()
  add_village(edit file, 0, "Lakesyde", 300)
  add_village(edit file, 1, "Lake Side", 300)
  (first, second, refusal): (Text?, Text?, Refusal) = each(
    ("Lakeside", "Lakeside", :same_village("Lakesyde", "Lake Side")),
    ("Ridge", none, :same_village("Ridge", "Lakesyde")),
    (none, "Gone", :unmatched("Lake Side")),
  )
  var book = third_quarter()
  var answers = Map<Text, Text?>()
  answers["Lakesyde"] = first
  answers["Lake Side"] = second
  var found: Refusal? = none
  add_quarters(edit book, file, answers, 0) catch reason { found = reason }
  expect found == refusal and book == third_quarter()
}

test "the form keeps its own details, and takes the file's where it has none" {
  var book = third_quarter(), file = Yearbook { ..ridge_book([women(1)]), headline: 7 }
  book.quarters[0].project = "Ours"
  file.quarters[0] = Form {
    ..file.latest(),
    project: "Theirs",
    district: "Upland",
    officer: "Ines",
  }

  add_quarters(edit book, file, Map(), 0)
  expect book.quarters.map(it => "{it.project}/{it.district}/{it.officer}")
    == ["Ours/Upland/Ines", "Ours/Upland/"]
  expect book.headline == 7
}

test "a year that's split into two files and put together again has the same figures" (
  natives: List<Native>,
  inquiries: List<YearInquiry>,
  is_moved: [Bool; 2],
) {
  set_time_limit(120s)
  whole = honest_year(natives, inquiries)
  in_file = [true, is_moved[0], false, is_moved[1]]
  var book = part_of(whole, number => not in_file[number - 1])
  file = part_of(whole, number => in_file[number - 1])
  expected = Yearbook { ..whole, links: book.links + file.links }
  add_quarters(edit book, file, Map(), 0)
  expect book.is_whole()
  expect book.quarters.map(it => Form { ..it, id: 0 })
    == whole.quarters.map(it => Form { ..it, id: 0 })
  expect year_reach_of(book) == year_reach_of(expected)
}

fn part_of(book: Yearbook, is_kept: fn(Int) -> Bool) -> Yearbook {
  part = Yearbook { quarters: book.quarters.filter(it => is_kept(it.quarter)) }
  Yearbook { ..part, links: book.links.filter(it => part.knows_parts_of(it)) }
}
