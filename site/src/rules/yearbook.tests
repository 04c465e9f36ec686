import ./example { example }
import ./years { came_again, ridge_book, women }

test "a form that an older build saved is a year with one quarter" {
  expect read_yearbook(json.encode(example).replace(`{"id":0,`, "\{")) == Yearbook.of(example)
}

test "a year is refused if its quarters don't fit together" {
  var book = ridge_book()
  expect read_yearbook(json.encode(book)) == book
  match each("number", "order", "id", "year", "spelling", "register") {
    "number" => book.quarters[1].quarter = 1
    "order" => book.quarters[0].quarter = 3
    "id" => book.quarters[1].id = 0
    "year" => book.quarters[0].year = 2026
    "spelling" => book.quarters[1].villages[0].name = "RIDGE"
    else => book.quarters[0].activities.clear()
  }

  expect read_yearbook(json.encode(book)) is none
  expect read_yearbook(`{"quarters":[]}`) is none
}

test "a year's period and its file name have just the quarters that it holds" {
  var book = ridge_book([women(1), women(1), women(1), women(1)])
  expect book.period() == "Q1 to Q4 of 2027"
  book.quarters.remove(2)
  expect book.period() == "Q1, Q2 and Q4 of 2027"
  expect book.file_name("json") == "people-reached-Q1-Q2-Q4-2027.json"
  expect ridge_book().period() == "Q1 and Q2 of 2027"
  expect ridge_book([women(1)]).period() == "Q1 2027"
}

test "a year is refused if a fact across quarters names something that isn't there" {
  saved = json.encode(Yearbook { ..ridge_book(), links: [came_again(:exactly, 120)] })
  (right, wrong) = each(
    (`{"quarter":1,"activity":2}`, `{"quarter":0,"activity":2}`),
    (`{"quarter":1,"activity":2}`, `{"quarter":2,"activity":2}`),
    (`{"quarter":1,"activity":2}`, `{"quarter":1,"activity":1}`),
    (`"village":"Ridge"`, `"village":"Lakeside"`),
    (`"village":"Ridge",`, ""),
  )
  expect read_yearbook(saved) is not none and read_yearbook(saved.replace(right, wrong)) is none
}
