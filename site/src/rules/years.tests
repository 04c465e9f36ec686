// Forms of several quarters, for tests.
import ./ages { read_bands }
import ./changes { add_activity, add_village, set_count }
import ./form { Form, Share }
import ./register { Headcount, Line }
import ./samples { line }
import ./year_changes { start_next_quarter }
import ./yearbook { Link, Session, Yearbook }

// The ids of the village and the activity, in every quarter.
pub const ridge = 1
pub const clinic = 2

pub fn women(people: Headcount) -> Line { line(people, :female, "18-59") }

// Ridge has 500 people, and a clinic with one count in each quarter of 2027. Q1's id is 0, and so
// on.
pub fn ridge_form(counts: [Line] = [women(200), women(150)]) -> Yearbook {
  var form = Form { ..Form(), year: 2027 }
  add_village(edit form, "Ridge", 500)
  add_activity(edit form, "Clinic", read_bands("0-4, 5-17, 18-59, 60+"))
  var book = Yearbook.of(form)
  for at, count in counts {
    if at > 0 { start_next_quarter(edit book) }
    set_count(edit book.quarters[at], ridge, clinic, count)
  }

  book
}

// How many at Ridge's clinic in one quarter also came in another.
pub fn came_again(share: Share, people: Headcount = 0, first: Int = 2, second: Int = 1) -> Link {
  Link {
    share,
    people,
    first: Session { quarter: first - 1, activity: clinic },
    second: Session { quarter: second - 1, activity: clinic },
    village: "Ridge",
  }
}
