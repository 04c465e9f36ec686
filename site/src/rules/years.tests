// Forms of several quarters, for tests.
import ./ages { read_bands }
import ./changes { add_activity, add_village, set_count }
import ./districts { Eighth, Inquiry, Resident, Third, honest_form }
import ./form { Form, Share }
import ./register { Headcount, Line }
import ./samples { QuarterAt, Visit, line }
import ./year_changes { add_link }
import ./yearbook { Link, Session, Yearbook }

// The ids of the village and the activity, in every quarter of `ridge_book`.
pub const ridge = 1
pub const clinic = 2

pub fn women(people: Headcount) -> Line { line(people, :female, "18-59") }

pub const usual_bands = "0-4, 5-17, 18-59, 60+"

// A quarter of 2027, as it would be entered on a blank form. Each activity has the usual bands, and
// one count in the first village.
pub fn quarter_form(
  number: Int,
  villages: [Str],
  activities: [(Str, Line)] = [],
  population: Headcount = 500,
) -> Form {
  var form = Form { ..Form(), quarter: number, year: 2027 }
  for name in villages { add_village(edit form, name, population) }

  for (name, count) in activities {
    id = add_activity(edit form, name, read_bands(usual_bands))
    set_count(edit form, form.villages[0].id, id, count)
  }

  form
}

// Each quarter's id is its position.
pub fn book_of(forms: [Form]) -> Yearbook {
  Yearbook { quarters: List.filled_by(forms.size, id => Form { ..forms[id], id }) }
}

// The year that most tests start from. Ridge's clinic has one count in each quarter, from Q1 on.
pub fn ridge_book(counts: [Line] = [women(200), women(150)]) -> Yearbook {
  book_of(
    List.filled_by(counts.size, at => quarter_form(at + 1, ["Ridge"], [("Clinic", counts[at])]))
  )
}

// This is what the build before years saved for Q1 2027.
pub const older_file =
  `{"project":"","district":"","officer":"","quarter":1,"year":2027,"villages":[`
    + `{"id":1,"name":"Ridge","population":500,"registers":[{"activity":3,"lines":[`
    + `{"sex":"female","ages":{"from":18,"until":60},"people":200}]}]},`
    + `{"id":2,"name":"Lakesyde","population":300,"registers":[{"activity":3,"lines":[`
    + `{"sex":"female","ages":{"from":18,"until":60},"people":100}]}]}],`
    + `"activities":[{"id":3,"name":"Clinic","bands":[{"from":0,"until":5},{"from":5,"until":18},`
    + `{"from":18,"until":60},{"from":60,"until":150}]}],"facts":[],"is_example":false,"last_id":3}`

// Q2 alone, with 150 women in "ridge" and 60 in Lakeside. One village of `older_file` matches.
pub fn second_quarter() -> Yearbook {
  var form = quarter_form(2, ["ridge"], [("Clinic", women(150))])
  lakeside = add_village(edit form, "Lakeside", 300)
  set_count(edit form, lakeside, clinic, women(60))
  book_of([form])
}

// How many at Ridge's clinic in one quarter also came in another.
pub fn came_again(share: Share, people: Headcount = 0, first: Int = 2, second: Int = 1) -> Link {
  Link {
    share,
    people,
    first: Session { quarter: first - 1, activity: clinic },
    second: Session { quarter: second - 1, activity: clinic },
    village: "Ridge",
  }
}

// A resident over a year. Quarters are counted from 0 here, and `birthday` is the last one in which
// they're still of their first age.
pub data Native {
  village: Third,
  is_female: Bool,
  age_choice: Eighth,
  birthday: QuarterAt,
  visits: List<(QuarterAt, Eighth, Visit)>,
}

pub fn Native.during(self, quarter: Int) -> Resident {
  Resident {
    village: @village,
    is_female: @is_female,
    age_choice: @age_choice,
    visits: @visits.filter(it => it.0 == quarter).map(it => (it.1, it.2)),
    is_older: quarter > @birthday,
  }
}

pub fn Native.came(self) -> Bool { [0, 1, 2, 3].any(quarter => @during(quarter).came()) }

// Something that was looked into, about its first activity in one quarter and its second in
// another, or in the same one.
pub data YearInquiry { first: QuarterAt, second: QuarterAt, about: Inquiry }

// Four quarters, filled in honestly. Every other one lists its villages and activities backward.
pub fn honest_year(natives: [Native], inquiries: [YearInquiry]) -> Yearbook {
  var book = Yearbook {
    quarters: List.filled_by(4, at => {
      within = inquiries.filter(it => it.first == at and it.second == at).map(it => it.about)
      Form { ..honest_form(natives.map(it => it.during(at)), within), id: 7 - at, quarter: at + 1 }
    }),
  }

  for inquiry in inquiries {
    add_link(edit book, finding(book, natives, inquiry) else continue)
  }

  for at in [1, 3] {
    book.quarters[at].villages.reverse()
    book.quarters[at].activities.reverse()
  }

  book
}

fn finding(book: Yearbook, natives: [Native], inquiry: YearInquiry) -> Link? {
  if inquiry.first == inquiry.second { return none }
  about = inquiry.about
  village = if about.share.has_number { some(about.village else 0) } else { about.village }
  asked = natives.filter(
    it => it.during(inquiry.first).came_to(about.first) and (village else it.village) == it.village
  )
  both = asked.count(it => it.during(inquiry.second).came_to(about.second))
  (first, second) = (book.quarters[inquiry.first], book.quarters[inquiry.second])
  Link {
    share: about.share,
    people: try about.people_for(both, asked.size),
    first: Session { quarter: first.id, activity: first.activities[about.first].id },
    second: Session { quarter: second.id, activity: second.activities[about.second].id },
    village: village.map(at => "Village {at}"),
  }
}
