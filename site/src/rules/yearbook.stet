// One year's quarters, each with a Form of its own. This is what's saved, in the browser and in
// files.
//
// The page calls a Yearbook "the form". In the code it's a `book`, and a `form` is always one
// quarter.
//
// What's entered names quarters and activities by id. For the bounds, it's turned into evidence
// about one village, which names them by position. These are the counterparts:
//
//                                    As entered        In a village's evidence
//   One quarter                      Form              Evidence, and in a year's, a Season
//   The year                         Yearbook          YearEvidence
//   An activity in one quarter       Activity          a Register's position
//   The same, named from the year    Session           Seat
//   Repeats within a quarter         Fact              Overlap
//   Repeats across quarters          Link              Tie
//
// The page calls both a Fact and a Link a "fact". joining.stet then makes a YearEvidence into one
// Evidence, in which each Seat is a position and each Tie is an Overlap.
import json { Json }
import ./form { Form, Quarter, Share, Year, has_id, read_form }
import ./naming { are_distinct }
import ./register { Headcount }

// An activity in one quarter. Both are named by id.
pub data Session { quarter: Int, activity: Int }

// A fact that joins two quarters. With no `village`, it's true of every one.
pub data Link {
  share: Share,
  people: Headcount = 0,
  first: Session,
  second: Session,
  village: Text? = none,
  source: Text = "",
} where first.quarter != second.quarter and (village is not none or not share.has_number)

// The quarters are in order. Their ids for villages and activities mean nothing to each other, so a
// village is known by its name, which is spelled alike in all of them. `headline` is the year's.
// `id` tells it from the year that it replaced, and from the one that will replace it.
pub data Yearbook {
  id: Int = 0,
  quarters: List<Form>,
  links: List<Link> = [],
  headline: Headcount? = none,
} where quarters.size > 0

Yearbook is Json

// What the rules rely on. No quarter is there twice, none has a village twice, and each fact across
// quarters is about activities that are in them.
pub spec fn Yearbook.holds_together(self) -> Bool {
  @quarters.all_distinct(it => it.id)
    and (every form in @quarters {
      form.holds_together() and form.villages.all_distinct(it => it.name)
    })
    and every link in @links { @has_session(link.first) and @has_session(link.second) }
}

pub spec fn Yearbook.has_session(self, session: Session) -> Bool {
  any form in @quarters {
    form.id == session.quarter and has_id(form.activities, session.activity)
  }
}

pub fn Yearbook.of(form: Form) -> Yearbook { Yearbook { quarters: [form] } }

pub fn Yearbook.quarter(self, id: Int) -> read Form? { @quarters.first_where(it => it.id == id) }

pub fn Yearbook.latest(self) -> read Form { @quarters[@quarters.size - 1] }

pub fn Yearbook.year(self) -> Year? { @latest().year }

pub fn Yearbook.numbers(self) -> List<Quarter> { @quarters.map(it => it.quarter) }

// Each village of any quarter, once.
pub fn Yearbook.village_names(self) -> List<Text> {
  claim result.all_distinct(it => it)
  claim every form in @quarters {
    every village in form.villages { result.has(village.name) }
  }

  Set.of(@quarters.flat_map(form => form.villages.map(village => village.name))).keys()
}

pub fn Yearbook.period(self) -> Text {
  if @quarters.size == 1 { return @latest().period() }
  numbers = @numbers()
  (first, last) = (numbers[0], @latest().quarter)
  is_run = numbers.size > 2 and last - first == numbers.size - 1
  quarters = if is_run { "Q{first} to Q{last}" } else { list_quarters(numbers) }
  if @year() is some(year) { "{quarters} of {year}" } else { quarters }
}

// As in "Q1, Q2 and Q4".
pub fn list_quarters(numbers: [Quarter]) -> Text {
  var names = numbers.map(number => "Q{number}")
  last = names.pop() else return ""
  if names.is_empty() { last } else { "{names.join(", ")} and {last}" }
}

pub fn Yearbook.file_name(self, extension: Str) -> Text {
  year = @year().map(it => "-{it}") else ""
  "people-reached{@quarters.map(it => "-Q{it.quarter}").join("")}{year}.{extension}"
}

// Reads what was saved. Older builds saved the form of just one quarter.
pub fn read_yearbook(text: Str) -> Yearbook? {
  claim if result is some(opened) { opened.holds_together() }

  book = json.try_decode<Yearbook>(text) else Yearbook.of(try read_form(text))
  if book.is_whole() { book } else { none }
}

pub fn Yearbook.is_whole(self) -> Bool {
  claim if result { @holds_together() }

  numbers = @numbers()
  Set.of(numbers).size == numbers.size
    and numbers == numbers.sorted()
    and Set.of(@quarters.map(it => it.id)).size == @quarters.size
    and @quarters.all(form => form.is_whole() and form.year == @year())
    and are_distinct(@village_names())
    and @links.all(link => @knows_parts_of(link))
}

pub fn Yearbook.knows_parts_of(self, link: Link) -> Bool {
  [link.first, link.second].all(session => {
    form = @quarter(session.quarter) else return false
    if link.village is some(name) and form.village_named(name) is none { return false }
    form.activity(session.activity) is not none
  })
}
