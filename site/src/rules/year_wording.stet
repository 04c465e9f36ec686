// The sentences of the year's report.
import ./totals { Totals }
import ./wording
import ./year_newcomers { Span }
import ./year_reach { YearReach }
import ./yearbook { Link, Session, Yearbook }

pub const why_not_added = "These can't be added up. Someone who came in several quarters is in the "
  + "range of each, but is counted just once in the year's."

pub const what_new_means = "A person is new in the earliest of this form's quarters in which they "
  + "came to anything, so earlier years, and quarters that aren't on the form, aren't taken into account."

pub const how_to_read_working = "The first sum counts only those who must be different people, "
  + "even after a birthday. {wording.how_to_read_second_sum} Each quarter's report has the working "
  + "for its own bounds."

pub const assumptions: List<Text> = [
  "People keep their village and their sex. Between quarters they may turn one year older, once in "
    + "the year, and they never get younger.",
  "A village's population is its largest among the quarters in which it was served. That's taken "
    + "to include everyone who lived there during the year.",
]

// The report in a few paragraphs. The quarters' ranges and the assumptions go wherever it does.
pub fn summarize(book: Yearbook, year: YearReach, new_people: [Span]) -> List<Text> {
  totals = year.totals()
  ranges = "Each quarter has its own range. {quarter_ranges(book, year, new_people).join(". ")}. "
    + "{why_not_added} {what_new_means}"
  [state_finding(book, totals), explain_overlap(totals), ranges]
    + wording.state_verdict(book.headline, totals)
    + [assumptions.join(" ")]
}

pub fn state_finding(book: Yearbook, totals: Totals) -> Text {
  wording.state_finding(book.latest().project, book.period(), totals)
}

pub fn explain_overlap(totals: Totals) -> Text {
  wording.explain_overlap(totals, counted_for: "each activity that they came to in each quarter")
}

pub fn quarter_ranges(book: Yearbook, year: YearReach, new_people: [Span]) -> List<Text> {
  List.filled_by(book.quarters.size, at => {
    lower = year.places.sum(place => place.bounds.evidence.seasons[at].bounds.lower.people)
    upper = year.places.sum(place => place.bounds.evidence.seasons[at].bounds.upper.people)
    new = wording.range(new_people[at].least, new_people[at].most)
    "{book.quarters[at].period()}: {wording.range(lower, upper)} (new: {new})"
  })
}

pub fn state_link(book: Yearbook, link: Link) -> Text {
  (first, second) = (session_name(book, link.first), session_name(book, link.second))
  wording.state_share(link.village, link.share, link.people, first, second)
}

pub fn session_name(book: Yearbook, session: Session) -> Text {
  form = book.quarter(session.quarter) else panic("a year names only its own quarters")
  "{wording.activity_name(form, session.activity)} in Q{form.quarter}"
}
