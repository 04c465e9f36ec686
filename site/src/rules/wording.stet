// The sentences in which the page gives its findings.
import ./bounds { Conflict }
import ./changes { ages_lost }
import ./form { Fact, Form, Share, Village }
import ./headline { judge }
import ./losses { Cut, Loss }
import ./refusal { Refusal }
import ./totals { Totals }
import ./year_evidence { Seat }
import ./yearbook { Yearbook }

pub fn people(count: Int) -> Text { count.with_noun("person", "people") }

pub fn range(lower: Int, upper: Int) -> Text {
  if lower == upper {
    lower.with_commas()
  } else {
    "{lower.with_commas()} to {upper.with_commas()}"
  }
}

// The report in a few paragraphs. A challenge to the headline goes wherever the headline does.
pub fn summarize(form: Form, totals: Totals) -> List<Text> {
  [state_finding(form.project, form.period(), totals), explain_overlap(totals)]
    + state_verdict(form.headline, totals)
}

// It has no paragraph if there's no headline.
pub fn state_verdict(proposed: Int?, totals: Totals) -> List<Text> {
  headline = proposed else return []
  verdict = "{judge(headline, totals).title}. {explain_verdict(headline, totals)}"
  ["The proposed headline is {people(headline)}. {verdict}"]
}

pub fn state_finding(name: Str, period: Str, totals: Totals) -> Text {
  project: Str = if name.is_blank() { "the project" } else { name.trim() }
  reached = if totals.lower == totals.upper {
    "exactly {people(totals.lower)}"
  } else {
    "at least {totals.lower.with_commas()} and at most {totals.upper.with_commas()} different people"
  }

  "In {period}, {project} reached {reached}, in {totals.villages.with_noun("village", "villages")} "
    + "with a population of {totals.population.with_commas()}."
}

pub fn explain_overlap(
  totals: Totals,
  counted_for: Str = "each activity that they came to",
) -> Text {
  total = "The registers add up to {totals.attendance.with_noun("attendance", "attendances")}."
  if totals.lower == totals.attendance { return "{total} Nobody can have been counted twice." }

  repeats = range(totals.attendance - totals.upper, totals.attendance - totals.lower)
  "{total} That counts a person once for {counted_for}, and such repeats make up {repeats} of it."
}

pub const how_to_read_working =
  "The first sum counts only those who must be different people. " + how_to_read_second_sum

pub const how_to_read_second_sum = "The second counts each attendance as a different person, "
  + "unless it's known to be a repeat. Repeats are in amber."

pub fn explain_verdict(headline: Int, totals: Totals) -> Text {
  (lower, upper) = (totals.lower.with_commas(), totals.upper.with_commas())
  too_many = "The most you could have reached is {upper}, so this is at least "
    + "{(headline - totals.upper).with_commas()} too many."
  cause = if headline == totals.attendance {
    " It adds up attendances, which counts some people more than once."
  } else {
    ""
  }

  match judge(headline, totals) {
    :too_low => "However many came twice, you reached {lower} or more, so this leaves out at least "
      + "{people(totals.lower - headline)}."
    :certain => "Your registers show at least this many different people."
    :possible => "You can be sure of {lower}. The other {(headline - totals.lower).with_commas()} "
      + "may have been counted already."
    :too_high => "{too_many}{cause}"
    :above_population => "The villages served have {people(totals.population)}. {too_many}{cause}"
  }
}

pub fn explain_conflict(form: Form, village: Village, conflict: Conflict) -> Text {
  names = form.activities.map(activity => activity.name)
  attendances = form.activities.map(activity => village.register(activity.id).attendance())
  explain_among(names, attendances, village.population else 0, conflict)
}

// The lists have each register that the conflict could name.
pub fn explain_among(
  names: [Text],
  attendances: [Int],
  population: Int,
  conflict: Conflict,
) -> Text {
  match conflict {
    :no_population => "Enter its population, since people attended there."
    :overfull(at) => "{names[at]} counted {people(attendances[at])}, "
      + "but the population is {population.with_commas()}. Count each person once, in the village where they live."
    :crowded(least) => "The registers need at least {people(least)}, but the population is {population.with_commas()}."
    :facts_disagree(first, second, least, most) => "One fact puts at least {people(least)} at both "
      + "{names[first]} and {names[second]}, and another at most {most.with_commas()}."
    :too_many_repeats(first, second, least, room) =>
      "A fact puts {people(least)} at both {names[first]} and "
        + "{names[second]}, but their counts by age and sex leave room for {room.with_commas()}."
    :broken_chain(first, second, least, most) =>
      "Taken together, the facts put at least {people(least)} at both "
        + "{names[first]} and {names[second]}, but the rest of the form allows at most {most.with_commas()}."
    :too_many_people(least, most) if most == population =>
      "With the facts about repeats, the registers need at least {people(least)}, "
        + "but the population is {most.with_commas()}."
    :too_many_people(least, most) =>
      "The facts about repeats can't all be true. They need at least "
        + "{people(least)}, and allow at most {most.with_commas()}."
  }
}

pub fn explain_refusal(refusal: Refusal) -> Text {
  match refusal {
    :blank_name => "Give it a name."
    :name_taken(name) => "“{name}” is already on the form."
    :name_elsewhere(name) => "Another quarter has a different village called “{name}”."
    :too_many_people => "Those bands would put more people in one box than are alive."
    :more_to_lose => "Another tab has entered more that would be lost, so nothing was changed."
    :quarter_taken(number) => "The form already has Q{number}."
    :book_replaced => "Another tab has replaced the form, so nothing was changed."
    :quarter_gone => "Another tab has replaced that quarter, so nothing was changed."
    :quarters_changed => "Another tab has changed the form's quarters, so nothing was changed."
    :other_year(file, form) => "That file {state_year(file)}, but this form {state_year(form)}."
    :unmatched(name) => "Say which village “{name}” is, or that it's another."
    :same_village(a, b) =>
      "“{a}” and “{b}” are both in the file, so they can't be the same village."
  }
}

fn state_year(year: Int?) -> Text { year.map(it => "is for {it}") else "has no year" }

// Says where a step of Undo or Redo made its change, if that's one place and it isn't the one
// that's shown. `shown` is the id of the open quarter, or none for the year.
pub fn point_to_change(before: Yearbook, after: Yearbook, shown: Int?) -> Text? {
  changed = before.quarters.filter(was => after.quarter(was.id) is some(now) and now != was)
  if changed is [only] and only.id != shown { return "That changed Q{only.quarter}." }
  if before.quarters == after.quarters and shown is not none {
    return "That changed the year to date."
  }

  none
}

pub const counts_not_saved =
  "Your counts weren't saved. Another tab has removed their register, or replaced the form."

pub const unreadable_file = "That file isn't a form that this page saved."

// What's asked before something is lost. `accept` is the label of the button that agrees.
pub data Warning { title: Text, detail: Text, accept: Text }

pub fn warn_of(book: Yearbook, quarter: Int, cut: Cut, loss: Loss) -> Warning {
  form = book.quarter(quarter) else panic("the loss was found in this quarter")
  from = if book.quarters.size > 1 { " from Q{form.quarter}" } else { "" }
  match cut {
    :remove_village(id) => warn_of_removal(village_name(form, id) + from, loss)
    :remove_activity(id) => warn_of_removal(activity_name(form, id) + from, loss)
    :set_bands(id, bands) => {
      unknown = ages_lost(form, id, bands)
      warn_of_bands(unknown, widened: loss.attendances() - unknown)
    }
  }
}

fn warn_of_removal(name: Str, loss: Loss) -> Warning {
  attendances = loss.attendances().with_noun("attendance", "attendances")
  facts = (loss.facts.size + loss.links.size).with_noun("fact", "facts")
  detail = "Its {attendances} and {facts} would go with it."
  Warning { title: "Remove {name}?", detail, accept: "Remove" }
}

fn warn_of_bands(unknown: Int, widened: Int) -> Warning {
  accept = "Change the bands"
  if unknown == 0 {
    detail = "The finer ages that were entered for them would be lost."
    return Warning { title: "Put {people(widened)} in wider bands?", detail, accept }
  }

  var detail = "Their counts fit in none of the new bands, so their ages would become unknown."
  if widened > 0 {
    detail.add(
      " Another {widened.with_commas()} would go in wider bands, and lose their finer ages."
    )
  }

  Warning { title: "Forget the ages of {people(unknown)}?", detail, accept }
}

pub fn state_fact(form: Form, fact: Fact) -> Text {
  (first, second) = (activity_name(form, fact.first), activity_name(form, fact.second))
  state_share(
    fact.village.map(id => village_name(form, id)),
    fact.share,
    fact.people,
    first,
    second,
  )
}

pub fn state_share(village: Text?, share: Share, count: Int, first: Str, second: Str) -> Text {
  who = if share.has_number { "{share.label} {people(count)}" } else { "{share.label}" }
  "In {village else "every village"}, {who.lower_ascii()} at {first} also came to {second}."
}

pub fn village_name(form: Form, id: Int) -> Text {
  form.village(id)?.name else panic("a form names only its own villages")
}

pub fn activity_name(form: Form, id: Int) -> Text {
  form.activity(id)?.name else panic("a form names only its own activities")
}

pub fn seat_name(book: Yearbook, seat: Seat) -> Text {
  form = book.quarters[seat.season]
  "{form.activities[seat.register].name} in Q{form.quarter}"
}
