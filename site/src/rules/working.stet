// The sums behind a village's bounds, set out so that a reader can check them by hand.
import ./bounds { Bounds }
import ./form { Form }
import ./groups { Group, fewest_added }
import ./register { Kind }
import ./wording { activity_name, seat_name }
import ./year_bounds { YearBounds, strongest_tie, upper_by_quarters }
import ./yearbook { Yearbook }

// One line of a sum, which adds `counted` and takes off `repeats`.
pub data Term { label: Text, counted: Int, repeats: Int = 0, reason: Text = "" }

pub fn Term.added(self) -> Int { @counted - @repeats }

pub fn Term.explain(self) -> Text {
  "{@counted.with_commas()}, less {@repeats.with_commas()} {@reason}"
}

pub fn lower_terms(form: Form, bounds: Bounds) -> List<Term> {
  group_terms(bounds, group => name_of(form, bounds, group.register) + describe(group.kind))
}

// These add up to the upper bound, unless that's the population.
pub fn upper_terms(form: Form, bounds: Bounds) -> List<Term> {
  step_terms(bounds, register => name_of(form, bounds, register))
}

pub fn year_lower_terms(book: Yearbook, bounds: YearBounds) -> List<Term> {
  (seasons, seats) = (bounds.evidence.seasons, bounds.evidence.seats())
  if seasons.first_where(it => it.bounds.lower.people == bounds.lower) is some(season)
      and bounds.lower > bounds.joined.lower.people {
    return [Term { label: "Lower bound for Q{season.number}", counted: bounds.lower }]
  }

  group_terms(bounds.joined, group => {
    seat = seats[group.register]
    ages = group.kind.ages?.in_years(seasons[seat.season].number)
    seat_name(book, seat) + describe(Kind { ..group.kind, ages })
  })
}

// It goes by quarters, which is much shorter, unless going by registers takes off more.
pub fn year_upper_terms(book: Yearbook, bounds: YearBounds) -> List<Term> {
  evidence = bounds.evidence
  if bounds.upper < min(upper_by_quarters(evidence), evidence.population) {
    seats = evidence.seats()
    return step_terms(bounds.joined, register => seat_name(book, seats[register]))
  }

  var terms = evidence.seasons.map(it => Term {
    label: "Upper bound for Q{it.number}",
    counted: it.bounds.upper.people,
  })

  if strongest_tie(evidence) is some(tie) {
    edit later = terms[max(tie.first.season, tie.second.season)]
    later.repeats = tie.least
    later.reason = "at both {seat_name(book, tie.first)} and {seat_name(book, tie.second)}"
  }

  terms.filter(term => term.counted > 0)
}

fn group_terms(bounds: Bounds, label: fn(Group) -> Text) -> List<Term> {
  var terms = List<Term>()
  for at, group in bounds.lower.groups {
    counted = group.size_in(bounds.evidence)
    terms.push(Term {
      label: label(group),
      counted,
      repeats: counted - fewest_added(bounds.evidence, bounds.lower.groups[..at], group),
      reason: "who may be counted above",
    })
  }

  terms
}

fn step_terms(bounds: Bounds, name: fn(Size) -> Text) -> List<Term> {
  bounds.upper.steps.filter(step => step.attendance > 0).map(step => Term {
    label: name(step.register),
    counted: step.attendance,
    repeats: step.repeats,
    reason: step.earlier.map(earlier => "also at {name(earlier)}") else "",
  })
}

fn name_of(form: Form, bounds: Bounds, register: Size) -> Text {
  activity_name(form, bounds.evidence.registers[register].activity)
}

fn describe(kind: Kind) -> Text {
  sex = kind.sex.map(it => ", {it.name}") else ""
  if kind.ages is some(ages) { "{sex}, aged {ages.label()}" } else { sex }
}
