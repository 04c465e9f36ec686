// The sums behind a village's bounds, set out so that a reader can check them by hand.
import ./bounds { Bounds }
import ./form { Form }
import ./groups { fewest_added }
import ./register { Kind }
import ./wording { activity_name }

// One line of a sum, which adds `counted` and takes off `repeats`.
pub data Term { label: Text, counted: Int, repeats: Int, reason: Text }

pub fn Term.added(self) -> Int { @counted - @repeats }

pub fn lower_terms(form: Form, bounds: Bounds) -> List<Term> {
  var terms = List<Term>()
  for at, group in bounds.lower.groups {
    counted = group.size_in(bounds.evidence)
    terms.push(Term {
      label: name_of(form, bounds, group.register) + describe(group.kind),
      counted,
      repeats: counted - fewest_added(bounds.evidence, bounds.lower.groups[..at], group),
      reason: "who may be counted above",
    })
  }

  terms
}

// These add up to the upper bound, unless that's the population.
pub fn upper_terms(form: Form, bounds: Bounds) -> List<Term> {
  bounds.upper.steps.filter(step => step.attendance > 0).map(step => Term {
    label: name_of(form, bounds, step.register),
    counted: step.attendance,
    repeats: step.repeats,
    reason: step.earlier.map(earlier => "also at {name_of(form, bounds, earlier)}") else "",
  })
}

fn name_of(form: Form, bounds: Bounds, register: Size) -> Text {
  activity_name(form, bounds.evidence.registers[register].activity)
}

fn describe(kind: Kind) -> Text {
  sex = kind.sex.map(it => ", {it.name}") else ""
  if kind.ages is some(ages) { "{sex}, aged {ages.label()}" } else { sex }
}
