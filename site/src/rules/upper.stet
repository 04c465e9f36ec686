// The most people that a village's activities could have reached.
import ./crowd { Person, agrees, lines_add_up, on_both }
import ./evidence { Evidence }
import ./register { anyone }

// The registers are taken in turn, and everyone on each counts as another person, apart from the
// `repeats` who are known to be on the `earlier` one.
pub data Step { register: Size, attendance: Int, repeats: Int = 0, earlier: Size? = none }

pub data Upper { people: Int, steps: List<Step> }

// How many people the step adds to the bound.
pub fn Step.added(self) -> Int { @attendance - @repeats }

pub fn upper_bound(evidence: Evidence) -> Upper {
  claim result.people <= evidence.population
  claim every crowd: List<Person> {
    if agrees(crowd, evidence) { crowd.size <= result.people }
  }

  claim takes_off_repeats(result.people, evidence)

  steps = plan_steps(evidence)
  proof steps_take_off_repeats(evidence, steps)
  prove every crowd: List<Person> {
    if agrees(crowd, evidence) { crowd.size <= steps.sum(step => step.added()) }
  } by {
    steps_count_everyone(crowd, evidence, steps)
  }

  Upper { people: min(steps.sum(step => step.added()), evidence.population), steps }
}

// The bound is never above the registers added up, less the known repeats between any two.
pub spec fn takes_off_repeats(people: Int, evidence: Evidence) -> Bool {
  attendance = evidence.registers.sum(it => it.lines.sum(line => line.people))
  people <= attendance and every overlap in evidence.overlaps {
    is_pair = overlap.first != overlap.second
      and max(overlap.first, overlap.second) < evidence.registers.size
    if is_pair { people <= attendance - overlap.least }
  }
}

// Always taking the register with the most known repeats next takes off as many as any order could.
// This is Hunter's bound, with Prim's way of finding the heaviest spanning tree.
fn plan_steps(evidence: Evidence) -> List<Step> {
  claim every at in 0..evidence.registers.size {
    any step in result { step.register == at }
  }

  claim every i, step in result { can_follow(evidence, result[..i], step) }
  claim every i, step in result { wastes_nothing(evidence, result[..i], step) }

  var steps = List<Step>()
  while next_step(evidence, steps) is some(step) { steps.push(step) }

  steps
}

fn next_step(evidence: Evidence, before: [Step]) -> Step? {
  claim match result {
    some(step) => can_follow(evidence, before, step) and wastes_nothing(evidence, before, step)
    none => every at in 0..evidence.registers.size {
      any step in before { step.register == at }
    }
  }

  var best: Step? = none
  for at in 0..evidence.registers.size {
    if before.any(step => step.register == at) { continue }
    step = step_for(evidence, before, at)
    if best is some(other) and other.rank() >= step.rank() { continue }
    best = step
  }

  best
}

// Larger registers win ties, which makes the working easier to follow.
fn Step.rank(self) -> (Int, Int) { (@repeats, @attendance) }

fn step_for(evidence: Evidence, before: [Step], register: Size) -> Step {
  require register < evidence.registers.size
  claim result.register == register and can_follow(evidence, before, result)
  claim result.repeats >= 0
  claim every other in before {
    result.repeats >= evidence.least_shared(other.register, register)
  }

  var step = Step { register, attendance: evidence.registers[register].attendance() }
  for other in before {
    repeats = evidence.least_shared(other.register, register)
    if repeats > step.repeats { step = Step { ..step, repeats, earlier: other.register } }
  }

  step
}

spec fn can_follow(evidence: Evidence, before: [Step], step: Step) -> Bool {
  step.register < evidence.registers.size
    and step.attendance == evidence.registers[step.register].lines.sum(line => line.people)
    and (step.repeats == 0 or any other in before {
      step.repeats == evidence.least_shared(other.register, step.register)
    })
}

// The step is for a register that has had none, and takes off the most repeats that are known.
spec fn wastes_nothing(evidence: Evidence, before: [Step], step: Step) -> Bool {
  step.repeats >= 0 and every other in before {
    other.register != step.register
      and step.repeats >= evidence.least_shared(other.register, step.register)
  }
}

spec fn is_on_any(person: Person, steps: [Step]) -> Bool {
  any step in steps { person.is_on(step.register) }
}

proof fn steps_count_everyone(crowd: [Person], evidence: Evidence, steps: [Step]) {
  require agrees(crowd, evidence)
  require every i, step in steps { can_follow(evidence, steps[..i], step) }
  claim crowd.count(person => is_on_any(person, steps)) <= steps.sum(step => step.added())

  last = steps.last() else return
  before = steps[..steps.size - 1]
  steps_count_everyone(crowd, evidence, before)
  lines_add_up(crowd, last.register, evidence.registers[last.register].lines, anyone)
  prove crowd.count(person => person.is_on(last.register)) == last.attendance

  // The repeats that the last step takes off really were counted by an earlier one.
  prove crowd.count(person => is_on_any(person, before) and person.is_on(last.register))
    >= last.repeats
}

proof fn steps_take_off_repeats(evidence: Evidence, steps: [Step]) {
  require every at in 0..evidence.registers.size {
    any step in steps { step.register == at }
  }

  require every i, step in steps { can_follow(evidence, steps[..i], step) }
  require every i, step in steps { wastes_nothing(evidence, steps[..i], step) }
  claim takes_off_repeats(steps.sum(step => step.attendance - step.repeats), evidence)

  steps_add_registers_once(evidence, steps)
  prove steps.sum(step => step.attendance)
    == range_list(0, evidence.registers.size).sum(at => counted_at(evidence, at))
  prove steps.sum(step => step.attendance)
    == evidence.registers.sum(it => it.lines.sum(line => line.people))

  // Whichever of two registers comes later takes off their repeats.
  prove every later in 0..steps.size {
    every earlier in 0..later {
      every overlap in evidence.overlaps {
        if overlap.joins(steps[earlier].register, steps[later].register) {
          steps[later].repeats >= overlap.least
        }
      }
    }
  }

  prove every step in steps { step.repeats <= steps.sum(it => it.repeats) }
  prove steps.sum(step => step.attendance - step.repeats)
    == steps.sum(step => step.attendance) - steps.sum(it => it.repeats)
  prove every overlap in evidence.overlaps {
    if overlap.first != overlap.second
        and max(overlap.first, overlap.second) < evidence.registers.size {
      overlap.least <= steps.sum(it => it.repeats)
    }
  } by {
    a = steps.find_where(step => step.register == overlap.first) else 0
    b = steps.find_where(step => step.register == overlap.second) else 0
    prove steps[a].register == overlap.first and steps[b].register == overlap.second
    prove overlap.least <= steps[max(a, b)].repeats
  }
}

proof fn steps_add_registers_once(evidence: Evidence, steps: [Step]) {
  require steps.all_distinct(step => step.register)
  require every step in steps {
    step.register < evidence.registers.size
      and step.attendance == counted_at(evidence, step.register)
  }

  claim steps.sum(step => step.attendance)
    == range_list(0, evidence.registers.size)
      .sum(at => if steps.any(step => step.register == at) { counted_at(evidence, at) } else { 0 })

  last = steps.last() else return
  before = steps[..steps.size - 1]
  steps_add_registers_once(evidence, before)
  sum_differs_at(
    range_list(0, evidence.registers.size),
    last.register,
    at => if steps.any(step => step.register == at) { counted_at(evidence, at) } else { 0 },
    at => if before.any(step => step.register == at) { counted_at(evidence, at) } else { 0 },
  )
}

spec fn counted_at(evidence: Evidence, at: Int) -> Int {
  if 0 <= at < evidence.registers.size {
    evidence.registers[at].lines.sum(line => line.people)
  } else {
    0
  }
}
