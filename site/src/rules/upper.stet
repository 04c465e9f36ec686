// The most people that a village's activities could have reached.
import ./crowd { Person, agrees, lines_add_up, on_both }
import ./evidence { Evidence }
import ./register { anyone }

// The registers are taken in turn, and everyone on each is assumed to be new, apart from the
// `repeats` who are known to be on the `earlier` one.
pub data Step { register: Size, attendance: Int, repeats: Int = 0, earlier: Size? = none }

pub data Upper { people: Int, steps: List<Step> }

pub fn Step.newcomers(self) -> Int { @attendance - @repeats }

pub fn upper_bound(evidence: Evidence) -> Upper {
  claim result.people <= evidence.population
  claim every crowd: List<Person> {
    if agrees(crowd, evidence) { crowd.size <= result.people }
  }

  steps = plan_steps(evidence)
  prove every crowd: List<Person> {
    if agrees(crowd, evidence) { crowd.size <= steps.sum(step => step.newcomers()) }
  } by {
    steps_count_everyone(crowd, evidence, steps)
  }

  Upper { people: min(steps.sum(step => step.newcomers()), evidence.population), steps }
}

// Always taking the register with the most known repeats next takes off as many as any order could.
// This is Hunter's bound, with Prim's way of finding the heaviest spanning tree.
fn plan_steps(evidence: Evidence) -> List<Step> {
  claim every at in 0..evidence.registers.size {
    any step in result { step.register == at }
  }

  claim every i, step in result { can_follow(evidence, result[..i], step) }

  var steps = List<Step>()
  while next_step(evidence, steps) is some(step) { steps.push(step) }

  steps
}

fn next_step(evidence: Evidence, before: [Step]) -> Step? {
  claim match result {
    some(step) => can_follow(evidence, before, step)
    none => every at in 0..evidence.registers.size {
      any step in before { step.register == at }
    }
  }

  var best: Step? = none
  for at in 0..evidence.registers.size {
    if before.any(step => step.register == at) { continue }
    step = step_for(evidence, before, at)
    if best is some(other) and other.rank() >= step.rank() { continue }
    best = step
  }

  best
}

// Larger registers win ties, which makes the working easier to follow.
fn Step.rank(self) -> (Int, Int) { (@repeats, @attendance) }

fn step_for(evidence: Evidence, before: [Step], register: Size) -> Step {
  require register < evidence.registers.size
  claim result.register == register and can_follow(evidence, before, result)

  var step = Step { register, attendance: evidence.registers[register].attendance() }
  for other in before {
    repeats = evidence.least_shared(other.register, register)
    if repeats > step.repeats { step = Step { ..step, repeats, earlier: other.register } }
  }

  step
}

spec fn can_follow(evidence: Evidence, before: [Step], step: Step) -> Bool {
  step.register < evidence.registers.size
    and step.attendance == evidence.registers[step.register].lines.sum(line => line.people)
    and (step.repeats == 0 or any other in before {
      step.repeats == evidence.least_shared(other.register, step.register)
    })
}

spec fn is_on_any(person: Person, steps: [Step]) -> Bool {
  any step in steps { person.is_on(step.register) }
}

proof fn steps_count_everyone(crowd: [Person], evidence: Evidence, steps: [Step]) {
  require agrees(crowd, evidence)
  require every i, step in steps { can_follow(evidence, steps[..i], step) }
  claim crowd.count(person => is_on_any(person, steps)) <= steps.sum(step => step.newcomers())

  last = steps.last() else return
  before = steps[..steps.size - 1]
  steps_count_everyone(crowd, evidence, before)
  lines_add_up(crowd, last.register, evidence.registers[last.register].lines, anyone)
  prove crowd.count(person => person.is_on(last.register)) == last.attendance

  // The repeats that the last step takes off really were counted by an earlier one.
  prove crowd.count(person => is_on_any(person, before) and person.is_on(last.register))
    >= last.repeats
}
