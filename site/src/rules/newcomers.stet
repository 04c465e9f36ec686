// How many of those on some registers, `now`, are on none of some others, `earlier`. Registers are
// named by their positions. With none earlier, that's everyone on them.
import ./chains { are_shared, chained_repeats }
import ./crowd { Person, agrees }
import ./evidence { Evidence }

pub spec fn is_on_any(person: Person, registers: [Size]) -> Bool {
  any register in registers { person.is_on(register) }
}

pub spec fn new_among(crowd: [Person], earlier: [Size], now: [Size]) -> Int {
  crowd.count(person => is_on_any(person, now) and not is_on_any(person, earlier))
}

// The evidence, with how many people must be on each pair of its registers.
pub type Turnout { evidence: Evidence, shared: List<List<Int>> }
  claim every at, row in @shared { are_shared(@evidence, at, row) }

pub fn Turnout.of(evidence: Evidence) -> Turnout {
  claim identical(result.evidence, evidence)

  shared = List.filled_by(evidence.registers.size, at => chained_repeats(evidence, at))
  Turnout { evidence, shared }
}

// This is Hunter's bound, as in upper.stet, but it starts with the earlier registers counted.
pub fn Turnout.most_new(self, earlier: [Size], now: [Size]) -> Int {
  claim every crowd: List<Person> {
    if agrees(crowd, @evidence) { new_among(crowd, earlier, now) <= result }
  }

  var done: List<Size> = earlier, most = 0
  while now.filter(it => not done.has(it)).max_by(it => @repeats(done, it)) is some(next) {
    most += @most_added(done, next)
    done.push(next)
  }

  most
}

// How many on a register could be on none of the others.
fn Turnout.most_added(self, others: [Size], register: Size) -> Int {
  @evidence.registers[register].attendance() - @repeats(others, register)
}

fn Turnout.repeats(self, others: [Size], register: Size) -> Int {
  others.map(other => @shared[register][other]).max() else 0
}
