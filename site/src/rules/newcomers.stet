// How many of those on some registers, `now`, are on none of some others, `earlier`. Registers are
// named by their positions. With none earlier, that's everyone on them.
import ./chains { are_shared, chained_repeats }
import ./crowd { Person, agrees, registers_add_up }
import ./evidence { Evidence }
import ./groups { Group, fewest_in, is_in_any }
import ./newcomer_search { groups_that_may_be_new }
import ./register { Kind, Line, anyone }

pub spec fn is_on_any(person: Person, registers: [Size]) -> Bool {
  any register in registers { person.is_on(register) }
}

pub spec fn new_among(crowd: [Person], earlier: [Size], now: [Size]) -> Int {
  crowd.count(person => is_on_any(person, now) and not is_on_any(person, earlier))
}

// The evidence, with how many people must be on each pair of its registers.
pub type Turnout { pub readonly evidence: Evidence, shared: List<List<Int>> }
  claim every at, row in @shared { are_shared(@evidence, at, row) }

pub fn Turnout.of(evidence: Evidence) -> Turnout {
  claim identical(result.evidence, evidence)

  shared = List.filled_by(evidence.registers.size, at => chained_repeats(evidence, at))
  Turnout { evidence, shared }
}

// This is Hunter's bound, as in upper.stet, but it starts with the earlier registers counted.
pub fn Turnout.most_new(self, earlier: [Size], now: [Size]) -> Int {
  claim every crowd: List<Person> {
    if agrees(crowd, @evidence) { new_among(crowd, earlier, now) <= result }
  }

  var done: List<Size> = earlier, most = 0
  while now.filter(it => not done.has(it)).max_by(it => @repeats(done, it)) is some(next) {
    invariant every crowd: List<Person> {
      if agrees(crowd, @evidence) { new_among(crowd, earlier, done) <= most }
    }

    most += @most_added(done, next)
    done.push(next)
  }

  most
}

// Counts some groups on the registers of now, less all who could be on an earlier one. That holds
// for any groups, so the search that offers them needs no proof.
pub fn Turnout.fewest_new(self, earlier: [Size], now: [Size]) -> Int {
  claim result >= 0
  claim every crowd: List<Person> {
    if agrees(crowd, @evidence) { result <= new_among(crowd, earlier, now) }
  }

  // A register whose people all came to a larger one then adds nobody.
  largest_first = earlier.sorted_by(it => -@evidence.registers[it].attendance())
  var fewest = 0
  for offered in groups_that_may_be_new(@evidence, earlier, now) {
    groups = offered.filter(group => now.has(group.register))
    fewest = max(fewest, @fewest_new_in(groups, largest_first))
  }

  fewest
}

fn Turnout.fewest_new_in(self, groups: [Group], earlier: [Size]) -> Int {
  claim every crowd: List<Person> {
    if agrees(crowd, @evidence) { result <= @new_in_groups(crowd, groups, earlier) }
  }

  var fewest = fewest_in(@evidence, groups, anyone)
  for at, register in earlier {
    invariant every crowd: List<Person> {
      if agrees(crowd, @evidence) { fewest <= @new_in_groups(crowd, groups, earlier[..at]) }
    }

    if fewest <= 0 { return 0 }
    fewest -= min(@most_also_on(register, groups), @most_added(earlier[..at], register))
  }

  fewest
}

spec fn Turnout.new_in_groups(self, crowd: [Person], groups: [Group], earlier: [Size]) -> Int {
  crowd.count(person => is_in_any(person, @evidence, groups) and not is_on_any(person, earlier))
}

spec fn Turnout.also_on(self, crowd: [Person], register: Size, groups: [Group]) -> Int {
  crowd.count(person => is_in_any(person, @evidence, groups) and person.is_on(register))
}

// The most people in the groups who could be on this register too, by their kinds or by the facts.
fn Turnout.most_also_on(self, register: Size, groups: [Group]) -> Int {
  claim every crowd: List<Person> {
    if agrees(crowd, @evidence) { @also_on(crowd, register, groups) <= result }
  }

  var by_facts = 0
  for at, group in groups {
    invariant every crowd: List<Person> {
      if agrees(crowd, @evidence) { @also_on(crowd, register, groups[..at]) <= by_facts }
    }

    by_facts += @evidence.most_shared(register, group.register, @count_like(register, [group]))
  }

  min(by_facts, @count_like(register, groups))
}

// How many on a register are of an age and a sex that some group could have.
fn Turnout.count_like(self, register: Size, groups: [Group]) -> Int {
  claim every crowd: List<Person> {
    if agrees(crowd, @evidence) { @also_on(crowd, register, groups) <= result }
  }

  var people = 0
  for at, line in @evidence.registers[register].lines {
    invariant every crowd: List<Person> {
      if agrees(crowd, @evidence) {
        people >= crowd.count(
          it => is_in_any(it, @evidence, groups) and it.lines.get(register) is some(on) and on < at
        )
      }
    }

    if groups.any(group => could_have(group.kind, line)) { people += line.people }
  }

  people
}

fn could_have(kind: Kind, line: Line) -> Bool {
  claim every person: Person {
    if person.is_of(kind) and person.fits(line) { result }
  }

  recorded = Kind { sex: if line.sex == :unknown { none } else { line.sex }, ages: line.ages }
  kind.shared_with(recorded) is not none
}

// How many on a register could be on none of the others.
fn Turnout.most_added(self, others: [Size], register: Size) -> Int {
  claim every crowd: List<Person> {
    if agrees(crowd, @evidence) {
      crowd.count(person => person.is_on(register) and not is_on_any(person, others)) <= result
    }
  } by {
    registers_add_up(crowd, @evidence)
  }

  @evidence.registers[register].attendance() - @repeats(others, register)
}

fn Turnout.repeats(self, others: [Size], register: Size) -> Int {
  claim every crowd: List<Person> {
    if agrees(crowd, @evidence) {
      result <= crowd.count(person => person.is_on(register) and is_on_any(person, others))
    }
  }

  others.map(other => @shared[register][other]).max() else 0
}
