// What the bounds are bounds on. Nobody has a list of the real people who came, so the page never
// runs this file. The proofs use it to speak of every list that would agree with the evidence.
import ./ages { no_limit_in_quarters }
import ./evidence { Evidence }
import ./register { Kind, Line, Sex, anyone }

// `lines` has each register that the person is on, by its position, and their line in it.
pub data Person { sex: Sex, age: Int, lines: Map<Int, Int> } where 0 <= age < no_limit_in_quarters

pub spec fn Person.is_on(self, register: Int) -> Bool { @lines.has(register) }

pub spec fn Person.line_on(self, register: Int, lines: [Line]) -> Line? {
  at = @lines.get(register) else return none
  if 0 <= at < lines.size { lines[at] } else { none }
}

pub spec fn Person.is_of(self, kind: Kind) -> Bool {
  (kind.sex is none or kind.sex == @sex)
    and if kind.ages is some(ages) { ages.from <= @age < ages.until } else { true }
}

pub spec fn Person.fits(self, line: Line) -> Bool {
  (line.sex == :unknown or line.sex == @sex)
    and if line.ages is some(ages) { ages.from <= @age < ages.until } else { true }
}

// Whether each line of a register counts just the people who are on it, and describes them truly.
pub spec fn is_counted(crowd: [Person], register: Int, lines: [Line]) -> Bool {
  (every at, line in lines {
    crowd.count(person => person.lines.get(register) == at) == line.people
  })
    and every person in crowd {
      if person.lines.get(register) is some(at) { 0 <= at < lines.size and person.fits(lines[at]) }
    }
}

pub spec fn on_both(crowd: [Person], a: Int, b: Int) -> Int {
  crowd.count(person => person.is_on(a) and person.is_on(b))
}

// Whether these could be the different people who were reached in the village.
pub spec fn agrees(crowd: [Person], evidence: Evidence) -> Bool {
  crowd.size <= evidence.population
    and (every person in crowd {
      any at in 0..evidence.registers.size { person.is_on(at) }
    })
    and (every at, register in evidence.registers { is_counted(crowd, at, register.lines) })
    and every overlap in evidence.overlaps {
      overlap.least <= on_both(crowd, overlap.first, overlap.second) <= overlap.most
    }
}

// Whether the person is on one of these lines, and that line is of this kind.
pub spec fn Person.is_listed(self, register: Int, lines: [Line], kind: Kind) -> Bool {
  at = @lines.get(register) else return false
  0 <= at < lines.size and kind.covers(lines[at])
}

// Whether some register records the person as being of this kind.
pub spec fn Person.is_known_as(self, evidence: Evidence, kind: Kind) -> Bool {
  any at, register in evidence.registers { @is_listed(at, register.lines, kind) }
}

// Adding up some of a register's lines gives the number of people who are on those lines.
pub proof fn lines_add_up(crowd: [Person], register: Int, lines: [Line], kind: Kind) {
  require every at, line in lines {
    crowd.count(person => person.lines.get(register) == at) == line.people
  }

  claim crowd.count(person => person.is_listed(register, lines, kind))
    == lines.sum(line => if kind.covers(line) { line.people } else { 0 })

  if lines.size > 0 { lines_add_up(crowd, register, lines[..lines.size - 1], kind) }
}

// Adding up all of a register's lines gives the number of people who are on it.
pub proof fn register_adds_up(crowd: [Person], register: Int, lines: [Line]) {
  require is_counted(crowd, register, lines)
  claim crowd.count(person => person.is_on(register)) == lines.sum(line => line.people)

  lines_add_up(crowd, register, lines, anyone)
}

pub proof fn registers_add_up(crowd: [Person], evidence: Evidence) {
  require agrees(crowd, evidence)
  claim every at, register in evidence.registers {
    crowd.count(person => person.is_on(at)) == register.lines.sum(line => line.people)
  } by {
    register_adds_up(crowd, at, register.lines)
  }
}

// Those who are on either of two registers agree with the evidence that has only those two.
pub proof fn pair_agrees(
  crowd: List<Person>,
  evidence: Evidence,
  first: Size,
  second: Size,
  pair: Evidence,
) {
  require agrees(crowd, evidence)
  require first < evidence.registers.size and second < evidence.registers.size
  require pair.registers == [evidence.registers[first], evidence.registers[second]]
  require pair.population == evidence.population and pair.overlaps.size == 0
  claim any few: List<Person> {
    agrees(few, pair) and few.size == crowd.count(it => it.is_on(first) or it.is_on(second))
  }

  chosen = crowd.filter(it => it.is_on(first) or it.is_on(second))
  few = chosen.map(it => seen_in_pair(it, first, second))
  prove is_counted(few, 0, pair.registers[0].lines)
  prove is_counted(few, 1, pair.registers[1].lines)
}

// The same person, with two of the registers numbered 0 and 1.
fn seen_in_pair(person: Person, first: Size, second: Size) -> Person {
  claim never panics
  claim result.sex == person.sex and result.age == person.age
  claim result.lines.get(0) == person.lines.get(first)
  claim result.lines.get(1) == person.lines.get(second)

  var lines = Map<Int, Int>()
  if person.lines.get(first) is some(at) { lines[0] = at }
  if person.lines.get(second) is some(at) { lines[1] = at }
  Person { ..person, lines }
}
