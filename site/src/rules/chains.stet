// Repeats that follow from a chain of facts. If 40 people at a talk came to a meal, and all but 10
// at the meal came to a fair, then 30 were at both the talk and the fair.
import ./crowd { Person, agrees, on_both, registers_add_up }
import ./evidence { Evidence }

// For each register, how many people must be on both it and the one at `start`.
pub fn chained_repeats(evidence: Evidence, start: Size) -> List<Int> {
  claim result.size == evidence.registers.size and are_shared(evidence, start, result)

  var shared = List.filled(evidence.registers.size, 0)
  shared[start] = evidence.registers[start].attendance()
  prove every crowd: List<Person> {
    if agrees(crowd, evidence) { shared[start] <= on_both(crowd, start, start) }
  } by {
    registers_add_up(crowd, evidence)
  }

  // Each round follows one more link, and no chain needs to pass a register twice.
  for _ in 1..evidence.registers.size {
    before = copy shared
    for overlap in evidence.overlaps {
      follow(evidence, start, edit shared, overlap.first, overlap.second, overlap.least)
      follow(evidence, start, edit shared, overlap.second, overlap.first, overlap.least)
    }

    if shared == before { break }
  }

  shared
}

// At least `least` of those on `from` are on `to`, so only the others can drop out of the chain.
fn follow(
  evidence: Evidence,
  start: Size,
  edit shared: List<Int>,
  from: Size,
  to: Size,
  least: Int,
) {
  proved require shared.size == evidence.registers.size and are_shared(evidence, start, shared)
  proved require every crowd: List<Person> {
    if agrees(crowd, evidence) { least <= on_both(crowd, from, to) }
  }

  claim shared.size == evidence.registers.size and are_shared(evidence, start, shared)

  followed = shared[from] - (evidence.registers[from].attendance() - least)
  prove every crowd: List<Person> {
    if agrees(crowd, evidence) { followed <= on_both(crowd, start, to) }
  } by {
    registers_add_up(crowd, evidence)
  }

  shared[to] = max(shared[to], followed)
}

pub spec fn are_shared(evidence: Evidence, start: Int, shared: [Int]) -> Bool {
  every crowd: List<Person> {
    if agrees(crowd, evidence) {
      every at, people in shared { people <= on_both(crowd, start, at) }
    }
  }
}
