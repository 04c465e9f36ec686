// The fewest people that a village's activities could have reached.
import ./crowd { Person, agrees }
import ./evidence { Evidence }
import ./groups { Group, fewest_in }
import ./register { Kind, anyone }
import ./search { choose_groups }

// The bound, and the groups that show it.
pub data Lower { people: Int = 0, groups: List<Group> = [] }

pub fn lower_bound(evidence: Evidence) -> Lower {
  claim result.people >= 0
  claim every register in evidence.registers {
    result.people >= register.lines.sum(line => line.people)
  }

  claim every crowd: List<Person> {
    if agrees(crowd, evidence) { result.people <= crowd.size }
  }

  lower_bound_among(evidence, anyone)
}

// The same for one kind of person, such as women or children under five.
pub fn lower_bound_among(evidence: Evidence, kind: Kind) -> Lower {
  claim result.people >= 0
  claim every register in evidence.registers {
    result.people >= register.lines.sum(line => if kind.covers(line) { line.people } else { 0 })
  }

  claim every crowd: List<Person> {
    if agrees(crowd, evidence) {
      result.people <= crowd.count(person => person.is_of(kind))
        and result.people <= crowd.count(person => person.is_known_as(evidence, kind))
    }
  }

  var best = Lower {}
  for register in 0..evidence.registers.size {
    group = Group { register, kind }
    people = group.size_in(evidence)
    if people > best.people { best = Lower { people, groups: [group] } }
  }

  groups = choose_groups(evidence, kind).filter(group => kind.includes(group.kind))
  people = fewest_in(evidence, groups, kind)
  if people > best.people { Lower { people, groups } } else { best }
}
