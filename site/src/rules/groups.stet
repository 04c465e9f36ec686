// An argument for a lower bound. It names some groups of people, adds them up, and takes off
// everyone who could be in two of them. This is Bonferroni's inequality. It holds for any choice
// of groups, so the search that picks them needs no proof.
import ./crowd { Person, agrees, lines_add_up, on_both }
import ./evidence { Evidence }
import ./register { Kind }

// Those on one register who are certainly of one kind, such as the girls under five at a clinic.
pub data Group { register: Size, kind: Kind }

pub fn Group.size_in(self, evidence: Evidence) -> Int {
  claim every crowd: List<Person> {
    if agrees(crowd, evidence) {
      result == crowd.count(person => is_in(person, evidence, self))
    }
  } by {
    lines_add_up(crowd, @register, evidence.registers[@register].lines, @kind)
  }

  evidence.registers[@register].count(@kind)
}

// How many different people the groups must hold. They're all of one kind.
pub fn fewest_in(evidence: Evidence, groups: [Group], kind: Kind) -> Int {
  proved require every group in groups { kind.includes(group.kind) }
  claim every crowd: List<Person> {
    if agrees(crowd, evidence) {
      result <= crowd.count(person => person.is_of(kind))
        and result <= crowd.count(person => person.is_known_as(evidence, kind))
    }
  }

  claim every crowd: List<Person> {
    if agrees(crowd, evidence) {
      result <= crowd.count(person => is_in_any(person, evidence, groups))
    }
  }

  var fewest = 0
  for at, group in groups {
    invariant every crowd: List<Person> {
      if agrees(crowd, evidence) {
        fewest <= crowd.count(person => is_in_any(person, evidence, groups[..at]))
      }
    }

    fewest += fewest_added(evidence, groups[..at], group)
  }

  fewest
}

// How many of a group can't be in any of the earlier ones.
pub fn fewest_added(evidence: Evidence, earlier: [Group], group: Group) -> Int {
  claim every crowd: List<Person> {
    if agrees(crowd, evidence) { result <= added(crowd, evidence, earlier, group) }
  }

  var fewest = group.size_in(evidence)
  for at, other in earlier {
    invariant every crowd: List<Person> {
      if agrees(crowd, evidence) { fewest <= added(crowd, evidence, earlier[..at], group) }
    }

    fewest -= most_in_both(evidence, other, group)
  }

  fewest
}

// The most people who could be in both groups.
pub fn most_in_both(evidence: Evidence, a: Group, b: Group) -> Int {
  claim every crowd: List<Person> {
    if agrees(crowd, evidence) {
      crowd.count(person => is_in(person, evidence, a) and is_in(person, evidence, b)) <= result
    }
  }

  kind = a.kind.shared_with(b.kind) else return 0

  // A person is on just one line of a register, so there its own counts tell how many are in both.
  if a.register == b.register {
    return Group { register: a.register, kind }.size_in(evidence)
  }

  evidence.most_shared(a.register, b.register, min(a.size_in(evidence), b.size_in(evidence)))
}

spec fn is_in(person: Person, evidence: Evidence, group: Group) -> Bool {
  group.register < evidence.registers.size
    and person.is_listed(group.register, evidence.registers[group.register].lines, group.kind)
}

pub spec fn is_in_any(person: Person, evidence: Evidence, groups: [Group]) -> Bool {
  any group in groups { is_in(person, evidence, group) }
}

spec fn added(crowd: [Person], evidence: Evidence, earlier: [Group], group: Group) -> Int {
  crowd.count(person => is_in(person, evidence, group) and not is_in_any(person, evidence, earlier))
}
