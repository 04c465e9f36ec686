// Choices of groups for a lower bound, and the ways of making one that the searches share.
import ./ages { Ages }
import ./evidence { Evidence }
import ./groups { Group, most_in_both }
import ./register { Kind }

// Some groups, and how many different people they must hold.
pub data Choice { people: Int = 0, groups: List<Group> = [] }

pub fn Choice.plus(self, other: Choice) -> Choice {
  Choice { people: @people + other.people, groups: @groups + other.groups }
}

// Cutting tries far more pairs than it keeps, so this joins them only if they're better.
pub fn Choice.loses_to(self, a: Choice, b: Choice) -> Bool {
  (a.people + b.people, -a.groups.size - b.groups.size) > (@people, -@groups.size)
}

// A tie goes to the shorter argument, which is the easier one to read.
pub fn Choice.keep_better(edit self, take other: Choice) {
  if (other.people, -other.groups.size) > (@people, -@groups.size) { self = other }
}

// The choice for the ages from cuts[start] to cuts[end] is at [end][start].
pub type Stretches = List<List<Choice>>

// A group that hasn't been chosen, and how many people it must add.
data Offer { group: Group, added: Int }

// Keeps adding the group that must add the most people, until none adds any.
pub fn grow_from(evidence: Evidence, first: Group, candidates: [Group]) -> Choice {
  var choice = Choice { people: first.size_in(evidence), groups: [first] }

  // With no fact to go on, this would find nothing that cutting by age and sex doesn't.
  if not evidence.overlaps.any(it => it.first == first.register or it.second == first.register) {
    return choice
  }

  var offers = candidates.map(group => Offer { group, added: group.size_in(evidence) })
  var newest = copy first
  loop {
    for edit offer in offers { offer.added -= most_in_both(evidence, newest, offer.group) }

    offers.retain(offer => offer.added > 0 and offer.group != newest)
    best = offers.max_by(offer => offer.added) else return choice
    choice = choice.plus(Choice { people: best.added, groups: [best.group] })
    newest = best.group
  }
}

// A register's people of one kind, described as narrowly as their lines allow, or none if it has
// none.
pub fn narrowest_group(evidence: Evidence, register: Size, kind: Kind) -> Group? {
  lines = evidence.registers[register].lines.filter(line => line.people > 0 and kind.covers(line))
  sex = (try lines.first()).sex
  bands = lines.map(line => line.ages else evidence.all_ages())
  ages = Ages {
    from: try bands.map(it => it.from).min(),
    until: try bands.map(it => it.until).max(),
  }

  is_one_sex = sex != :unknown and lines.all(line => line.sex == sex)
  Group {
    register,
    kind: Kind {
      sex: if is_one_sex { sex } else { none },
      ages: if ages == evidence.all_ages() { kind.ages } else { ages },
    },
  }
}
