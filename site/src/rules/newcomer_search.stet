// Looks for groups that show how many people were new. As with search.stet, nothing here is
// trusted.
import ./evidence { Evidence, Overlap }
import ./groups { Group }
import ./register { Register, anyone }
import ./search { choose_groups }
import ./year_search { kept_apart_from }

// Some choices of groups on the registers of `now`, which may hold more people than the `earlier`
// registers can account for. Each whole register is one, so that any fact about it counts in full.
pub fn groups_that_may_be_new(
  evidence: Evidence,
  earlier: [Size],
  now: [Size],
) -> List<List<Group>> {
  var choices: List<List<Group>> = [groups_that_outnumber(evidence, earlier, now)]
  alike = earlier.filter(it => not kept_apart_from(evidence, it).any(other => now.has(other)))
  if alike.size < earlier.size { choices.push(groups_that_outnumber(evidence, alike, now)) }

  choices + now.map(register => [Group { register, kind: anyone }])
}

// The fewest are new if the earlier registers hold all different people, as though they were one.
// Beside that one, the search picks a group of now just where it shows more people.
fn groups_that_outnumber(evidence: Evidence, earlier: [Size], now: [Size]) -> List<Group> {
  lines = earlier.flat_map(at => evidence.registers[at].lines)
  side_by_side = Evidence {
    ..evidence,
    registers: now.map(at => evidence.registers[at]) + [Register { activity: 0, lines }],
    overlaps: evidence.overlaps.filter_map(it => Overlap {
      ..it,
      first: try now.find(it.first),
      second: try now.find(it.second),
    }),
  }

  choose_groups(side_by_side, anyone)
    .filter_map(group => Group { ..group, register: try now.get(group.register) })
}
