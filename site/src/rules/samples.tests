// Evidence for tests, either written out or counted from a made-up crowd.
import ./ages { Ages, read_bands }
import ./changes { add_activity, add_fact, add_village, set_count }
import ./evidence { Evidence, Overlap }
import ./form { Fact, Form }
import ./register { Headcount, Line, Register, Sex }

// A blank band is an unknown age.
pub fn line(people: Headcount, sex: Sex = :unknown, band: Str = "") -> Line {
  Line { sex, ages: read_bands(band).first(), people }
}

pub fn village(
  population: Headcount,
  registers: [List<Line>],
  overlaps: [Overlap] = [],
) -> Evidence {
  Evidence {
    population,
    registers: List.filled_by(registers.size, at => Register {
      activity: at,
      lines: registers[at],
    }),
    overlaps,
  }
}

pub fn overlap(first: Size, second: Size, least: Int = 0, most: Int = 9999) -> Overlap {
  Overlap { first, second, least, most }
}

// Everyone's sex was recorded, but the fact doesn't say of which sex the repeats are.
pub fn fifty_came_to_both() -> Form {
  var form = Form()
  ridge = add_village(edit form, "Ridge", 500)
  ids = ["Clinic", "Talk"].map(name => add_activity(edit form, name, read_bands("18-59")))
  for id in ids {
    for sex in [Sex.female, Sex.male] { set_count(edit form, ridge, id, line(50, sex, "18-59")) }
  }

  fact = Fact { share: :exactly, people: 50, first: ids[0], second: ids[1], village: ridge }
  add_fact(edit form, fact)
  form
}

// Four activities, whose bands cross each other.
const schemes: List<Text> = ["0-4, 5-17, 18-59, 60+", "0-14, 15-24, 25+", "0-17, 18+", "0-4, 5+"]
const sample_ages = [2, 9, 16, 20, 40, 70]

// A quarter's position in a full year, so Q1's is 0.
pub type QuarterAt = Int where 0 <= it < 4

// The position of one of a survey's four registers.
pub type RegisterAt = Int where 0 <= it < 4

// A number of people that's small enough for a model to try every case.
pub type Few = Int where 0 <= it < 4

// By how many people a count of repeats may be out.
pub type Doubt = Int where 0 <= it < 4

pub type Sixth = Int where 0 <= it < 6
pub type Visit = absent | counted | without_age | without_sex | without_either
pub data Villager { is_female: Bool, age_choice: Sixth, visits: [Visit; 4] }

// Someone compared two registers, and was unsure of the result by `doubt` either way.
pub data Comparison { first: RegisterAt, second: RegisterAt, doubt: Doubt }

pub fn Villager.age(self) -> Int { sample_ages[@age_choice] }

pub fn Villager.came(self) -> Bool { @visits.any(visit => visit != :absent) }

// What an honest field officer would write down about these villagers.
pub fn survey(villagers: [Villager], comparisons: [Comparison]) -> Evidence {
  overlaps = comparisons.map(pair => {
    both =
      villagers.count(it => it.visits[pair.first] != :absent and it.visits[pair.second] != :absent)
    overlap(pair.first, pair.second, least: max(0, both - pair.doubt), most: both + pair.doubt)
  })

  village(villagers.size, List.filled_by(4, activity => tally(villagers, activity)), overlaps)
}

fn tally(villagers: [Villager], activity: Int) -> List<Line> {
  bands = read_bands(schemes[activity])
  var boxes = Map<(Sex, Ages?), Int>()
  for villager in villagers {
    visit = villager.visits[activity]
    if visit == :absent { continue }
    var sex: Sex = if villager.is_female { :female } else { :male }
    var band: Ages? = bands.first_where(it => it.from <= villager.age() < it.until)
    if visit is :without_sex | :without_either { sex = :unknown }
    if visit is :without_age | :without_either { band = none }
    boxes.get_or_insert((sex, band), 0) += 1
  }

  boxes.map((box, people) => Line { sex: box.0, ages: box.1, people })
}
