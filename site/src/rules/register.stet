// A register is the count that was taken at one activity in one village.
import json { Json }
import ./ages { Ages }

// The limit is more than everyone alive.
pub type Headcount = Int where 0 <= it <= 10_000_000_000, "Enter a whole number of people."

pub table Sex | label: Str {
  female      | "Female"
  male        | "Male"
  unknown     | "Other or unknown"
}

// One box of a register. `ages` is none if they weren't recorded.
pub data Line { sex: Sex, ages: Ages?, people: Headcount }

// Whether everyone on the line is known to be of these ages.
pub spec fn Line.is_within(self, band: Ages) -> Bool {
  @ages is some(ages) and band.from <= ages.from and ages.until <= band.until
}

// How many people of one sex are on the chosen lines.
pub spec fn people_where(lines: [Line], sex: Sex, is_chosen: fn(Line) -> Bool) -> Int {
  lines.sum(line => if line.sex == sex and is_chosen(line) { line.people } else { 0 })
}

// The band that certainly holds everyone on the line, if there is one.
pub fn Line.band_among(self, bands: [Ages]) -> Ages? {
  claim if result is some(band) {
    bands.has(band) and @ages is some(ages) and band.contains(ages)
  }

  claim if result is none and @ages is some(ages) {
    every band in bands { not band.contains(ages) }
  }

  ages = try @ages
  bands.first_where(band => band.contains(ages))
}

// Each person is on just one of its lines.
pub data Register { activity: Int, lines: List<Line> }
Register is Json

// A kind of person, such as girls under five. A part that's none takes in everyone, even if
// it wasn't recorded for them. That's more than the ages "0+" do.
pub data Kind { sex: Sex? = none, ages: Ages? = none } where sex != some(:unknown)

pub const anyone = Kind {}

// Whether everyone on the line is certainly of this kind. What wasn't recorded is never assumed.
pub fn Kind.covers(self, line: Line) -> Bool {
  claim result == line.is_recorded_as(self)

  (@sex is none or @sex == line.sex) and @has_ages(line.ages)
}

pub spec fn Line.is_recorded_as(self, kind: Kind) -> Bool {
  (kind.sex is none or kind.sex == @sex)
    and if kind.ages is some(band) { @is_within(band) } else { true }
}

// How many people the lines record as being of this kind.
pub spec fn recorded_as(lines: [Line], kind: Kind) -> Int {
  lines.sum(line => if line.is_recorded_as(kind) { line.people } else { 0 })
}

pub fn Kind.includes(self, other: Kind) -> Bool {
  (@sex is none or @sex == other.sex) and @has_ages(other.ages)
}

fn Kind.has_ages(self, ages: Ages?) -> Bool {
  band = @ages else return true
  band.contains(ages else return false)
}

// The people who are of both kinds, if there can be any.
pub fn Kind.shared_with(self, other: Kind) -> Kind? {
  if @sex is not none and other.sex is not none and @sex != other.sex { return none }
  sex = if @sex is none { other.sex } else { @sex }
  a = @ages else return Kind { sex, ages: other.ages }
  b = other.ages else a
  if not a.meets(b) { return none }

  Kind { sex, ages: Ages { from: max(a.from, b.from), until: min(a.until, b.until) } }
}

pub fn Register.attendance(self) -> Int {
  claim result == @lines.sum(line => line.people) and result >= 0

  @lines.sum(line => line.people)
}

// How many of those who came are certainly of this kind.
pub fn Register.count(self, kind: Kind) -> Int {
  @lines.sum(line => if kind.covers(line) { line.people } else { 0 })
}
