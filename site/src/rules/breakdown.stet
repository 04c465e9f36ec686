// Totals broken down by age and sex. No count is ever shared out between bands by guesswork.
import ./ages { Ages, Bands, share_no_age, shared_bands }
import ./census { Census, could_be, has_anyone, recorded_among }
import ./crowd { Person }
import ./evidence { Evidence }
import ./form { Form, Village }
import ./lower { lower_bound_among }
import ./reach { Reach, says_the_same }
import ./register { Kind, Line, Sex, people_where, recorded_as }

pub fn all_lines(form: Form) -> List<Line> {
  claim result == form.villages.flat_map(village => village.registers.flat_map(it => it.lines))
  claim result.sum(line => line.people)
    == form.villages.sum(village => village.registers.sum(it => it.lines.sum(line => line.people)))

  var lines = List<Line>()
  for village in form.villages {
    for register in village.registers { lines.extend(register.lines) }
  }

  lines
}

// The finest bands that cut through no count.
pub fn fitted_bands(form: Form) -> Bands {
  shared_bands(all_lines(form).filter(line => line.people > 0).filter_map(line => line.ages))
}

pub fn report_bands(form: Form) -> Bands { form.report_bands else fitted_bands(form) }

pub data BySex { female: Int, male: Int, unknown: Int }

pub fn BySex.total(self) -> Int { @female + @male + @unknown }

// There's a row for each band. Then comes one for counts that fit in no single band, and last one
// for unknown ages.
pub fn attendance_by_age(lines: [Line], bands: Bands) -> List<BySex> {
  claim result.size == bands.size + 2
  claim result.sum(row => row.female + row.male + row.unknown) == lines.sum(line => line.people)
  claim result.sum(row => row.female) == lines.sum(line => people_of(line, :female))
  claim result.sum(row => row.male) == lines.sum(line => people_of(line, :male))

  // The last row has everyone of unknown age, and nobody else.
  claim size_of(result[bands.size + 1])
    == lines.sum(line => if line.ages is none { line.people } else { 0 })

  // A band never has more people than are known to be of its ages.
  claim every at, band in bands {
    size_of(result[at]) <= lines.sum(line => if line.is_within(band) { line.people } else { 0 })
  }

  // And it has all of them, each under their own sex.
  claim every sex: Sex {
    are_rows_of(lines, bands, sex, result.map(row => row.of(sex)))
  }

  proof share_no_age(bands)
  var rows = List.filled(bands.size + 2, BySex { female: 0, male: 0, unknown: 0 })
  for done, line in lines {
    invariant rows.size == bands.size + 2
    invariant every sex: Sex {
      are_rows_of(lines[..done], bands, sex, rows.map(row => row.of(sex)))
    }

    edit row = rows[row_for(line, bands)]
    match line.sex {
      :female => row.female += line.people
      :male => row.male += line.people
      :unknown => row.unknown += line.people
    }
  }

  rows
}

fn row_for(line: Line, bands: [Ages]) -> Int {
  ages = line.ages else return bands.size + 1
  bands.find_where(band => band.contains(ages)) else bands.size
}

spec fn people_of(line: Line, sex: Sex) -> Int {
  if line.sex == sex { line.people } else { 0 }
}

spec fn size_of(row: BySex) -> Int { row.female + row.male + row.unknown }

pub spec fn BySex.of(self, sex: Sex) -> Int {
  match sex {
    :female => @female
    :male => @male
    :unknown => @unknown
  }
}

// Whether each count of one sex is in the row where it belongs.
pub spec fn are_rows_of(lines: [Line], bands: [Ages], sex: Sex, rows: [Int]) -> Bool {
  rows.size == bands.size + 2
    and (every at, band in bands {
      rows[at] == people_where(lines, sex, it => it.is_within(band))
    })
    and rows[bands.size] == people_where(
      lines,
      sex,
      it => it.ages is not none and not bands.any(band => it.is_within(band)),
    )
    and rows[bands.size + 1] == people_where(lines, sex, it => it.ages is none)
}

// How many people are certainly of each kind, and how many more can't be placed.
pub data Split { known: List<Int>, unknown: Int }

// Breaks down the lower bound. No person may be of two of the kinds.
pub fn people_by(reach: Reach, kinds: [Kind]) -> Split {
  claim result.known.size == kinds.size
  claim result.known.sum() + result.unknown == reach.lower
  claim result.unknown >= 0 and every people in result.known { people >= 0 }

  claim every form: Form {
    if reach.is_of(form) {
      every at, kind in kinds { is_fair_share(result.known[at], kind, form) }
    }
  }

  var known = List<Int>(), unknown = reach.lower
  for kind in kinds {
    people = certainly_of(reach, kind)
    if people > unknown { panic("the search for the total tries these kinds too") }
    known.push(people)
    unknown -= people
  }

  Split { known, unknown }
}

// Whether a kind of person can be given this much of the lower bound.
pub spec fn is_fair_share(people: Int, kind: Kind, form: Form) -> Bool {
  is_no_guess(people, kind, form) and has_all_recorded(people, kind, form)
}

// Whatever the unrecorded ages and sexes really are, at least this many people are of the kind, and
// were recorded as such.
pub spec fn is_no_guess(people: Int, kind: Kind, form: Form) -> Bool {
  every census: Census {
    if census.bears_out(form) {
      people <= census.count(form, kind) and people <= census.count_recorded(form, kind)
    }
  }
}

// No one activity recorded more people of the kind than this.
pub spec fn has_all_recorded(people: Int, kind: Kind, form: Form) -> Bool {
  every activity in form.activities {
    people >= form.villages.sum(village => recorded_as(village.lines_at(activity.id), kind))
  }
}

// The villages' lower bounds for one kind of person, added up.
fn certainly_of(reach: Reach, kind: Kind) -> Int {
  claim result >= 0
  claim every form: Form {
    if reach.is_of(form) {
      is_no_guess(result, kind, form) and has_all_recorded(result, kind, form)
    }
  }

  var certain = 0
  for done, place in reach.places {
    invariant every form: Form {
      every census: Census {
        if reach.is_of(form) and census.bears_out(form) {
          certain <= form.villages.filter(has_anyone)[..done]
            .sum(village => census.crowd_in(village.id).count(person => person.is_of(kind)))
        }
      }
    }

    invariant every form: Form {
      every census: Census {
        if reach.is_of(form) and census.bears_out(form) {
          certain <= form.villages.filter(has_anyone)[..done]
            .sum(village => recorded_among(census.crowd_in(village.id), form, village, kind))
        }
      }
    }

    invariant every form: Form {
      if reach.is_of(form) {
        every activity in form.activities {
          certain >= form.villages.filter(has_anyone)[..done]
            .sum(village => recorded_as(village.lines_at(activity.id), kind))
        }
      }
    }

    certain += certainly_in(place.bounds.evidence, kind)
  }

  certain
}

// The same for one village.
fn certainly_in(evidence: Evidence, kind: Kind) -> Int {
  claim every form: Form {
    every village: Village {
      every crowd: List<Person> {
        if says_the_same(evidence, form, village) and could_be(crowd, form, village) {
          result <= recorded_among(crowd, form, village, kind)
        }
      }
    }
  }

  lower_bound_among(evidence, kind).people
}
