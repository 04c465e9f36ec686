// Both bounds for one village over a year, or the reason why its quarters can't all be true.
import ./bounds { Bounds, Conflict }
import ./joining { join, loses_nobody }
import ./lives { Life, lives_agree, seasons_count_everyone }
import ./lower { lower_bound_among }
import ./register { Kind, Sex }
import ./year_evidence { Tie, YearEvidence }

// `joined` has what all the year's registers show together. The quarters' own bounds may say more,
// since each stops at its own population.
pub type YearBounds {
  pub readonly evidence: YearEvidence,
  pub readonly joined: Bounds,
  pub readonly attendance: Int,
  pub readonly lower: Int,
  pub readonly upper: Int,
}
  claim 0 <= @joined.lower.people <= @lower <= @upper <= @evidence.population
  claim loses_nobody(@evidence, @joined.evidence)
  claim every season in @evidence.seasons { @lower >= season.bounds.lower.people }
  claim @upper <= @evidence.seasons.sum(it => it.bounds.upper.people)
  claim every tie in @evidence.ties {
    @upper <= @evidence.seasons.sum(it => it.bounds.upper.people) - tie.least
  }
  claim every lives: List<Life> {
    if lives_agree(lives, @evidence) { @lower <= lives.size <= @upper }
  }

// A conflict names registers by their places in `evidence.seats()`.
pub fn YearBounds.of(evidence: YearEvidence) -> YearBounds fails Conflict {
  claim if succeeds { identical(result.evidence, evidence) }

  // Figures that could be true are never refused.
  claim every lives: List<Life> {
    if lives_agree(lives, evidence) { succeeds }
  }

  joined = Bounds.of(join(evidence))
  lower = max(joined.lower.people, lower_by_quarters(evidence))
  upper = min(joined.upper.people, upper_by_quarters(evidence))
  if lower > upper { fail Conflict.too_many_people(lower, upper) }

  attendance = evidence.seasons.sum(season => season.bounds.evidence.attendance())
  YearBounds { evidence, joined, attendance, lower, upper }
}

fn lower_by_quarters(evidence: YearEvidence) -> Int {
  claim every season in evidence.seasons { result >= season.bounds.lower.people }
  claim every lives: List<Life> {
    if lives_agree(lives, evidence) { result <= lives.size }
  }

  evidence.seasons.map(season => season.bounds.lower.people).max() else 0
}

// The quarters' upper bounds added up, less the most repeats that any one fact gives.
pub fn upper_by_quarters(evidence: YearEvidence) -> Int {
  claim result <= evidence.seasons.sum(it => it.bounds.upper.people)
  claim every tie in evidence.ties {
    result <= evidence.seasons.sum(it => it.bounds.upper.people) - tie.least
  }

  claim every lives: List<Life> {
    if lives_agree(lives, evidence) { lives.size <= result }
  } by {
    seasons_count_everyone(lives, evidence)
  }

  repeats = strongest_tie(evidence)?.least else 0
  evidence.seasons.sum(season => season.bounds.upper.people) - repeats
}

pub fn strongest_tie(evidence: YearEvidence) -> Tie? {
  evidence.ties.filter(tie => tie.least > 0).max_by(tie => tie.least)
}

// How many of the village's people are certainly of one sex.
pub fn YearBounds.certainly_of(self, sex: Sex) -> Int {
  claim result >= 0
  claim every lives: List<Life> {
    if lives_agree(lives, @evidence) and sex != :unknown {
      result <= lives.count(life => life.sex == sex)
    }
  }

  lower_bound_among(@joined.evidence, Kind { sex }).people
}
