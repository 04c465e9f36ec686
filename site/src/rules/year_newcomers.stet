// How many people were new in each quarter. They're how much the year to date grew, but one range
// less another would be far wider than it need be, so they're also counted for themselves.
import ./lives { Life, lives_agree, new_in }
import ./newcomers { Turnout }
import ./year_bounds { YearBounds }
import ./year_evidence { Seat, YearEvidence }
import ./year_reach { YearReach }

pub data Span { least: Int, most: Int }

fn Span.plus(self, other: Span) -> Span {
  Span { least: @least + other.least, most: @most + other.most }
}

fn Span.minus(self, other: Span) -> Span {
  Span { least: @least - other.most, most: @most - other.least }
}

fn Span.within(self, other: Span) -> Span {
  Span { least: max(@least, other.least), most: min(@most, other.most) }
}

// People keep their village, so the villages' new people add up.
pub fn new_by_quarter(year: YearReach, quarters: Size) -> List<Span> {
  villages = year.places.map(place => new_in_village(place.bounds))
  List.filled_by(quarters, at => Span {
    least: villages.sum(spans => spans[at].least),
    most: villages.sum(spans => spans[at].most),
  })
}

fn new_in_village(bounds: YearBounds) -> List<Span> {
  (evidence, size) = (bounds.evidence, bounds.evidence.seasons.size)
  turnout = Turnout.of(bounds.joined.evidence)
  narrowed = reconcile(
    List.filled_by(size, at => added_by(evidence, turnout, at)),
    List.filled_by(size + 1, at => reached_before(bounds, turnout, at)),
  )

  // Bounds that cross show a contradiction which the year's own checks miss. The year keeps its
  // range, so its new people go by the quarters' own ranges alone.
  is_possible = narrowed.all(span => span.least <= span.most)
  List.filled_by(size, at => {
    if is_possible and not is_first(evidence, at) {
      narrowed[at]
    } else {
      by_own_range(evidence, at)
    }
  })
}

// Whether nobody came in any earlier quarter.
fn is_first(evidence: YearEvidence, season: Size) -> Bool {
  evidence.seasons[..season].all(it => it.bounds.upper.people == 0)
}

fn by_own_range(evidence: YearEvidence, season: Size) -> Span {
  own = evidence.seasons[season].bounds
  Span {
    least: if is_first(evidence, season) { own.lower.people } else { 0 },
    most: own.upper.people,
  }
}

// A quarter's new people, going by its registers and the earlier ones.
fn added_by(evidence: YearEvidence, turnout: Turnout, season: Size) -> Span {
  own = by_own_range(evidence, season)
  if is_first(evidence, season) { return own }

  ties = evidence.ties.filter(tie => max(tie.first.season, tie.second.season) == season)
  repeats = ties.map(tie => tie.least).max() else 0
  growth(evidence, turnout, season, season + 1).within(Span { ..own, most: own.most - repeats })
}

// The year to date as this quarter began. The population is the whole year's.
fn reached_before(bounds: YearBounds, turnout: Turnout, season: Size) -> Span {
  seasons = bounds.evidence.seasons
  if season == seasons.size { return Span { least: bounds.lower, most: bounds.upper } }

  least = seasons[..season].map(it => it.bounds.lower.people).max() else 0
  growth(bounds.evidence, turnout, 0, season).within(Span { least, most: bounds.upper })
}

// How many first came in the quarters from `from` up to but not including `until`.
fn growth(evidence: YearEvidence, turnout: Turnout, from: Size, until: Size) -> Span {
  seats = evidence.seats()
  (earlier, now) = (registers_in(seats, 0, from), registers_in(seats, from, until))
  Span { least: turnout.fewest_new(earlier, now), most: turnout.most_new(earlier, now) }
}

fn registers_in(seats: [Seat], from: Size, until: Size) -> List<Size> {
  var registers = List<Size>()
  for at, seat in seats {
    if from <= seat.season < until { registers.push(at) }
  }

  registers
}

// Each quarter's `added` takes the year to date from one of `totals` to the next, so each of the
// three narrows the others. One pass each way carries that through the year.
fn reconcile(take added: List<Span>, take totals: List<Span>) -> List<Span> {
  for at, span in added {
    totals[at + 1] = totals[at + 1].within(totals[at].plus(span))
  }

  for at, span in reverse added { totals[at] = totals[at].within(totals[at + 1].minus(span)) }

  List.filled_by(added.size, at => added[at].within(totals[at + 1].minus(totals[at])))
}
