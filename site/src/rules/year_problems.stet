// Why a year has no range, and where to put it right.
import ./bounds { Conflict }
import ./form { Quarter }
import ./reach { problems_in }
import ./wording
import ./year_bounds { YearBounds }
import ./year_evidence { YearEvidence }
import ./year_reach { evidence_for, unserved }
import ./yearbook { Yearbook }

pub data YearProblem { village: Text, quarters: List<Quarter>, reason: Text }

pub fn year_problems_in(book: Yearbook) -> List<YearProblem> {
  var problems = List<YearProblem>()
  for form in book.quarters {
    for problem in problems_in(form) {
      village = form.village(problem.id) else panic("a problem is in one of the form's villages")
      reason = wording.explain_conflict(form, village, problem.conflict)
      problems.push(YearProblem { village: village.name, quarters: [form.quarter], reason })
    }
  }

  for name in book.village_names() {
    // A village that has a problem within a quarter is listed already.
    evidence = evidence_for(book, name) catch Conflict(_) { continue }
    problems.push(problem_across(book, name, evidence) else continue)
  }

  problems
}

// It leaves out each quarter in turn, and names only those without which the conflict would go.
fn problem_across(book: Yearbook, name: Str, take evidence: YearEvidence) -> YearProblem? {
  var conflict = try conflict_in(evidence)
  var quarters = List<Quarter>()
  for at, form in book.quarters {
    var rest = copy evidence
    rest.ties.retain(tie => tie.first.season != at and tie.second.season != at)
    rest.seasons[at].bounds = unserved(form) catch _ { panic("empty registers can be true") }
    match conflict_in(rest) {
      some(other) => (evidence, conflict) = (rest, other)
      none => quarters.push(form.quarter)
    }
  }

  seats = evidence.seats()
  names = seats.map(seat => wording.seat_name(book, seat))
  attendances = seats.map(seat => evidence.register_at(seat).attendance())
  reason = wording.explain_among(names, attendances, evidence.population, conflict)
  YearProblem { village: name, quarters, reason }
}

fn conflict_in(evidence: YearEvidence) -> Conflict? {
  _ = YearBounds.of(evidence) catch conflict { return conflict }
  none
}
