// Checks the number that a project wants to publish.
import ./reach { Reach }

pub table Verdict  | is_challenged: Bool | title: Str {
  too_low          | true                | "Fewer than your own registers show"
  certain          | false               | "Safe to publish"
  possible         | false               | "In range, but not proven"
  too_high         | true                | "More than your registers allow"
  above_population | true                | "More people than live there"
}

pub fn judge(headline: Int, reach: Reach) -> Verdict {
  claim result.is_challenged == not (reach.lower <= headline <= reach.upper)

  // No headline gets by with more people than live there, or is called safe while it's in doubt.
  claim if headline > reach.population { result == :above_population }
  claim if result == :certain { headline <= reach.lower }

  if headline < reach.lower { return :too_low }
  if headline == reach.lower { return :certain }
  if headline <= reach.upper { return :possible }
  if headline <= reach.population { :too_high } else { :above_population }
}
