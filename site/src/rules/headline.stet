// Checks the number that a project wants to publish.
import ./totals { Totals }

pub table Verdict  | is_challenged: Bool | title: Str {
  too_low          | true                | "Fewer than your own registers show"
  certain          | false               | "Safe to publish"
  possible         | false               | "In range, but not proven"
  too_high         | true                | "More than your registers allow"
  above_population | true                | "More people than live there"
}

pub fn judge(headline: Int, totals: Totals) -> Verdict {
  claim result.is_challenged == not (totals.lower <= headline <= totals.upper)

  // No headline gets by with more people than live there, or is called safe while it's in doubt.
  claim if headline > totals.population { result == :above_population }
  claim if result == :certain { headline <= totals.lower }

  if headline < totals.lower { return :too_low }
  if headline == totals.lower { return :certain }
  if headline <= totals.upper { return :possible }
  if headline <= totals.population { :too_high } else { :above_population }
}
