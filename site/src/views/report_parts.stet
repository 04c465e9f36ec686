// The parts that a quarter's report and the year's have in common, in the order that they come.
import ../results
import ../rules/tables { Table }
import ../rules/totals { Totals }
import ../rules/wording
import ./figures { Figures }
import ./scale { percent }
import ./summary { Problems, VerdictBox }

pub view NoReport() {
  <section class="sheet">
    <h2>"Report"</h2>
    if results.totals is none {
      <Problems/>
    } else {
      <p class="empty">"There's nothing to report until some attendance is entered."</p>
    }
  </section>
}

pub view Finding(period: Str, details: List<Text>, finding: Str, headline: Int?, totals: Totals) {
  <hgroup>
    <h2>"People reached, {period}"</h2>
    <p class="byline">{details.filter(text => not text.is_blank()).join(" · ")}</p>
  </hgroup>
  <p class="finding">{finding}</p>
  if headline is some(people) {
    <section>
      <h3>"The proposed headline: {wording.people(people)}"</h3>
      <VerdictBox headline={people} totals={totals}/>
    </section>
  }
}

pub view Overlap(explanation: Str, totals: Totals, table: Table) {
  live undecided = totals.upper - totals.lower
  live repeats = totals.attendance - totals.upper

  <section class="overlap">
    <h3>"Where the counts overlap"</h3>
    <p>{explanation}</p>
    <div class="track tall" aria-hidden="true">
      <span class="certain" style.width="{percent(totals.lower, totals.attendance)}%"></span>
      <span class="possible" style.width="{percent(@undecided, totals.attendance)}%"></span>
      <span class="tally" style.width="{percent(@repeats, totals.attendance)}%"></span>
    </div>
    <ul class="legend">
      <li><i class="certain"></i>"Different people: {totals.lower.with_commas()}"</li>
      <li><i class="possible"></i>"Could be either: {@undecided.with_commas()}"</li>
      <li><i class="tally"></i>"Repeats: {@repeats.with_commas()}"</li>
    </ul>
    <TitledFigures table={table}/>
  </section>
}

pub view TitledFigures(table: Table) {
  <div class="titled"><h4>{table.title}</h4><Figures table={table}/></div>
}

pub data StatedFact { sentence: Text, source: Text }

pub view KnownFacts(title: Str, facts: List<StatedFact>, if_none: Str) {
  <section>
    <h3>{title}</h3>
    if facts.is_empty() {
      <p>{if_none}</p>
    } else {
      <ul class="known">
        for at, fact in facts key at {
          <li>
            {fact.sentence} if not fact.source.is_blank() {
              <span class="muted">" ({fact.source})"</span>
            }
          </li>
        }
      </ul>
    }
  </section>
}

// Its children are each village's sums.
pub view Working(explanation: Str, children: view()) {
  <section>
    <h3>"The working, village by village"</h3>
    <p>{explanation}</p>
    children()
  </section>
}

pub view Assumptions(children: view()) {
  <section>
    <h3>"What this takes for granted"</h3>
    <ul>
      <li>"Each person is on a register once, and in the village where they live."</li>
      children()
      <li>
        "The counts, populations and facts are right. If so, the true number is in the range. The range doesn't say which number in it is likeliest."
      </li>
    </ul>
  </section>
}
