// The report that's sent on, which explains the overlap.
import browser
import ../results
import ../rules/form { Form }
import ../rules/reach { Reach }
import ../rules/spreadsheet { report_csv }
import ../rules/tables { Table }
import ../rules/totals { Totals }
import ../rules/wording
import ../rules/working { lower_terms, upper_terms }
import ../state
import ./figures { Figures }
import ./scale { percent }
import ./sharing { Sharing }
import ./summary { Problems, VerdictBox }
import ./village_working { VillageWorking }

pub view Report() {
  form = state.form

  if results.reach is some(reach) and not reach.places.is_empty() {
    <Sharing
      on.download={Files.download(File([report_csv(form, reach)], form.file_name("csv")))}
      on.copy_summary={sharing.copy_paragraphs(wording.summarize(form, reach.totals()))}
    />
    <article class="sheet report">
      <Finding
        period={form.period()}
        details={[form.project, form.district, form.officer]}
        finding={wording.state_finding(form.project, form.period(), reach.totals())}
        headline={form.headline}
        totals={reach.totals()}
      />
      <Overlap
        explanation={wording.explain_overlap(reach.totals())}
        totals={reach.totals()}
        table={tables.people_by_village(reach)}
      />
      <Facts form={form}/>
      <Breakdowns form={form} reach={reach}/>
      <Working form={form} reach={reach}/>
      <Assumptions>
        <li>"A person has the same age and sex on every register that records them."</li>
      </Assumptions>
    </article>
  } else {
    <NoReport/>
  }
}

pub view NoReport() {
  <section class="sheet">
    <h2>"Report"</h2>
    if results.totals is none {
      <Problems/>
    } else {
      <p class="empty">"There's nothing to report until some attendance is entered."</p>
    }
  </section>
}

pub view Finding(period: Str, details: List<Text>, finding: Str, headline: Int?, totals: Totals) {
  <hgroup>
    <h2>"People reached, {period}"</h2>
    <p class="byline">{details.filter(text => not text.is_blank()).join(" · ")}</p>
  </hgroup>
  <p class="finding">{finding}</p>
  if headline is some(people) {
    <section>
      <h3>"The proposed headline: {wording.people(people)}"</h3>
      <VerdictBox headline={people} totals={totals}/>
    </section>
  }
}

pub view Overlap(explanation: Str, totals: Totals, table: Table) {
  live undecided = totals.upper - totals.lower
  live repeats = totals.attendance - totals.upper

  <section class="overlap">
    <h3>"Where the counts overlap"</h3>
    <p>{explanation}</p>
    <div class="track tall" aria-hidden="true">
      <span class="certain" style.width="{percent(totals.lower, totals.attendance)}%"></span>
      <span class="possible" style.width="{percent(@undecided, totals.attendance)}%"></span>
      <span class="tally" style.width="{percent(@repeats, totals.attendance)}%"></span>
    </div>
    <ul class="legend">
      <li><i class="certain"></i>"Different people: {totals.lower.with_commas()}"</li>
      <li><i class="possible"></i>"Could be either: {@undecided.with_commas()}"</li>
      <li><i class="tally"></i>"Repeats: {@repeats.with_commas()}"</li>
    </ul>
    <TitledFigures table={table}/>
  </section>
}

view Facts(form: Form) {
  <section>
    <h3>"What's known about repeats"</h3>
    if form.facts.is_empty() {
      <p>"Nothing was recorded, so the range rests on ages, sexes and populations alone."</p>
    } else {
      <ul class="known">
        for fact in form.facts {
          <Known sentence={wording.state_fact(form, fact)} source={fact.source}/>
        }
      </ul>
    }
  </section>
}

pub view Known(sentence: Str, source: Str) {
  <li>
    {sentence} if not source.is_blank() { <span class="muted">" ({source})"</span> }
  </li>
}

view Breakdowns(form: Form, reach: Reach) {
  <section>
    <h3>"Who was certainly reached"</h3>
    <p>
      "Each age and sex has as many people as the registers prove. The rest were reached too, but the registers don't settle where they belong."
    </p>
    <div class="pair">
      <TitledFigures table={tables.people_by_age(form, reach)}/>
      <TitledFigures table={tables.people_by_sex(reach)}/>
    </div>
  </section>
  <section>
    <h3>"Attendances"</h3>
    <p>
      "These aren't numbers of people. A count that crosses the report's age bands is kept whole, and an unknown age stays unknown."
    </p>
    <TitledFigures table={tables.attendance_by_age_and_sex(form)}/>
    <TitledFigures table={tables.attendance_by_activity(form)}/>
  </section>
}

pub view TitledFigures(table: Table) {
  <div class="titled"><h4>{table.title}</h4><Figures table={table}/></div>
}

view Working(form: Form, reach: Reach) {
  <section>
    <h3>"The working, village by village"</h3>
    <p>
      "The first sum counts only those who must be different people. The second counts each attendance as a different person, unless it's known to be a repeat. Repeats are in amber."
    </p>
    for place in reach.places {
      <VillageWorking
        name={place.name}
        lower={lower_terms(form, place.bounds)}
        upper={upper_terms(form, place.bounds)}
        least={place.bounds.lower.people}
        most={place.bounds.upper.people}
      />
    }
  </section>
}

pub view Assumptions(children: view()) {
  <section>
    <h3>"What this takes for granted"</h3>
    <ul>
      <li>"Each person is on a register once, and in the village where they live."</li>
      children()
      <li>
        "The counts, populations and facts are right. If so, the true number is in the range. The range doesn't say which number in it is likeliest."
      </li>
    </ul>
  </section>
}
