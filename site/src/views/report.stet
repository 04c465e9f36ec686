// The report that's sent on, which explains the overlap.
import ../rules/form { Form }
import ../rules/reach { Reach }
import ../rules/tables { Table }
import ../rules/wording
import ../state
import ./figures { Figures }
import ./scale { percent }
import ./sharing { Sharing }
import ./summary { Problems, VerdictBox }
import ./village_working { VillageWorking }

pub view Report() {
  match state.reach {
    none => <section class="sheet"><h2>"Report"</h2><Problems/></section>
    some(reach) if reach.places.is_empty() => <section class="sheet">
      <h2>"Report"</h2>
      <p class="empty">"There's nothing to report until some attendance is entered."</p>
    </section>
    some(reach) => {
      <Sharing form={state.form} reach={reach}/>
      <article class="sheet report">
        <Finding form={state.form} reach={reach}/>
        <Overlap form={state.form} reach={reach}/>
        <Breakdowns form={state.form} reach={reach}/>
        <Working form={state.form} reach={reach}/>
        <Assumptions/>
      </article>
    }
  }
}

view Finding(form: Form, reach: Reach) {
  live details = [form.project, form.district, form.officer].filter(text => not text.is_blank())

  <hgroup>
    <h2>"People reached, {form.period()}"</h2>
    <p class="byline">{@details.join(" · ")}</p>
  </hgroup>
  <p class="finding">{wording.state_finding(form.project, form.period(), reach.totals())}</p>
  if form.headline is some(headline) {
    <section>
      <h3>"The proposed headline: {wording.people(headline)}"</h3>
      <VerdictBox headline={headline} totals={reach.totals()}/>
    </section>
  }
}

view Overlap(form: Form, reach: Reach) {
  live undecided = reach.upper - reach.lower
  live repeats = reach.attendance - reach.upper

  <section class="overlap">
    <h3>"Where the counts overlap"</h3>
    <p>{wording.explain_overlap(reach.totals())}</p>
    <div class="track tall" aria-hidden="true">
      <span class="certain" style.width="{percent(reach.lower, reach.attendance)}%"></span>
      <span class="possible" style.width="{percent(@undecided, reach.attendance)}%"></span>
      <span class="tally" style.width="{percent(@repeats, reach.attendance)}%"></span>
    </div>
    <ul class="legend">
      <li><i class="certain"></i>"Different people: {reach.lower.with_commas()}"</li>
      <li><i class="possible"></i>"Could be either: {@undecided.with_commas()}"</li>
      <li><i class="tally"></i>"Repeats: {@repeats.with_commas()}"</li>
    </ul>
    <TitledFigures table={tables.people_by_village(reach)}/>
  </section>
  <section>
    <h3>"What's known about repeats"</h3>
    if form.facts.is_empty() {
      <p>"Nothing was recorded, so the range rests on ages, sexes and populations alone."</p>
    } else {
      <ul class="known">
        for fact in form.facts {
          <li>
            {wording.state_fact(form, fact)} if not fact.source.is_blank() {
              <span class="muted">" ({fact.source})"</span>
            }
          </li>
        }
      </ul>
    }
  </section>
}

view Breakdowns(form: Form, reach: Reach) {
  <section>
    <h3>"Who was certainly reached"</h3>
    <p>
      "Each age and sex has as many people as the registers prove. The rest were reached too, but the registers don't settle where they belong."
    </p>
    <div class="pair">
      <TitledFigures table={tables.people_by_age(form, reach)}/>
      <TitledFigures table={tables.people_by_sex(reach)}/>
    </div>
  </section>
  <section>
    <h3>"Attendances"</h3>
    <p>
      "These aren't numbers of people. A count that crosses the report's age bands is kept whole, and an unknown age stays unknown."
    </p>
    <TitledFigures table={tables.attendance_by_age_and_sex(form)}/>
    <TitledFigures table={tables.attendance_by_activity(form)}/>
  </section>
}

view TitledFigures(table: Table) {
  <div class="titled"><h4>{table.title}</h4><Figures table={table}/></div>
}

view Working(form: Form, reach: Reach) {
  <section>
    <h3>"The working, village by village"</h3>
    <p>
      "The first sum counts only those who must be different people. The second takes everyone to be new, unless they're known to be a repeat. Repeats are in amber."
    </p>
    for place in reach.places { <VillageWorking form={form} place={place}/> }
  </section>
}

view Assumptions() {
  <section>
    <h3>"What this takes for granted"</h3>
    <ul>
      <li>"Each person is on a register once, and in the village where they live."</li>
      <li>"A person has the same age and sex on every register that records them."</li>
      <li>
        "The counts, populations and facts are right. If so, the true number is in the range. The range doesn't say which number in it is likeliest."
      </li>
    </ul>
  </section>
}
