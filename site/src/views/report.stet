// A quarter's report, which is what's sent on, and explains the overlap.
import browser
import ../results
import ../rules/form { Form }
import ../rules/reach { Reach }
import ../rules/spreadsheet { report_csv }
import ../rules/tables
import ../rules/wording
import ../rules/working { lower_terms, upper_terms }
import ../state
import ./report_parts {
  Assumptions, Finding, KnownFacts, NoReport, Overlap, StatedFact, TitledFigures, Working,
}
import ./sharing { Sharing }
import ./village_working { VillageWorking }

pub view Report() {
  form = state.form

  if results.reach is some(reach) and not reach.places.is_empty() {
    <Sharing
      on.download={Files.download(File([report_csv(form, reach)], form.file_name("csv")))}
      on.copy_summary={sharing.copy_paragraphs(wording.summarize(form, reach.totals()))}
    />
    <article class="sheet report">
      <Finding
        period={form.period()}
        details={[form.project, form.district, form.officer]}
        finding={wording.state_finding(form.project, form.period(), reach.totals())}
        headline={form.headline}
        totals={reach.totals()}
      />
      <Overlap
        explanation={wording.explain_overlap(reach.totals())}
        totals={reach.totals()}
        table={tables.people_by_village(reach)}
      />
      <KnownFacts
        title="What's known about repeats"
        facts={stated_facts(form)}
        if_none="Nothing was recorded, so the range rests on ages, sexes and populations alone."
      />
      <Breakdowns form={form} reach={reach}/>
      <Working explanation={wording.how_to_read_working}>
        for place in reach.places {
          <VillageWorking
            name={place.name}
            lower={lower_terms(form, place.bounds)}
            upper={upper_terms(form, place.bounds)}
            least={place.bounds.lower.people}
            most={place.bounds.upper.people}
          />
        }
      </Working>
      <Assumptions>
        <li>"A person has the same age and sex on every register that records them."</li>
      </Assumptions>
    </article>
  } else {
    <NoReport/>
  }
}

fn stated_facts(form: Form) -> List<StatedFact> {
  form.facts.map(it => StatedFact { sentence: wording.state_fact(form, it), source: it.source })
}

view Breakdowns(form: Form, reach: Reach) {
  <section>
    <h3>"Who was certainly reached"</h3>
    <p>
      "Each age and sex has as many people as the registers prove. The rest were reached too, but the registers don't settle where they belong."
    </p>
    <div class="pair">
      <TitledFigures table={tables.people_by_age(form, reach)}/>
      <TitledFigures table={tables.people_by_sex(reach)}/>
    </div>
  </section>
  <section>
    <h3>"Attendances"</h3>
    <p>
      "These aren't numbers of people. A count that crosses the report's age bands is kept whole, and an unknown age stays unknown."
    </p>
    <TitledFigures table={tables.attendance_by_age_and_sex(form)}/>
    <TitledFigures table={tables.attendance_by_activity(form)}/>
  </section>
}
