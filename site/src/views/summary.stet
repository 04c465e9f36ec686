// The panel beside the open part, which has the bounds and checks the headline. It's about the open
// quarter, or else the year.
import icons { Icon }
import ../results
import ../rules/headline { judge }
import ../rules/register { Headcount }
import ../rules/totals { Totals }
import ../rules/wording
import ../rules/yearbook { list_quarters }
import ../state
import ./guarded { Guarded }
import ./scale { Scale }

pub view Summary() {
  <aside id="summary" class="summary" aria-label="Result">
    <h2 class="eyebrow">
      "Different people reached" if state.has_several { " in {state.period}" }
    </h2>
    match results.totals {
      none => <Problems/>
      some(totals) if totals.villages == 0 => <p class="muted">
        "Add a village, an activity and its attendance, and the range will show here."
      </p>
      some(totals) => {
        <p class="range">{wording.range(totals.lower, totals.upper)}</p>
        <Scale totals={totals} headline={state.headline}/>
        <HeadlineCheck totals={totals}/>
      }
    }
  </aside>
}

// On a narrow screen the summary is under the open part, so this keeps the range in sight.
pub view Glance() {
  <button class="glance primary" on.click={Window.scroll_to("summary")}>
    if results.totals is some(totals) {
      <span>"People reached: "<b>{wording.range(totals.lower, totals.upper)}</b></span>
      if state.headline is some(headline) and judge(headline, totals).is_challenged {
        <span class="badge danger">"Check headline"</span>
      }
    } else {
      "The figures have a problem"
    }
  </button>
}

pub view Problems() {
  <div class="verdict challenged" role="alert">
    <strong><Icon name={icons.triangle_alert}/>"No range until this is put right"</strong>
    if state.is_year_open {
      for at, problem in results.year_problems key at {
        <p class="problem">
          <b>"{problem.village}, {list_quarters(problem.quarters)}: "</b>{problem.reason}
        </p>
      }
    } else {
      for problem in results.problems {
        village = state.form.village(problem.id) else continue
        <p class="problem">
          <b>"{village.name}: "</b>{wording.explain_conflict(state.form, village, problem.conflict)}
        </p>
      }
    }
  </div>
}

view HeadlineCheck(totals: Totals) {
  <Guarded saved={:number(state.headline)}>
    <label>
      "Your headline"
      <span class="input">
        <input
          id="headline"
          aria-label="Your headline"
          inputmode="numeric"
          autocomplete="off"
          value={state.headline}
          on.change={state.set_headline(value)}
        />
        <span>"people reached"</span>
      </span>
    </label>
  </Guarded>
  <button on.click={state.set_headline(Headcount.of(totals.lower))}>
    "Say “at least {totals.lower.with_commas()}”"
  </button>
  <div role="status">
    if state.headline is some(headline) {
      <VerdictBox headline={headline} totals={totals}/>
    } else {
      <p class="muted">"Type the number that you plan to publish, and press Enter to check it."</p>
    }
  </div>
}

pub view VerdictBox(headline: Int, totals: Totals) {
  live verdict = judge(headline, totals)

  <div class="verdict" class.challenged={@verdict.is_challenged} class.safe={@verdict == :certain}>
    <strong>
      match @verdict {
        :certain => <Icon name={icons.circle_check}/>
        :possible => <Icon name={icons.info}/>
        else => <Icon name={icons.triangle_alert}/>
      }
      {@verdict.title}
    </strong>
    <p>{wording.explain_verdict(headline, totals)}</p>
  </div>
}
