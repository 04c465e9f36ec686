// The panel beside the form, which has the bounds and checks the headline.
import icons { Icon }
import ../rules/headline { judge }
import ../rules/reach { Reach }
import ../rules/register { Headcount }
import ../rules/wording
import ../state
import ./guarded { Guarded }
import ./scale { Scale }

pub view Summary() {
  <aside id="summary" class="summary" aria-label="Result">
    <h2 class="eyebrow">"Different people reached"</h2>
    match state.reach {
      none => <Problems/>
      some(reach) if reach.places.is_empty() => <p class="muted">
        "Add a village, an activity and its attendance, and the range will show here."
      </p>
      some(reach) => {
        <p class="range">{wording.range(reach.lower, reach.upper)}</p>
        <Scale reach={reach} headline={state.form.headline}/>
        <HeadlineCheck reach={reach}/>
      }
    }
  </aside>
}

// On a narrow screen the summary is under the form, so this keeps the range in sight.
pub view Glance() {
  <button class="glance primary" on.click={Window.scroll_to("summary")}>
    if state.reach is some(reach) {
      <span>"People reached: "<b>{wording.range(reach.lower, reach.upper)}</b></span>
      if state.form.headline is some(headline) and judge(headline, reach).is_challenged {
        <span class="badge danger">"Check headline"</span>
      }
    } else {
      "The figures have a problem"
    }
  </button>
}

pub view Problems() {
  <div class="verdict challenged" role="alert">
    <strong><Icon name={icons.triangle_alert}/>"No range until this is put right"</strong>
    for problem in state.problems {
      village = state.form.village(problem.id) else continue
      <p class="problem">
        <b>"{village.name}: "</b>{wording.explain_conflict(state.form, village, problem.conflict)}
      </p>
    }
  </div>
}

view HeadlineCheck(reach: Reach) {
  <Guarded saved={:number(state.form.headline)}>
    <label>
      "Your headline"
      <span class="input">
        <input
          id="headline"
          aria-label="Your headline"
          inputmode="numeric"
          autocomplete="off"
          value={state.form.headline}
          on.change={state.change(form => form.headline = value)}
        />
        <span>"people reached"</span>
      </span>
    </label>
  </Guarded>
  <button on.click={state.change(form => form.headline = Headcount.of(reach.lower))}>
    "Say “at least {reach.lower.with_commas()}”"
  </button>
  <div role="status">
    if state.form.headline is some(headline) {
      <VerdictBox headline={headline} reach={reach}/>
    } else {
      <p class="muted">"Type the number that you plan to publish, and press Enter to check it."</p>
    }
  </div>
}

pub view VerdictBox(headline: Int, reach: Reach) {
  live verdict = judge(headline, reach)

  <div class="verdict" class.challenged={@verdict.is_challenged} class.safe={@verdict == :certain}>
    <strong>
      match @verdict {
        :certain => <Icon name={icons.circle_check}/>
        :possible => <Icon name={icons.info}/>
        else => <Icon name={icons.triangle_alert}/>
      }
      {@verdict.title}
    </strong>
    <p>{wording.explain_verdict(headline, reach)}</p>
  </div>
}
