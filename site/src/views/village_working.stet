// Shows how one village's bounds were reached.
import ../rules/form { Form }
import ../rules/reach { Place }
import ../rules/working { Term, lower_terms, upper_terms }
import ./scale { percent }

pub view VillageWorking(form: Form, place: Place) {
  live upper = upper_terms(form, place.bounds)
  live uncapped = @upper.sum(term => term.added())
  live excess = @uncapped - place.bounds.upper.people

  <div class="working" role="group" aria-label="Working for {place.name}">
    <h4>{place.name}</h4>
    <div class="pair">
      <ol class="lower">
        <Terms terms={lower_terms(form, place.bounds)} scale={@uncapped} color="certain"/>
        <li class="result">
          <span>"At least"</span><b>{place.bounds.lower.people.with_commas()}</b>
        </li>
      </ol>
      <ol class="upper">
        <Terms terms={@upper} scale={@uncapped} color="possible"/>
        if @excess > 0 {
          <li><span>"More than live there"</span><b>"−{@excess.with_commas()}"</b></li>
        }
        <li class="result">
          <span>"At most"</span><b>{place.bounds.upper.people.with_commas()}</b>
        </li>
      </ol>
    </div>
  </div>
}

// Each bar starts under the ones above it by as many people as it repeats.
view Terms(terms: List<Term>, scale: Int, color: Literal) {
  for at, term in terms key at {
    start = terms[..at].sum(it => it.added()) - term.repeats
    <li>
      <span>{term.label}</span>
      <b>{term.added().with_commas()}</b>
      if term.repeats > 0 {
        <small>
          "{term.counted.with_commas()}, less {term.repeats.with_commas()} {term.reason}"
        </small>
      }
      <div class="track" aria-hidden="true">
        <i
          class="tally"
          style.margin-left="{percent(start, scale)}%"
          style.width="{percent(term.repeats, scale)}%"
        ></i>
        <i style.width="{percent(term.added(), scale)}%" class={color}></i>
      </div>
    </li>
  }
}
