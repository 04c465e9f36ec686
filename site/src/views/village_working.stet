// Shows how one village's bounds were reached.
import ../rules/working { Term }
import ./scale { percent }

pub view VillageWorking(name: Str, lower: List<Term>, upper: List<Term>, least: Int, most: Int) {
  live uncapped = upper.sum(term => term.added())
  live excess = @uncapped - most

  <div class="working" role="group" aria-label="Working for {name}">
    <h4>{name}</h4>
    <div class="pair">
      <ol class="lower">
        <Terms terms={lower} scale={@uncapped} color="certain"/>
        <li class="result">
          <span>"At least"</span><b>{least.with_commas()}</b>
        </li>
      </ol>
      <ol class="upper">
        <Terms terms={upper} scale={@uncapped} color="possible"/>
        if @excess > 0 {
          <li><span>"More than live there"</span><b>"−{@excess.with_commas()}"</b></li>
        }
        <li class="result">
          <span>"At most"</span><b>{most.with_commas()}</b>
        </li>
      </ol>
    </div>
  </div>
}

// Each bar starts under the ones above it by as many people as it repeats.
view Terms(terms: List<Term>, scale: Int, color: Literal) {
  for at, term in terms key at {
    start = terms[..at].sum(it => it.added()) - term.repeats
    <li>
      <span>{term.label}</span>
      <b>{term.added().with_commas()}</b>
      if term.repeats > 0 {
        <small>{term.explain()}</small>
      }
      <div class="track" aria-hidden="true">
        <i
          class="tally"
          style.margin-left="{percent(start, scale)}%"
          style.width="{percent(term.repeats, scale)}%"
        ></i>
        <i style.width="{percent(term.added(), scale)}%" class={color}></i>
      </div>
    </li>
  }
}
