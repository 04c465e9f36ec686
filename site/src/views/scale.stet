// Attendance, population and the bounds, as bars on one scale.
import ../rules/headline { judge }
import ../rules/totals { Totals }
import ../rules/wording

pub fn percent(part: Int, whole: Int) -> F64 {
  if whole == 0 { 0.0 } else { (F64(part) / F64(whole) * 1000.0).round() / 10.0 }
}

pub view Scale(totals: Totals, headline: Int?) {
  live longest = max(max(totals.attendance, totals.population), headline else 0)

  <dl class="scale">
    <Bar label="Attendances added up" figure={totals.attendance.with_commas()}>
      <span class="tally" style.width="{percent(totals.attendance, @longest)}%"></span>
    </Bar>
    <Bar label="Population served" figure={totals.population.with_commas()}>
      <span class="residents" style.width="{percent(totals.population, @longest)}%"></span>
    </Bar>
    <Bar label="Different people" figure={wording.range(totals.lower, totals.upper)}>
      <span class="certain" style.width="{percent(totals.lower, @longest)}%"></span>
      <span class="possible" style.width="{percent(totals.upper - totals.lower, @longest)}%"></span>
    </Bar>
    <Bar label="Headline" figure={headline?.with_commas() else "None yet"}>
      if headline is some(claimed) {
        <span
          class="claimed"
          class.challenged={judge(claimed, totals).is_challenged}
          style.width="{percent(claimed, @longest)}%"
        ></span>
      }
    </Bar>
  </dl>
}

view Bar(label: Str, figure: Str, children: view()) {
  <div>
    <dt>{label}</dt>
    <dd class="figure">{figure}</dd>
    <dd class="track" aria-hidden="true">children()</dd>
  </div>
}
