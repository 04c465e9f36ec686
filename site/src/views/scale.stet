// Attendance, population and the bounds, as bars on one scale.
import ../rules/headline { judge }
import ../rules/reach { Reach }
import ../rules/wording

pub fn percent(part: Int, whole: Int) -> F64 {
  if whole == 0 { 0.0 } else { (F64(part) / F64(whole) * 1000.0).round() / 10.0 }
}

pub view Scale(reach: Reach, headline: Int?) {
  live longest = max(max(reach.attendance, reach.population), headline else 0)

  <dl class="scale">
    <Bar label="Attendances added up" figure={reach.attendance.with_commas()}>
      <span class="tally" style.width="{percent(reach.attendance, @longest)}%"></span>
    </Bar>
    <Bar label="Population served" figure={reach.population.with_commas()}>
      <span class="residents" style.width="{percent(reach.population, @longest)}%"></span>
    </Bar>
    <Bar label="Different people" figure={wording.range(reach.lower, reach.upper)}>
      <span class="certain" style.width="{percent(reach.lower, @longest)}%"></span>
      <span class="possible" style.width="{percent(reach.upper - reach.lower, @longest)}%"></span>
    </Bar>
    <Bar label="Headline" figure={headline?.with_commas() else "None yet"}>
      if headline is some(claimed) {
        <span
          class="claimed"
          class.challenged={judge(claimed, reach).is_challenged}
          style.width="{percent(claimed, @longest)}%"
        ></span>
      }
    </Bar>
  </dl>
}

view Bar(label: Str, figure: Str, children: view()) {
  <div>
    <dt>{label}</dt>
    <dd class="figure">{figure}</dd>
    <dd class="track" aria-hidden="true">children()</dd>
  </div>
}
