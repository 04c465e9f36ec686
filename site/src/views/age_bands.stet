// The fourth part of the form, which fits the registers' age bands to the report's.
import ../rules/ages { Ages, Bands, no_limit, write_bands }
import ../rules/breakdown { fitted_bands, report_bands }
import ../rules/tables
import ../state
import ./bands_field { typed_bands }
import ./figures { Figures }
import ./guarded { Guarded }
import ./scale { percent }

// A band such as "60+" is drawn this many years past the last age that any band names.
const open_band_years = 10

pub view AgeBands() {
  live bands = report_bands(state.form)

  fn choose(chosen: Bands?) { state.change(form => form.report_bands = chosen) }

  <section class="sheet">
    <hgroup>
      <h2>"Age bands"</h2>
      <p>
        "Registers seldom use the same bands. A count goes into one of the report's bands only if it fits there whole, so no age is ever guessed."
      </p>
    </hgroup>
    <div class="fields">
      <Guarded saved={:bands(@bands)}>
        <label class="grow">
          "Bands for the report"
          <input value={write_bands(@bands)} on.change={choose(typed_bands(value) else return)}/>
        </label>
      </Guarded>
      <button
        disabled={state.form.report_bands is none}
        data-tip="The finest bands that cut through no count"
        on.click={choose(none)}
      >
        "Fit to the registers"
      </button>
    </div>
    <Ladder bands={@bands}/>
    <ul class="legend">
      <li><i class="possible"></i>"Fits one of the report's bands"</li>
      <li><i class="tally"></i>"In no single band"</li>
    </ul>
  </section>
  <section class="sheet">
    <h2>"Attendances by age and sex"</h2>
    <Figures table={tables.attendance_by_age_and_sex(state.form)}/>
  </section>
}

// Every activity's bands, lined up under the report's along one scale of years.
view Ladder(bands: Bands) {
  live every_band = bands + state.form.activities.flat_map(activity => activity.bands)
  live oldest =
    @every_band.map(band => if band.until == no_limit { band.from } else { band.until }).max()
  live years = (@oldest else 0) + open_band_years

  <dl class="ladder">
    <dt><b>"The report"</b></dt>
    <dd>
      for band in bands key band.from { <Rung band={band} years={@years} class="certain"/> }
    </dd>
    for activity in state.form.activities {
      <dt>{activity.name}</dt>
      <dd>
        if activity.bands.is_empty() { <small>"No ages recorded"</small> }
        for band in activity.bands key band.from {
          fits = bands.any(wide => wide.contains(band))
          <Rung band={band} years={@years} class={if fits { "possible" } else { "tally" }}/>
        }
      </dd>
    }
  </dl>
}

view Rung(band: Ages, years: Int, ...span) {
  <span
    data-tip={band.label()}
    style.left="{percent(band.from, years)}%"
    style.width="{percent(min(band.until, years) - band.from, years)}%"
    ...
  >
    {band.label()}
  </span>
}
