// The first part of the form: the project, and the villages where it works.
import icons { Icon }
import ../consent
import ../results
import ../rules/bounds { Bounds }
import ../rules/changes
import ../rules/form { Quarter, Village }
import ../rules/reach { is_served }
import ../rules/register { Headcount }
import ../rules/wording
import ../rules/year_changes
import ../state
import ./drafts { keep_drafts }
import ./guarded { Guarded }

pub view Villages() {
  <section class="sheet" tabindex="-1">
    <hgroup>
      <h2>"Villages"</h2>
      <p>
        "You can't reach more people than live somewhere. If people from several villages attend together, enter those villages as one place."
      </p>
    </hgroup>
    if not state.form.villages.is_empty() {
      <ul class="villages">
        for village in state.form.villages { <VillageCard village={village}/> }
      </ul>
      <ul class="legend">
        <li><i class="certain"></i>"Certainly reached"</li>
        <li><i class="possible"></i>"Possibly reached"</li>
        <li><i class="residents"></i>"Not reached"</li>
        <li>"A dot is 1% of a village."</li>
      </ul>
    }
    <NewVillage/>
  </section>
  <Project/>
}

view VillageCard(village: Village) {
  live place = results.reach?.places.first_where(it => it.id == village.id)

  fn rename(name: Text) {
    (quarter, id) = (state.form.id, village.id)
    state.change_year(book => year_changes.rename_village(edit book, quarter, id, name))
  }

  <li>
    <div class="title">
      <Guarded saved={:name(village.name)}>
        <input aria-label="Name of {village.name}" value={village.name} on.change={rename(value)}/>
      </Guarded>
      <button
        class="ghost icon"
        aria-label="Remove {village.name}"
        data-tip="Remove, with its counts"
        on.click={consent.propose(state.form.id, :remove_village(village.id))}
      >
        <Icon name={icons.trash_2}/>
      </button>
    </div>
    <Guarded saved={:number(village.population)}>
      <span class="input">
        <input
          aria-label="Population of {village.name}"
          inputmode="numeric"
          value={village.population}
          on.change={state.change(form => changes.set_population(edit form, village.id, value))}
        />
        <span>"live here"</span>
      </span>
    </Guarded>
    <Dots bounds={@place?.bounds}/>
    if @place is some(place) {
      <p class="reached">
        <b>{wording.range(place.bounds.lower.people, place.bounds.upper.people)}</b>" reached"
      </p>
    } else if results.problems.any(problem => problem.id == village.id) {
      <p class="reached danger">"Check its figures"</p>
    } else if is_served(village) {
      <p class="reached muted">"No range yet"</p>
    } else {
      <p class="reached muted">"No attendance yet"</p>
    }
  </li>
}

// The dots are drawn even with no bounds, so that nothing moves under the pointer when those go.
view Dots(bounds: Bounds?) {
  live shares = bounds.map(percent_reached)

  <div
    class="dots"
    role="img"
    aria-label={@shares.map(it => "{it.0}% to {it.1}% of the village") else "No range yet"}
  >
    for dot in 0..100 { <i class={dot_class(dot, @shares)}></i> }
  </div>
}

// The rounding is outward, so that the picture never looks surer than the figures are.
fn percent_reached(bounds: Bounds) -> (Int, Int) {
  population = bounds.evidence.population
  (bounds.lower.people * 100 / population, (bounds.upper.people * 100).ceil_div(population))
}

fn dot_class(dot: Int, shares: (Int, Int)?) -> Literal {
  (certain, possible) = shares else return "blank"
  if dot < certain { "certain" } else if dot < possible { "possible" } else { "residents" }
}

data Draft { name: Text = "", population: Headcount? = none }

// This is outside its view, so that it lasts while another part of the page is shown.
var draft = Draft {}

live drafts = keep_drafts(
  shown: @draft,
  blank: Draft {},
  is_begun: not @draft.name.is_blank() or @draft.population is not none,
  on.show: @draft = value,
)

view NewVillage() {
  fn add() {
    (quarter, name, people) = (state.form.id, copy @draft.name, @draft.population)
    is_added = state.change_year(book => year_changes.add_village(edit book, quarter, name, people))
    if not is_added { return }
    @drafts.clear()
    Window.focus("new-village")
  }

  <form class="fields" on.submit={add()}>
    <label class="grow">
      "New village" <input id="new-village" autocomplete="off" value={edit @draft.name}/>
    </label>
    <label>
      "Population" <input inputmode="numeric" autocomplete="off" value={edit @draft.population}/>
    </label>
    <button><Icon name={icons.plus}/>"Add village"</button>
  </form>
}

view Project() {
  fn renumber(number: Quarter) {
    id = state.form.id
    state.change_year(book => year_changes.renumber(edit book, id, number))
  }

  <section class="sheet">
    <h2>"Project and quarter"</h2>
    <div class="fields">
      <Guarded saved={:text(state.form.project)}>
        <label class="grow">
          "Project"
          <input
            value={state.form.project}
            on.change={state.change_details(form => form.project = value)}
          />
        </label>
      </Guarded>
      <Guarded saved={:text(state.form.district)}>
        <label class="grow">
          "District"
          <input
            value={state.form.district}
            on.change={state.change_details(form => form.district = value)}
          />
        </label>
      </Guarded>
    </div>
    <div class="fields">
      <Guarded saved={:text(state.form.officer)}>
        <label class="grow">
          "Field officer"
          <input value={state.form.officer} on.change={state.change(form => form.officer = value)}/>
        </label>
      </Guarded>
      <label>
        "Quarter"
        <select value={state.form.quarter} on.change={renumber(value)}>
          for quarter in 1..=4 { <option value="{quarter}">"Q{quarter}"</option> }
        </select>
      </label>
      <Guarded saved={:number(state.form.year)}>
        <label>
          "Year"
          <input
            inputmode="numeric"
            value={state.form.year}
            on.change={state.change_details(form => form.year = value)}
          />
        </label>
      </Guarded>
    </div>
  </section>
}
