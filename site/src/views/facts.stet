// The parts for listing and adding facts, which a quarter's and the year's both use.
import icons { Icon }
import ../rules/form { Share }
import ../rules/register { Headcount }

// A fact that's being filled in. With no `village`, it's about every one. `first` and `second` are
// the values of the chosen options.
pub data Draft<Village> {
  village: Village? = none,
  share: Share = :exactly,
  people: Headcount? = none,
  first: Text? = none,
  second: Text? = none,
  source: Text = "",
}

// What keeps a draft from being a fact.
pub table Gap | advice: Str {
  activities  | "Choose two different activities."
  quarters    | "Choose activities in two different quarters."
  village     | "Choose the village where that number was counted."
  absent      | "Choose a village that's in both quarters."
  people      | "Say how many people."
}

// It's 0 for a share that has no number.
pub fn people_in<Village>(draft: Draft<Village>) -> Headcount {
  if not draft.share.has_number { return 0 }
  if draft.village is none { fail Gap.village }
  draft.people else fail Gap.people
}

// `villages` and `activities` are the options to choose from. The caller holds the village in its
// own way, so `village` is the value of that one's option, or "" for none.
pub view FactFields<Village: Copy + Owned>(
  edit draft: Draft<Village>,
  village: Str,
  villages: view(),
  activities: view(),
  on.choose_village: Text,
  on.add,
) {
  <form class="new-fact" on.submit={on.add()}>
    <div class="fields">
      <label class="grow">
        "In"
        <select value={village} on.change={on.choose_village(value)}>
          <option value="">
            if @draft.share.has_number { "Choose a village" } else { "Every village" }
          </option>
          villages()
        </select>
      </label>
      <label>
        "How many"
        <select value={edit @draft.share}>
          for it in Share.all { <option value={it.name}>{it.label}</option> }
        </select>
      </label>
      if @draft.share.has_number {
        <label>
          "People"
          <input
            id="fact-people"
            inputmode="numeric"
            autocomplete="off"
            value={edit @draft.people}
          />
        </label>
      }
    </div>
    <div class="fields">
      <ActivityChoice label="Who came to" chosen={edit @draft.first}>activities()</ActivityChoice>
      <ActivityChoice label="Also came to" chosen={edit @draft.second}>activities()</ActivityChoice>
    </div>
    <div class="fields">
      <label class="grow">
        "How you know"
        <input placeholder="Optional. It goes in the report." value={edit @draft.source}/>
      </label>
      <button><Icon name={icons.plus}/>"Add fact"</button>
    </div>
  </form>
}

view ActivityChoice(label: Str, edit chosen: Text?, children: view()) {
  <label class="grow">
    {label}
    <select value={edit @chosen}>
      <option value="">"Choose an activity"</option>
      children()
    </select>
  </label>
}

pub view FactRow(sentence: Str, source: Str, on.remove) {
  <li>
    <div><p>{sentence}</p><small>{source}</small></div>
    <button
      class="ghost icon"
      aria-label="Remove: {sentence}"
      data-tip="Remove"
      on.click={on.remove()}
    >
      <Icon name={icons.trash_2}/>
    </button>
  </li>
}
