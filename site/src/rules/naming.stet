// When two names are one village's, or one activity's. Listing either twice would count its people
// twice.
//
// Capitals never tell two names apart. Runs of spaces tell activities apart, but not villages.
// Older builds did let in *twins*, which are villages that differ only in their spaces, and a year
// that has them keeps them as two. So saved villages need only differ in `spelling`, while a
// name that's given now has to differ from the others in its `village_key`.
import unicode
import ./refusal { Refusal }

// Spaces count here, so this tells twins apart.
fn spelling(name: Str) -> Text { unicode.name_key(name) }

fn village_key(name: Str) -> Text { spelling(unicode.words(name).join(" ")) }

// Whether a saved year can have all these as villages, or as activities.
pub fn are_distinct(names: [Text]) -> Bool { Set.of(names.map(spelling)).size == names.size }

pub fn name_activity(typed: Str, others: [Text]) -> Text {
  name = trim_name(typed)
  wanted = spelling(name)
  if others.any(other => spelling(other) == wanted) { fail Refusal.name_taken(name) }
  name
}

// `here` has the quarter's villages. One that's only elsewhere `in_year` is added as it's written
// there.
pub fn name_new_village(typed: Str, here: [Text], in_year: [Text]) -> Text {
  name = trim_name(typed)
  if namesake(name, here) is not none { fail Refusal.name_taken(name) }
  match_villages([copy name], in_year).get(name) else name
}

// Taking the name of a village in any quarter would make the two into one.
pub fn name_renamed_village(was: Str, typed: Str, here: [Text], in_year: [Text]) -> Text {
  name = trim_name(typed)

  // New capitals bring it no nearer to any other village, even a twin.
  if spelling(name) == spelling(was) { return name }

  if namesake(name, here.filter(it => it != was)) is not none { fail Refusal.name_taken(name) }
  if namesake(name, in_year.filter(it => it != was)) is some(other) {
    fail Refusal.name_elsewhere(other)
  }

  name
}

// Gives the known name for each of `names` that has one, and none of those twice. Of twins, a name
// goes to the one that's spaced the same way, or else to the first.
pub fn match_villages(names: [Text], known: [Text]) -> Map<Text, Text> {
  var found = Map<Text, Text>()
  pair_up(edit found, names, known, spelling)
  pair_up(edit found, names, known, village_key)
  found
}

fn pair_up(edit found: Map<Text, Text>, names: [Text], known: [Text], key_of: fn(Str) -> Text) {
  unpaired = names.filter(it => not found.has(it))
  if unpaired.is_empty() { return }

  taken = Set.of(found.values())
  var free = known.filter(it => not taken.has(it)).map(it => (key_of(it), it))
  for name in unpaired {
    wanted = key_of(name)
    found[name] = free.remove(free.find_where(it => it.0 == wanted) else continue).1
  }
}

// The first of the villages that goes by this name, however it's typed.
fn namesake(name: Str, villages: [Text]) -> Text? {
  wanted = village_key(name)
  villages.first_where(it => village_key(it) == wanted)
}

fn trim_name(typed: Str) -> Text {
  name: Text = unicode.trim(typed)
  if name.is_empty() { fail Refusal.blank_name }
  name
}
