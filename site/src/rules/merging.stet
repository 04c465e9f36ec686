// Adds the quarters of a saved file to a year.
import unicode
import ./changes { Refusal }
import ./form { village_key }
import ./year_changes { FreshId, change_details, give_new_ids, rename_villages }
import ./yearbook { Yearbook }

pub fn check_file(book: Yearbook, file: Yearbook) {
  claim succeeds
    == (file.year() == book.year() and every form in file.quarters {
      every held in book.quarters { held.quarter != form.quarter }
    })

  if file.year() != book.year() { fail Refusal.other_year(file.year(), book.year()) }
  if file.numbers().first_where(it => book.numbers().has(it)) is some(number) {
    fail Refusal.quarter_taken(number)
  }
}

// The year's name for each of the file's villages that matches one. Either may be an older build's,
// with two villages that differ only in their spaces. So those that are spaced alike are paired
// first, and none is paired twice.
fn matches(book: Yearbook, file: Yearbook) -> Map<Text, Text> {
  var found = Map<Text, Text>()
  pair_up(edit found, book, file, unicode.name_key)
  pair_up(edit found, book, file, village_key)
  found
}

fn pair_up(edit found: Map<Text, Text>, book: Yearbook, file: Yearbook, key_of: fn(Str) -> Text) {
  taken = Set.of(found.values())
  var free = book.village_names().filter(it => not taken.has(it)).map(it => (key_of(it), it))
  for name in file.village_names().filter(it => not found.has(it)) {
    wanted = key_of(name)
    found[name] = free.remove(free.find_where(it => it.0 == wanted) else continue).1
  }
}

// The file's villages whose names match none of the year's.
pub fn unmatched(book: Yearbook, file: Yearbook) -> List<Text> {
  matched = matches(book, file)
  file.village_names().filter(name => not matched.has(name))
}

// `answers` has the year's name for each unmatched village, or none if it's another village.
pub fn add_quarters(
  edit book: Yearbook,
  take file: Yearbook,
  answers: Map<Text, Text?>,
  fresh: FreshId,
) {
  check_file(book, file)
  rename_villages(edit file, new_names(book, file, answers))

  (ours, theirs) = (copy book.latest(), copy file.latest())
  give_new_ids(edit file, book, fresh)
  book.quarters += file.quarters
  book.quarters.sort_by(form => form.quarter)
  book.links += file.links

  if book.headline is none { book.headline = file.headline }
  change_details(edit book, form => {
    form.project = if ours.project.is_blank() { theirs.project } else { ours.project }
    form.district = if ours.district.is_blank() { theirs.district } else { ours.district }
    form.is_example = ours.is_example
  })
}

// What each of the file's villages will be called. Another tab may have renamed or removed one of
// the year's since the answers were given.
fn new_names(book: Yearbook, file: Yearbook, answers: Map<Text, Text?>) -> Map<Text, Text> {
  (matched, known) = (matches(book, file), Set.of(book.village_names()))
  var names = Map<Text, Text>(), taken_by = Map<Text, Text>()
  for name in file.village_names() {
    new_name = matched.get(name) else match answers.get(name) {
      some(none) => name
      some(some(answer)) if known.has(answer) => answer
      else => fail Refusal.unmatched(name)
    }

    if taken_by.get(new_name) is some(other) { fail Refusal.same_village(other, name) }
    taken_by[new_name] = name
    names[name] = new_name
  }

  names
}
