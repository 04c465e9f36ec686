// Adds the quarters of a saved file to a year.
import ./naming { match_villages }
import ./refusal { Refusal }
import ./year_changes { FreshId, change_details, give_new_ids, rename_villages }
import ./yearbook { Yearbook }

pub fn check_file(book: Yearbook, file: Yearbook) {
  claim succeeds
    == (file.year() == book.year() and every form in file.quarters {
      every held in book.quarters { held.quarter != form.quarter }
    })

  if file.year() != book.year() { fail Refusal.other_year(file.year(), book.year()) }
  if file.numbers().first_where(it => book.numbers().has(it)) is some(number) {
    fail Refusal.quarter_taken(number)
  }
}

// The file's villages whose names match none of the year's.
pub fn unmatched(book: Yearbook, file: Yearbook) -> List<Text> {
  names = file.village_names()
  matched = match_villages(names, book.village_names())
  names.filter(name => not matched.has(name))
}

// `answers` has the year's name for each unmatched village, or none if it's another village.
pub fn add_quarters(
  edit book: Yearbook,
  take file: Yearbook,
  answers: Map<Text, Text?>,
  fresh: FreshId,
) {
  check_file(book, file)
  rename_villages(edit file, new_names(book, file, answers))

  (ours, theirs) = (copy book.latest(), copy file.latest())
  give_new_ids(edit file, book, fresh)
  book.quarters += file.quarters
  book.quarters.sort_by(form => form.quarter)
  book.links += file.links

  if book.headline is none { book.headline = file.headline }
  change_details(edit book, form => {
    form.project = if ours.project.is_blank() { theirs.project } else { ours.project }
    form.district = if ours.district.is_blank() { theirs.district } else { ours.district }
    form.is_example = ours.is_example
  })
}

// What each of the file's villages will be called. Another tab may have renamed or removed one of
// the year's since the answers were given.
fn new_names(book: Yearbook, file: Yearbook, answers: Map<Text, Text?>) -> Map<Text, Text> {
  (ours, theirs) = (book.village_names(), file.village_names())
  (matched, known) = (match_villages(theirs, ours), Set.of(ours))
  var names = Map<Text, Text>(), taken_by = Map<Text, Text>()
  for name in theirs {
    new_name = matched.get(name) else match answers.get(name) {
      some(none) => name
      some(some(answer)) if known.has(answer) => answer
      else => fail Refusal.unmatched(name)
    }

    if taken_by.get(new_name) is some(other) { fail Refusal.same_village(other, name) }
    taken_by[new_name] = name
    names[name] = new_name
  }

  names
}
