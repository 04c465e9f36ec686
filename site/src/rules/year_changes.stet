// The changes that concern more than one quarter. Those within a quarter are in changes.stet.
import ./changes
import ./form { Form, Quarter, Village }
import ./naming { name_renamed_village }
import ./refusal { Refusal }
import ./register { Headcount }
import ./yearbook { Link, Session, Yearbook }

// Where the search for an unused id starts. The page draws it at random, since a tab may still hold
// the id of a quarter that has gone, and that mustn't come to mean another.
pub type FreshId = u32

// Whether no quarter but this one has changed at all.
pub spec fn changes_only(id: Int, before: Yearbook, after: Yearbook) -> Bool {
  after.quarters.size == before.quarters.size
    and every at, was in before.quarters { was.id == id or identical(after.quarters[at], was) }
}

// Changes one quarter, and no other. Another tab may have replaced it since it was opened.
pub fn change_quarter<E>(edit book: Yearbook, id: Int, make_change: pure fn(edit Form) fails E) {
  claim changes_only(id, old book, book)

  at = place_of(book, id)
  make_change(edit book.quarters[at])
}

pub fn place_of(book: Yearbook, id: Int) -> Size {
  book.quarters.find_where(it => it.id == id) else fail Refusal.quarter_gone
}

// For what's the same all year, such as the project's name.
pub fn change_details(edit book: Yearbook, make_change: pure fn(edit Form)) {
  for edit form in book.quarters { make_change(edit form) }
}

pub fn renumber(edit book: Yearbook, id: Int, number: Quarter) {
  claim if (old book).quarters.any(it => it.quarter == number and it.id != id) { fails }
  claim book.quarters.size == (old book).quarters.size
  claim every was in (old book).quarters {
    book.quarters.has(was) or (was.id == id and book.quarters.has(Form { ..was, quarter: number }))
  }

  at = place_of(book, id)
  if book.quarters.any(it => it.quarter == number and it.id != id) {
    fail Refusal.quarter_taken(number)
  }

  book.quarters[at].quarter = number
  book.quarters.sort_by(it => it.quarter)
}

pub fn add_village(edit book: Yearbook, quarter: Int, typed: Str, population: Headcount?) {
  claim changes_only(quarter, old book, book)

  at = place_of(book, quarter)
  in_year = book.village_names()
  changes.add_village(edit book.quarters[at], typed, population, in_year)
}

// The new name goes to every quarter.
pub fn rename_village(edit book: Yearbook, quarter: Int, village: Int, typed: Str) {
  claim book.quarters.size == (old book).quarters.size
  claim every at, was in (old book).quarters { differs_in_names(was, book.quarters[at]) }

  form = book.quarters[place_of(book, quarter)]
  was = copy (form.village(village) else return).name
  name = name_renamed_village(was, typed, form.villages.map(it => it.name), book.village_names())
  rename_villages(edit book, Map.of([was], it => (it, name)))
}

// Gives each village whose name is a key its new one, in every quarter.
pub fn rename_villages(edit book: Yearbook, names: Map<Text, Text>) {
  claim book.quarters.size == (old book).quarters.size
  claim every at, was in (old book).quarters { differs_in_names(was, book.quarters[at]) }

  for edit form in book.quarters {
    for edit village in form.villages { village.name = names.get(village.name) else continue }
  }

  for edit link in book.links {
    link.village = names.get(link.village else continue) else continue
  }
}

// Whether nothing has changed but what the villages are called.
pub spec fn differs_in_names(before: Form, after: Form) -> Bool {
  after == Form { ..before, villages: after.villages }
    and after.villages.size == before.villages.size
    and every at, was in before.villages {
      after.villages[at] == Village { ..was, name: after.villages[at].name }
    }
}

pub fn add_link(edit book: Yearbook, link: Link) {
  claim identical(book.quarters, (old book).quarters)

  if not book.knows_parts_of(link) { fail Refusal.quarters_changed }
  book.links.push(link)
}

// `shown_at` tells the fact from its doubles, unless another tab has moved it since it was shown.
pub fn remove_link(edit book: Yearbook, link: Link, shown_at: Size) {
  spec was = (old book).links
  claim identical(book.quarters, (old book).quarters)
  claim if was.get(shown_at) == link { book.links == was[..shown_at] + was[shown_at + 1..] }
  claim book.links.filter(it => it != link) == was.filter(it => it != link)
  claim book.links.size == was.size - Int(was.has(link))

  at = if book.links.get(shown_at) == link { shown_at } else { book.links.find(link) else return }
  _ = book.links.remove(at)
}

// The quarter after the latest, with its villages and activities.
pub fn next_quarter(book: Yearbook) -> Form {
  var next: Form = book.latest()
  changes.start_next_quarter(edit next)
  next
}

pub fn start_next_quarter(edit book: Yearbook, fresh: FreshId) {
  claim if fails { identical(book, old book) }
  claim if succeeds { book.quarters == (old book).quarters + [book.latest()] }

  if book.latest().quarter == 4 { fail Refusal.quarters_changed }
  book.quarters.push(Form { ..next_quarter(book), id: unused_id(book, Int(fresh)) })
}

// It's refused unless the quarters that would go are those of the period that was agreed to.
pub fn start_next_year(edit book: Yearbook, agreed: Str, fresh: FreshId) {
  if book.period() != agreed { fail Refusal.quarters_changed }
  replace_year(edit book, Yearbook.of(next_quarter(book)), fresh)
}

// Nothing that was begun on the old year can be finished on the new one, even if they look alike.
pub fn replace_year(edit book: Yearbook, take next: Yearbook, fresh: FreshId) {
  claim book.id != (old book).id
  claim every form in book.quarters { (old book).quarter(form.id) is none }

  give_new_ids(edit next, book, fresh)
  next.id = if Int(fresh) == book.id { book.id + 1 } else { Int(fresh) }
  book = next
}

// Gives a file's quarters ids that none of the book's has.
pub fn give_new_ids(edit file: Yearbook, book: Yearbook, fresh: FreshId) {
  claim every form in file.quarters { book.quarter(form.id) is none }

  var ids = Map<Int, Int>(), from = Int(fresh)
  for edit form in file.quarters {
    id = unused_id(book, from)
    ids[form.id] = id
    form.id = id
    from = id + 1
  }

  for edit link in file.links {
    link = Link { ..link, first: moved(link.first, ids), second: moved(link.second, ids) }
  }
}

fn moved(session: Session, ids: Map<Int, Int>) -> Session {
  Session { ..session, quarter: ids.get(session.quarter) else panic("the file is whole") }
}

fn unused_id(book: Yearbook, from: Int) -> Int {
  var id = from
  while book.quarter(id) is not none { id += 1 }

  id
}

// Undo doesn't give back the ids of what it takes away, since a draft may still hold them.
pub fn keep_ids_used(edit restored: Yearbook, undone: Yearbook) {
  claim restored.quarters.size == (old restored).quarters.size
  claim every at, was in (old restored).quarters {
    now = restored.quarters[at]
    now == Form { ..was, last_id: now.last_id }
      and now.last_id >= was.last_id
      and now.last_id >= (undone.quarter(was.id)?.last_id else 0)
  }

  for edit form in restored.quarters {
    form.last_id = max(form.last_id, undone.quarter(form.id)?.last_id else continue)
  }
}
