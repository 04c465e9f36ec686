// The changes that take counts or facts with them, and what each would take.
import ./ages { Bands }
import ./changes
import ./form { Fact, Form }
import ./refusal { Refusal }
import ./register { Line }
import ./year_changes { changes_only, place_of }
import ./yearbook { Link, Yearbook }

pub type Cut = remove_village(Int) | remove_activity(Int) | set_bands(Int, Bands)

// A box that has people in it, with the ids of its village and its activity.
pub data Count { village: Int, activity: Int, line: Line }

// A count is lost if it leaves its box, even for a wider one.
pub data Loss { counts: List<Count>, facts: List<Fact>, links: List<Link> = [] }

pub fn Loss.is_empty(self) -> Bool {
  @counts.is_empty() and @facts.is_empty() and @links.is_empty()
}

pub fn Loss.attendances(self) -> Int { @counts.sum(count => count.line.people) }

pub fn loss_from(book: Yearbook, quarter: Int, cut: Cut) -> Loss {
  at = place_of(book, quarter)
  after = after_cut(book, at, cut)
  Loss {
    ..lost_between(book.quarters[at], after.quarters[at]),
    links: book.links.filter(link => not after.links.has(link)),
  }
}

// It's refused if more would go than was agreed to, as when another tab has entered more.
pub fn make_cut(edit book: Yearbook, quarter: Int, cut: Cut, agreed: Loss) {
  claim changes_only(quarter, old book, book)
  claim every at, was in (old book).quarters {
    if was.holds_together() { book.quarters[at].holds_together() }
  }

  claim if fails { identical(book, old book) }
  claim if succeeds {
    every at, was in (old book).quarters {
      identical(book.quarters[at], was) or loses_only(agreed, was, book.quarters[at])
    }
  }

  claim every link in (old book).links { book.links.has(link) or agreed.links.has(link) }

  at = place_of(book, quarter)
  after = after_cut(book, at, cut)
  loss = lost_between(book.quarters[at], after.quarters[at])
  (counts, facts) = (Set.of(agreed.counts), Set.of(agreed.facts))
  is_agreed = loss.counts.all(it => counts.has(it))
    and loss.facts.all(it => facts.has(it))
    and book.links.all(link => after.links.has(link) or agreed.links.has(link))
  if not is_agreed { fail Refusal.more_to_lose }

  book = after
}

pub spec fn loses_only(loss: Loss, before: Form, after: Form) -> Bool {
  (every fact in before.facts { after.facts.has(fact) or loss.facts.has(fact) })
    and every village in before.villages {
      every register in village.registers {
        every line in register.lines {
          count = Count { village: village.id, activity: register.activity, line }
          line.people == 0 or is_kept(count, after) or loss.counts.has(count)
        }
      }
    }
}

// Whether the count's people are still in their own box. That of unknown ages may have gained some.
pub spec fn is_kept(count: Count, form: Form) -> Bool {
  any village in form.villages {
    village.id == count.village and any line in village.lines_at(count.activity) {
      line.sex == count.line.sex
        and line.ages == count.line.ages
        and line.people >= count.line.people
    }
  }
}

fn after_cut(take book: Yearbook, at: Size, cut: Cut) -> Yearbook {
  edit form = book.quarters[at]
  match cut {
    :remove_village(id) => changes.remove_village(edit form, id)
    :remove_activity(id) => changes.remove_activity(edit form, id)
    :set_bands(id, bands) => changes.set_bands(edit form, id, bands)
  }

  book.links = book.links.filter(link => book.knows_parts_of(link))
  book
}

fn lost_between(before: Form, after: Form) -> Loss {
  claim loses_only(result, before, after)

  counts = before.villages.flat_map(
    village => village.registers.flat_map(register => register.lines.map(line => Count {
      village: village.id,
      activity: register.activity,
      line,
    }))
  )

  Loss {
    counts: counts.filter(count => count.line.people > 0 and not has_count(after, count)),
    facts: before.facts.filter(fact => not after.facts.has(fact)),
  }
}

fn has_count(form: Form, count: Count) -> Bool {
  claim if result { is_kept(count, form) }

  village = form.village(count.village) else return false
  was = count.line
  lines = village.register(count.activity).lines
  lines.any(now => now.sex == was.sex and now.ages == was.ages and now.people >= was.people)
}
