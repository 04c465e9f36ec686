// What it means for a whole year to be true. As in census.stet, it's put in terms of what was
// entered, and the page never runs this file.
import ./census { came_to, could_be, has_anyone }
import ./crowd { Person }
import ./form { Form }
import ./lives { Life, crowd_in }
import ./yearbook { Link, Session, Yearbook }

// The different people who really came during the year, under the name of their village.
pub data YearCensus { villages: Map<Text, List<Life>> }

pub spec fn YearCensus.lives_in(self, village: Text) -> [Life] { @villages.get(village) else [] }

pub spec fn YearCensus.bears_out(self, book: Yearbook) -> Bool {
  every name in book.village_names() { could_have_lived(@lives_in(name), book, name) }
}

pub spec fn could_have_lived(lives: [Life], book: Yearbook, name: Str) -> Bool {
  fit_population(lives.size, book, name)
    and (every life in lives {
      any at in 0..book.quarters.size { life.came_in(at) }
    })
    and (every at, form in book.quarters {
      could_be_in(crowd_in(lives, at, form.quarter), form, name)
    })
    and every link in book.links {
      if is_link_about(link, name) { is_link_true(link, lives, book) }
    }
}

// Whether that many people fit in the largest population of the quarters when it was served.
pub spec fn fit_population(people: Int, book: Yearbook, name: Str) -> Bool {
  people == 0 or any form in book.quarters {
    form.village_named(name) is some(village)
      and has_anyone(village)
      and people <= (village.population else 0)
  }
}

pub spec fn could_be_in(crowd: [Person], form: Form, name: Str) -> Bool {
  match form.village_named(name) {
    some(village) => could_be(crowd, form, village)
    none => crowd.size == 0
  }
}

pub spec fn is_link_about(link: Link, name: Str) -> Bool {
  link.village is none or link.village == name
}

pub spec fn is_link_true(link: Link, lives: [Life], book: Yearbook) -> Bool {
  both = lives.count(it => attended(it, book, link.first) and attended(it, book, link.second))
  match link.share {
    :exactly => both == link.people
    :at_least => both >= link.people
    :at_most => both <= link.people
    :everyone => every life in lives {
      if attended(life, book, link.first) { attended(life, book, link.second) }
    }
    :nobody => both == 0
  }
}

pub spec fn attended(life: Life, book: Yearbook, session: Session) -> Bool {
  any at, form in book.quarters {
    form.id == session.quarter and came_to(life.seen_in(at, form.quarter), form, session.activity)
  }
}
