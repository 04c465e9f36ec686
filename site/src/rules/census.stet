// What it means for a form to be true. It's put in terms of the form's own counts and facts, and
// shares no code with the way that they're gathered into evidence. The page never runs this file.
import ./crowd { Person, is_counted }
import ./form { Fact, Form, Village }
import ./register { Kind }

// The different people who really came, under the id of their village. Their registers are
// numbered as the form's activities are.
pub data Census { crowds: Map<Int, List<Person>> }

pub spec fn Census.crowd_in(self, village: Int) -> [Person] { @crowds.get(village) else [] }

pub spec fn Census.bears_out(self, form: Form) -> Bool {
  every village in form.villages { could_be(@crowd_in(village.id), form, village) }
}

// How many people of one kind really came.
pub spec fn Census.count(self, form: Form, kind: Kind) -> Int {
  form.villages.sum(village => @crowd_in(village.id).count(person => person.is_of(kind)))
}

// How many different people some register has recorded as being of one kind.
pub spec fn Census.count_recorded(self, form: Form, kind: Kind) -> Int {
  form.villages.sum(village => recorded_among(@crowd_in(village.id), form, village, kind))
}

pub spec fn recorded_among(crowd: [Person], form: Form, village: Village, kind: Kind) -> Int {
  crowd.count(person => any at, activity in form.activities {
    person.line_on(at, village.lines_at(activity.id)) is some(line) and line.is_recorded_as(kind)
  })
}

// Whether these could be the different people who were reached in the village.
pub spec fn could_be(crowd: [Person], form: Form, village: Village) -> Bool {
  crowd.size <= (village.population else 0)
    and (every person in crowd {
      any at in 0..form.activities.size { person.is_on(at) }
    })
    and are_counted(crowd, form, village)
    and every fact in form.facts {
      if is_about(fact, village) { is_true(fact, crowd, form) }
    }
}

pub spec fn are_counted(crowd: [Person], form: Form, village: Village) -> Bool {
  every at, activity in form.activities { is_counted(crowd, at, village.lines_at(activity.id)) }
}

pub spec fn is_about(fact: Fact, village: Village) -> Bool {
  fact.village is none or fact.village == village.id
}

pub spec fn is_true(fact: Fact, crowd: [Person], form: Form) -> Bool {
  both = crowd.count(it => came_to(it, form, fact.first) and came_to(it, form, fact.second))
  match fact.share {
    :exactly => both == fact.people
    :at_least => both >= fact.people
    :at_most => both <= fact.people
    :everyone => every person in crowd {
      if came_to(person, form, fact.first) { came_to(person, form, fact.second) }
    }
    :nobody => both == 0
  }
}

pub spec fn came_to(person: Person, form: Form, activity: Int) -> Bool {
  any at, listed in form.activities { listed.id == activity and person.is_on(at) }
}

pub spec fn has_anyone(village: Village) -> Bool {
  any register in village.registers {
    any line in register.lines { line.people > 0 }
  }
}

// Someone came just if some count is above zero.
pub proof fn counts_show_someone(crowd: [Person], form: Form, village: Village) {
  require form.holds_together() and form.villages.has(village) and could_be(crowd, form, village)
  claim (crowd.size > 0) == has_anyone(village)
}
