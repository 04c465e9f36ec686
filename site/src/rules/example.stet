// A made-up quarter, whose headline adds up every register.
import ./ages { read_bands }
import ./changes { add_activity, add_fact, add_village, set_count }
import ./form { Fact, Form }
import ./register { Headcount, Line }

pub const example: Form = build_example() catch _ { panic("the example is well formed") }

fn build_example() -> Form {
  var form = Form {
    ..Form(),
    project: "Lower River Recovery",
    district: "Senga District",
    officer: "A. Phiri",
    quarter: 4,
    year: 2026,
    headline: 3340,
    is_example: true,
  }

  kalemba = add_village(edit form, "Kalemba", 1200)
  mwanda = add_village(edit form, "Mwanda", 700)
  tessero = add_village(edit form, "Tessero", 650)
  old_ferry = add_village(edit form, "Old Ferry", 300)

  hygiene = add_activity(edit form, "Hygiene sessions", read_bands("5-17, 18-59, 60+"))
  fill(edit form, kalemba, hygiene, female: [150, 240, 30], male: [140, 110, 20])
  fill(edit form, mwanda, hygiene, female: [90, 130, 15], male: [85, 60, 10])
  fill(edit form, tessero, hygiene, female: [60, 85, 10], male: [50, 40, 5])
  fill_unknown_age(edit form, kalemba, hygiene, female: 20, male: 10)

  cash = add_activity(edit form, "Cash grants", read_bands("18-59, 60+"))
  fill(edit form, kalemba, cash, female: [260, 45], male: [70, 35])
  fill(edit form, mwanda, cash, female: [150, 25], male: [40, 20])
  fill(edit form, tessero, cash, female: [90, 15], male: [25, 10])
  fill(edit form, old_ferry, cash, female: [50, 10], male: [15, 5])

  nutrition = add_activity(edit form, "Nutrition screening", read_bands("0-4"))
  fill(edit form, kalemba, nutrition, female: [95], male: [85])
  fill(edit form, mwanda, nutrition, female: [55], male: [55])
  fill(edit form, tessero, nutrition, female: [35], male: [35])
  fill(edit form, old_ferry, nutrition, female: [22], male: [23])

  youth = add_activity(edit form, "Youth training", read_bands("15-24"))
  fill(edit form, kalemba, youth, female: [45], male: [55])
  fill(edit form, mwanda, youth, female: [20], male: [30])

  seeds = add_activity(edit form, "Seed fair", [])
  fill_unknown_age(edit form, kalemba, seeds, female: 130, male: 170)
  fill_unknown_age(edit form, tessero, seeds, female: 40, male: 60)
  set_count(edit form, mwanda, seeds, Line { sex: :unknown, ages: none, people: 160 })

  for fact in [
    Fact {
      share: :exactly,
      people: 300,
      first: cash,
      second: hygiene,
      village: kalemba,
      source: "Names compared on both registers",
    },
    Fact {
      share: :at_least,
      people: 200,
      first: seeds,
      second: hygiene,
      village: kalemba,
      source: "Show of hands at the fair",
    },
    Fact { share: :everyone, first: youth, second: hygiene, source: "Trainees signed up there" },
  ] {
    add_fact(edit form, fact)
  }

  form.report_bands = read_bands("0-4, 5-17, 18-59, 60+")
  form
}

// Each list has a count for each of the activity's bands.
fn fill(edit form: Form, village: Int, activity: Int, female: [Headcount], male: [Headcount]) {
  bands = copy (form.activity(activity) else panic("it was just added")).bands
  for at, ages in bands {
    set_count(edit form, village, activity, Line { sex: :female, ages, people: female[at] })
    set_count(edit form, village, activity, Line { sex: :male, ages, people: male[at] })
  }
}

fn fill_unknown_age(
  edit form: Form,
  village: Int,
  activity: Int,
  female: Headcount,
  male: Headcount,
) {
  set_count(edit form, village, activity, Line { sex: :female, ages: none, people: female })
  set_count(edit form, village, activity, Line { sex: :male, ages: none, people: male })
}
