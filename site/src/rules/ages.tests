fn tidied(text: Str) -> Text { write_bands(read_bands(text)) }

test "bands are read as people write them, and put in order" {
  expect tidied("0-4, 5–17, 18 to 59, 60+") == "0–4, 5–17, 18–59, 60+"
  expect tidied(" 18 + ; Under 5,") == "0–4, 18+"
  expect tidied("<1, 1, 2-4") == "0, 1, 2–4"
  expect tidied("  ") == ""
}

test "what isn't a band is refused" {
  expect read_bands(
    each("adults", "9-5", "<0", "5-", "-5", "1-2-3", "150+", "0-150", "0.5-4")
  ) fails BandsError.unreadable(_)
}

test "an age has no sign, so +60 isn't taken for people of just sixty" {
  expect read_bands(each("18-59, +60", "+5-9", "5-+9", "<+5", "0--0")) fails BandsError.unreadable(
    _
  )
}

test "bands that share an age are refused" {
  expect read_bands(each("0-5, 5-17", "18+, 60+", "3, 3")) fails BandsError.overlapping(_, _)
}

// No band that's typed or opened is older than this.
type Band = Ages where it.until <= no_limit

test "written bands read back the same" (given: List<Band>) {
  bands = shared_bands(given)
  expect read_bands(write_bands(bands)) == bands
}

test "mismatched bands are joined just where they cross" {
  given = read_bands("0-4, 5-17, 18-59, 60+") + read_bands("0-1, 2-4, 15-24")
  expect write_bands(shared_bands(given)) == "0–4, 5–59, 60+"
}

test "every given band fits in exactly one shared band" (given: List<Band>) {
  shared = shared_bands(given)
  expect given.all(band => shared.count(wide => wide.contains(band)) == 1)
}

test "a shared band couldn't be cut without cutting a given one" (given: List<Band>) {
  for band in shared_bands(given) {
    for cut in band.from + 1..band.until { expect given.any(it => it.from < cut < it.until) }
  }
}

test "bands in two quarters meet just if someone who ages once at most could be in both" {
  (early, late) = (each(1..5), each(1..5))
  bands = ["3", "4", "5", "6", "0-4", "4-5", "5+"].flat_map(it => read_bands(it))
  for a in bands {
    expect a.in_quarters(early).in_years(early) == a
    for b in bands {
      var could_be = false
      for age in 0..10 {
        for birthday in 2..=5 {
          (then, now) = (age + Int(early >= birthday), age + Int(late >= birthday))
          if a.from <= then < a.until and b.from <= now < b.until { could_be = true }
        }
      }

      expect a.in_quarters(early).meets(b.in_quarters(late)) == could_be
    }
  }
}

test "a band's edges are found again from any quarter, and one stretch just holds it in all four" (
  band: Band,
) {
  in_each = [1, 2, 3, 4].map(quarter => band.in_quarters(quarter))
  for ages in in_each {
    expect (edge_in_years(ages.from), edge_in_years(ages.until)) == (band.from, band.until)
  }

  stretch = band.in_any_quarter()
  expect in_each.map(it => it.from).min() == stretch.from
  expect in_each.map(it => it.until).max() == stretch.until
}
