import ./evidence { Evidence }
import ./samples { line, overlap, village }
import ./year_evidence { Season, Seat }

// The first quarter is Q1, and so on. The population is the largest of theirs.
fn bounds_for(quarters: [Evidence], ties: [Tie] = []) -> (Int, Int) {
  seasons =
    List.filled_by(quarters.size, at => Season { number: at + 1, bounds: Bounds.of(quarters[at]) })

  population = quarters.map(it => it.population).max() else 0
  bounds = YearBounds.of(YearEvidence { population, seasons, ties })
  (bounds.lower, bounds.upper)
}

// Each quarter has one register, with one count of girls.
fn girls(bands: [Text]) -> (Int, Int) {
  bounds_for(bands.map(band => village(999, [[line(100, :female, band)]])))
}

fn tie(first: Size, second: Size, least: Int, most: Int = 9999, register: Size = 0) -> Tie {
  Tie {
    first: Seat { season: first, register },
    second: Seat { season: second, register },
    least,
    most,
  }
}

test "people may turn one year older, once in the year, and never get younger" {
  expect girls(["0-4", "5-17"]) == (100, 200)
  expect girls(["5-17", "0-4"]) == (200, 200)
  expect girls(["0-4", "6-17"]) == (200, 200)
  expect girls(["4", "4", "5", "5"]) == (100, 400)
  expect girls(["4", "5", "6"]) == (200, 300)
  expect girls(["4", "5", "4"]) == (200, 300)
  expect girls(["", "5-17", "0-4"]) == (200, 300)
}

test "within a quarter, nobody is in two bands" {
  both = village(999, [[line(100, :female, "0-4")], [line(100, :female, "5-17")]])
  expect bounds_for([village(999, [[line(30, :male)]]), both]) == (230, 230)
}

test "a quarter's facts add to the groups of another" {
  adults = [line(100, band: "18+")]
  apart = village(999, [adults, adults], [overlap(0, 1, most: 0)])
  expect bounds_for([apart, village(999, [[line(50, band: "0-4")]])]) == (250, 250)
}

test "a quarter's own population limits what it adds to the year" {
  quarters = [village(120, [[line(100)], [line(100)]]), village(900, [[line(70)]])]
  expect bounds_for(quarters) == (100, 190)
  expect bounds_for(quarters, [tie(1, 0, 30)]) == (100, 160)
}

test "the repeats at several activities are all taken off" {
  quarter = village(999, [[line(100)], [line(60)]])
  ties = [tie(1, 0, 100), tie(1, 0, 60, register: 1)]
  expect bounds_for([quarter, quarter], ties) == (100, 160)
}

test "quarters that can't all be true are refused" {
  (women, men) = (village(500, [[line(400, :female)]]), village(500, [[line(400, :male)]]))
  expect bounds_for([women, men]) fails Conflict.crowded(800)
  expect bounds_for([women, women], [tie(0, 1, 401)]) fails Conflict.too_many_repeats(
    0,
    1,
    401,
    400,
  )
  chain = [tie(1, 0, 400), tie(2, 1, 400), tie(2, 0, 0, most: 399)]
  expect bounds_for([women, women, women], chain) fails Conflict(_)
}
