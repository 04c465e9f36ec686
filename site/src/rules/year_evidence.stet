// All that's known about one village over a year.
import ./bounds { Bounds }
import ./evidence { Evidence, Overlap }
import ./form { Quarter }
import ./register { Headcount, Line, Register }

// The village in one quarter.
pub data Season { number: Quarter, bounds: Bounds }

// One register of the year, by its season's position and its own position in that.
pub data Seat { season: Size, register: Size }

// From `least` to `most` people are on both of two registers, in different quarters.
pub data Tie { first: Seat, second: Seat, least: Int, most: Int } where first.season != second.season

pub data YearEvidence { population: Headcount, seasons: List<Season>, ties: List<Tie> = [] }
  where ties.all(tie => max(tie.first.season, tie.second.season) < seasons.size)

pub fn YearEvidence.seats(self) -> List<Seat> {
  var seats = List<Seat>()
  for at, season in @seasons {
    for register in 0..season.bounds.evidence.registers.size {
      seats.push(Seat { season: at, register })
    }
  }

  seats
}

pub fn YearEvidence.register_at(self, seat: Seat) -> read Register {
  @seasons[seat.season].bounds.evidence.registers[seat.register]
}

// The whole year as one piece of evidence, which has a register for each seat.
pub fn YearEvidence.joined(self) -> Evidence {
  seats = @seats()
  var overlaps = @ties.map(tie => overlap_at(seats, tie.first, tie.second, tie.least, tie.most))
  for at, season in @seasons {
    for it in season.bounds.evidence.overlaps {
      first = Seat { season: at, register: it.first }
      second = Seat { season: at, register: it.second }
      overlaps.push(overlap_at(seats, first, second, it.least, it.most))
    }
  }

  registers = seats.map(seat => in_quarters(@register_at(seat), @seasons[seat.season].number))
  Evidence { population: @population, registers, overlaps, is_year: true }
}

fn overlap_at(seats: [Seat], first: Seat, second: Seat, least: Int, most: Int) -> Overlap {
  Overlap {
    first: seats.find(first) else panic("every register has a seat"),
    second: seats.find(second) else panic("every register has a seat"),
    least,
    most,
  }
}

fn in_quarters(register: Register, quarter: Quarter) -> Register {
  lines = register.lines.map(line => Line { ..line, ages: line.ages?.in_quarters(quarter) })
  Register { activity: register.activity, lines }
}
