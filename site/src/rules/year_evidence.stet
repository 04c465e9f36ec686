// All that's known about one village over a year. yearbook.stet says how its parts stand for what
// was entered.
import ./bounds { Bounds }
import ./form { Quarter }
import ./register { Headcount, Register }

// The village in one quarter.
pub data Season { number: Quarter, bounds: Bounds }

// One register of the year, by its season's position and its own position in that.
pub data Seat { season: Size, register: Size }

// From `least` to `most` people are on both of two registers, in different quarters.
pub data Tie { first: Seat, second: Seat, least: Int, most: Int }
  where first.season != second.season

pub data YearEvidence { population: Headcount, seasons: List<Season>, ties: List<Tie> = [] }
  where ties.all(tie => max(tie.first.season, tie.second.season) < seasons.size)

pub fn YearEvidence.seats(self) -> List<Seat> {
  claim @has_just(result)

  var seats = List<Seat>()
  for at, season in @seasons {
    for register in 0..season.bounds.evidence.registers.size {
      seats.push(Seat { season: at, register })
    }
  }

  seats
}

// Whether each register has a seat, and each seat a register.
pub spec fn YearEvidence.has_just(self, seats: [Seat]) -> Bool {
  (every seat in seats {
    seat.season < @seasons.size
      and seat.register < @seasons[seat.season].bounds.evidence.registers.size
  })
    and every at, season in @seasons {
      every register in 0..season.bounds.evidence.registers.size {
        seats.has(Seat { season: at, register })
      }
    }
}

pub fn YearEvidence.register_at(self, seat: Seat) -> read Register {
  @seasons[seat.season].bounds.evidence.registers[seat.register]
}
