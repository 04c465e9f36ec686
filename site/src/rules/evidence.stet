// All that's known about one village. yearbook.stet says how its parts stand for what was entered.
import ./ages { Ages, all_ages, no_limit_in_quarters }
import ./register { Headcount, Register }

// From `least` to `most` people are on both of two registers, which are named by their positions.
pub data Overlap { first: Size, second: Size, least: Int, most: Int }

// A year's evidence has the registers of several quarters, with their ages as `Ages.in_quarters`.
pub data Evidence {
  population: Headcount,
  registers: List<Register>,
  overlaps: List<Overlap> = [],
  is_year: Bool = false,
}

pub fn Evidence.all_ages(self) -> Ages {
  if @is_year { Ages { from: 0, until: no_limit_in_quarters } } else { all_ages }
}

pub fn Overlap.joins(self, a: Int, b: Int) -> Bool {
  (@first == a and @second == b) or (@first == b and @second == a)
}

// The registers added together, which counts a person once for each activity.
pub fn Evidence.attendance(self) -> Int { @registers.sum(register => register.attendance()) }

// How many people are known to be on both registers.
pub fn Evidence.least_shared(self, a: Int, b: Int) -> Int {
  claim result >= 0
  claim result == 0 or any overlap in @overlaps { overlap.joins(a, b) and overlap.least == result }
  claim every overlap in @overlaps {
    if overlap.joins(a, b) { result >= overlap.least }
  }

  var least = 0
  for overlap in @overlaps {
    if overlap.joins(a, b) and overlap.least > least { least = overlap.least }
  }

  least
}

// How many people could be on both registers, given that it's no more than `limit`.
pub fn Evidence.most_shared(self, a: Int, b: Int, limit: Int) -> Int {
  claim result == limit
    or any overlap in @overlaps { overlap.joins(a, b) and overlap.most == result }

  var most = limit
  for overlap in @overlaps {
    if overlap.joins(a, b) and overlap.most < most { most = overlap.most }
  }

  most
}
