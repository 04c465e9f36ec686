// The main figures of a quarter or of a year, which are shown and checked in the same way.

pub data Totals { villages: Int, population: Int, attendance: Int, lower: Int, upper: Int }
  where 0 <= lower <= upper <= population
