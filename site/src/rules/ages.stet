// Age bands, as registers and donors write them.
import json { Json }

// A band such as "60+" ends at an age that nobody reaches.
pub const no_limit = 150

// The same for a whole year's evidence, whose ages are in quarters of a year.
pub const no_limit_in_quarters = 4 * no_limit + 3

pub type Age = Int where 0 <= it <= no_limit_in_quarters

// The ages from `from` up to but not including `until`. All that's entered or saved is in whole
// years, so "5–17" has an `until` of 18. In a year's evidence they're in quarters of a year, as
// `in_quarters` explains.
pub data Ages { from: Age, until: Age } where from < until
Ages is Json

pub const all_ages = Ages { from: 0, until: no_limit }

pub fn Ages.contains(self, other: Ages) -> Bool { @from <= other.from and other.until <= @until }

pub fn Ages.meets(self, other: Ages) -> Bool { @from < other.until and other.from < @until }

// Over a year, a person's age is how many quarters old they are in Q4. That's one number for the
// whole year, and it gives their age in whole years in each quarter, which can go up just once. So
// a band in any quarter is a stretch of such ages, and two bands meet just if someone could be in
// both.
pub fn Ages.in_quarters(self, quarter: Int) -> Ages {
  Ages { from: 4 * @from + 4 - quarter, until: 4 * @until + 4 - quarter }
}

// The widest band in that quarter which lies within these ages in quarters.
pub fn Ages.in_years(self, quarter: Int) -> Ages {
  Ages { from: (@from + quarter - 1) / 4, until: (@until + quarter - 4) / 4 }
}

// The ages in quarters of anyone who's in this band in some quarter. The youngest are in it by Q4,
// and the oldest are still in it in Q1.
pub fn Ages.in_any_quarter(self) -> Ages {
  Ages { from: @in_quarters(4).from, until: @in_quarters(1).until }
}

// Takes either end of a band that's `in_quarters` back to years. The quarter needn't be known,
// since it adds less than a year.
pub fn edge_in_years(edge: Age) -> Age { edge / 4 }

pub fn Ages.label(self) -> Text {
  if @until == no_limit { return "{@from}+" }
  if @until == @from + 1 { "{@from}" } else { "{@from}–{@until - 1}" }
}

// Bands from youngest to oldest, of which no two share an age. There may be gaps between them.
pub type Bands = List<Ages> where are_in_order(it) and it.all(band => band.until <= no_limit)

pub fn are_in_order(bands: [Ages]) -> Bool {
  for i in 1..bands.size {
    if bands[i - 1].until > bands[i].from { return false }
  }

  true
}

pub proof fn share_no_age(bands: Bands) {
  claim every later in 0..bands.size {
    every earlier in 0..later { bands[earlier].until <= bands[later].from }
  }
}

pub fn write_bands(bands: [Ages]) -> Text { bands.map(band => band.label()).join(", ") }

pub type BandsError = unreadable(Text) | overlapping(Ages, Ages)

// Reads a list such as "<5, 5-17, 18+". Blank text means that ages weren't recorded.
pub fn read_bands(text: Str) -> Bands {
  var bands = List<Ages>()
  for part in text.replace(";", ",").split(',') {
    if part.is_blank() { continue }
    bands.push(read_band(part) else fail BandsError.unreadable(part.trim()))
  }

  bands.sort_by(band => band.from)
  for i in 1..bands.size {
    if bands[i - 1].until > bands[i].from { fail BandsError.overlapping(bands[i - 1], bands[i]) }
  }

  bands
}

fn read_band(written: Str) -> Ages? {
  text = written.lower_ascii().replace("–", "-").replace("to", "-").replace("under", "<")
  if text.trim().strip_prefix("<") is some(limit) { return span(0, try read_age(limit)) }
  if text.trim().strip_suffix("+") is some(first) { return span(try read_age(first), no_limit) }

  (first, last) = text.cut('-')
  span(try read_age(first), (try read_age(last else first)) + 1)
}

fn read_age(text: Str) -> Age? { Age.of(try text.trim().parse_digits(10)) }

fn span(from: Age, until: Int) -> Ages? {
  if from < until <= no_limit { Ages { from, until } } else { none }
}

// The finest bands that cut through none of the given ones. Bands that share an age are joined.
pub fn shared_bands(given: [Ages]) -> Bands {
  var joined = List<Ages>()
  for band in given.sorted_by(band => band.from) {
    if joined.last() is some(last) and band.from < last.until {
      joined[joined.size - 1] = Ages { from: last.from, until: max(last.until, band.until) }
    } else {
      joined.push(band)
    }
  }

  joined
}
