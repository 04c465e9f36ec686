// The bounds of the open quarter and of the year, or the problems that leave them with none.
import ./rules/reach { problems_in, reach_of }
import ./rules/year_problems { year_problems_in }
import ./rules/year_reach { year_reach_of }
import ./rules/yearbook { Yearbook }
import ./state

pub live reach = reach_of(state.form)
pub live problems = if @reach is none { problems_in(state.form) } else { [] }

// The year is worked out only while it's shown, so that it can't slow the entering of counts.
live year_figures: Yearbook? = if state.is_year_open {
  Yearbook { ..state.book, headline: none }
} else {
  none
}

pub live year_reach = if @year_figures is some(figures) { year_reach_of(figures) } else { none }

pub live year_problems = if @year_figures is some(figures) and @year_reach is none {
  year_problems_in(figures)
} else {
  []
}

// These are the open quarter's, or else the year's.
pub live totals = if state.is_year_open { @year_reach?.totals() } else { @reach?.totals() }
