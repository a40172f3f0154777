// Promises that worse news of the river never gives a family more time.
import ../advice { advice_for }
import ../cutoffs { way_out }
import ../forecast { is_at_least, is_no_later, is_raised }
import ../lemmas/later_deadlines { daylight_keeps_the_order, later_deadlines_leave_time }
import ../memory { ground_of }
import ../situation { Situation }

// A higher forecast never gives a later departure.
pub proof fn higher_never_leaves_later(higher: Situation, lower: Situation) {
  require is_at_least(higher.forecast, lower.forecast)
  require identical(higher.household, lower.household)
  require higher.clock == lower.clock and higher.is_ordered == lower.is_ordered
  require higher.is_clock_behind == lower.is_clock_behind and identical(higher.nights, lower.nights)

  claim is_no_later(
    advice_for(higher).departure(higher.clock),
    advice_for(lower).departure(lower.clock),
  )

  cutoffs.higher_cuts_off_no_later(higher.household, higher.forecast, lower.forecast, higher.clock)
  spec field = ground_of(higher.household.memories, :field).lowest
  forecast.higher_floods_no_later(higher.forecast, lower.forecast, field, higher.clock)
  if not higher.is_ordered {
    daylight_keeps_the_order(higher, lower)
    later_deadlines_leave_time(higher, lower)
  }
}

// Nor does a higher one that's measured later, until the older one has run out. After that, its
// last water counts as staying, though the newer one may have it drain.
pub proof fn raised_never_leaves_later(newer: Situation, older: Situation) {
  require is_raised(newer.forecast, older.forecast) and older.clock <= older.forecast.end()
  require identical(newer.household, older.household)
  require newer.clock == older.clock and newer.is_ordered == older.is_ordered
  require newer.is_clock_behind == older.is_clock_behind and identical(newer.nights, older.nights)

  claim is_no_later(
    advice_for(newer).departure(newer.clock),
    advice_for(older).departure(older.clock),
  )

  cutoffs.raised_cuts_off_no_later(newer.household, newer.forecast, older.forecast, newer.clock)
  spec field = ground_of(newer.household.memories, :field).lowest
  forecast.raised_floods_no_later(newer.forecast, older.forecast, field, newer.clock)
  if not newer.is_ordered and not is_no_later(newer.cutoffs().of_route(way_out), newer.clock) {
    // The newer one's water is still to come, so from here it's as for a higher forecast.
    daylight_keeps_the_order(newer, older)
    later_deadlines_leave_time(newer, older)
  }
}
