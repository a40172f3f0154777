// Promises of what "Keep to daylight" does to the time to leave.
import ../advice { advice_for }
import ../cutoffs { Cutoffs }
import ../daylight { is_by_day }
import ../forecast { is_no_later }
import ../lemmas/later_deadlines { later_deadlines_leave_time }
import ../situation { Situation }

// Turning on "Keep to daylight" never gives a later departure, and changes no advice but when to
// go.
pub proof fn daylight_never_leaves_later(on: Situation) {
  spec off = on.switched_off()
  claim not off.household.daylight.is_kept
  claim is_no_later(advice_for(on).departure(on.clock), advice_for(off).departure(off.clock))
  claim if advice_for(off) is :leave_now(:ordered) | :stay | :running_out | :run_out {
    advice_for(on) == advice_for(off)
  }

  // The water comes at the same times either way, so only the departure is earlier.
  if not on.is_ordered
      and on.cutoffs() returns early
      and off.cutoffs() returns late
      and early.last_departure() returns _
      and late.last_departure() returns _ {
    prove identical(
      Cutoffs(off.household, off.forecast, off.clock),
      Cutoffs(on.household, on.forecast, on.clock),
    )
    later_deadlines_leave_time(on, off)
  }
}

// A family that keeps to daylight is given a time that has any of its walk in the dark only if it's
// dark already, and there's no time to walk by day before the water's.
pub proof fn walks_by_day_if_it_can(situation: Situation) {
  require situation.household.daylight.is_kept

  spec (nights, walk) = (situation.nights, situation.household.walk_minutes)
  claim if advice_for(situation) is :leave_by(time) and not is_by_day(nights, time, walk) {
    time == Cutoffs(situation.household, situation.forecast, situation.clock).water_departure()
      and not is_by_day(nights, situation.plan_start(), 1)
      and every start in situation.plan_start()..=time { not is_by_day(nights, start, walk) }
  }
}
