// Decides whether and when the family should leave. What that promises a family is in promises/.
import ./cutoffs { Cutoffs, spare_minutes, way_out }
import ./forecast { is_no_later }
import ./memory { Place }
import ./situation { Situation }
import ./timing { plan_start_at }

pub type Advice =
  | leave_now(Reason)
  | leave_by(Int)
  | stay
  | running_out  // The forecast ends too soon to say that there'd be time to walk out.
  | run_out

pub type Reason =
  | ordered
  | moving_water(Hazard)   // The family is warned not to wade.
  | only_the_walk(Place)   // There's time to walk out before this place floods, but for no more.
  | people_first           // There's no time or no crew to take those who need help ahead.
  | last_light             // Any more of the walk would be in the dark.
  | no_safe_time(Unknown)  // Something isn't known, so no later time can be called safe.

// Why the family could meet water on its way out.
pub type Hazard = under_water(Place) | floods_before_arrival(Place) | close_with_no_memory_of(Place)

pub type Unknown = no_memory(Place) | clock_behind

// When the advice has the family set out, or none if it doesn't.
pub fn Advice.departure(self, clock: Int) -> Int? {
  match self {
    :leave_now(_) => plan_start_at(clock)
    :leave_by(time) => time
    :stay | :running_out | :run_out => none
  }
}

pub fn advice_for(situation: Situation) -> Advice {
  spec plan_start = situation.plan_start()
  spec end = situation.forecast.end()

  // An official order overrides everything else.
  claim situation.is_ordered == (result == :leave_now(:ordered))

  // Otherwise the family has until the last departure, if that leaves time to move its people.
  claim if not situation.is_ordered and not situation.is_clock_behind {
    if situation.cutoffs().last_departure() is some(last) {
      if situation.has_time_until(last) {
        result == :leave_by(last)
      } else {
        result is :leave_now(_)
      }
    } else if plan_start + situation.household.walk_minutes + 60 < end {
      result == :stay
    } else {
      result == if plan_start > end { Advice.run_out } else { Advice.running_out }
    }
  }

  // The warning that goes with an order is the one that there would be without it.
  claim if not situation.is_ordered {
    if hazard_in(situation, situation.cutoffs()) is some(hazard) {
      result == :leave_now(:moving_water(hazard))
    } else if close_water(situation, situation.cutoffs()) is some((place, _)) {
      result == :leave_now(:only_the_walk(place))
    } else {
      result is not :leave_now(:moving_water(_) | :only_the_walk(_))
    }
  }

  claim if situation.is_clock_behind {
    result is :leave_now(_)
  } else {
    result != :leave_now(:no_safe_time(:clock_behind))
  }

  if situation.is_ordered { return :leave_now(:ordered) }
  times = situation.cutoffs()
  departure = times.last_departure()
  if departure is some(last) and not situation.has_time_until(last) {
    :leave_now(reason_to_hurry(situation, times))
  } else if situation.is_clock_behind {
    :leave_now(:no_safe_time(:clock_behind))
  } else if departure is some(last) {
    :leave_by(last)
  } else if situation.plan_start() > situation.forecast.end() {
    :run_out
  } else if situation.plan_start() >= situation.renew_by() {
    :running_out
  } else {
    :stay
  }
}

// What's known about the water comes before what's missing from the memories.
fn reason_to_hurry(situation: Situation, times: Cutoffs) -> Reason {
  spec plan_start = situation.plan_start()
  spec arrival = plan_start + situation.household.walk_minutes
  claim result is not :ordered | :no_safe_time(:clock_behind)
  claim if result is :moving_water(:under_water(place)) {
    place != :field
      and situation.remembers(place)
      and is_no_later(times.of_place(place), plan_start)
  }

  claim if result is :moving_water(:floods_before_arrival(place)) {
    latest = if situation.is_clock_behind { arrival + 60 } else { arrival - 1 }
    place != :field and times.of_place(place) is some(cut) and plan_start < cut <= latest
  }

  claim if result is :only_the_walk(place) {
    place != :field and times.of_place(place) is some(cut) and plan_start < cut <= arrival + 60
  }

  claim if result is :no_safe_time(:no_memory(place))
      | :moving_water(:close_with_no_memory_of(place)) {
    place != :field and not situation.remembers(place)
  }

  claim if result == :last_light { is_no_later(times.last_departure(), plan_start) }
  claim if result is :people_first | :last_light {
    every place in way_out.places {
      if times.of_place(place) is some(cut) { arrival + 60 < cut }
    }
  }

  if hazard_in(situation, times) is some(hazard) { return :moving_water(hazard) }
  if close_water(situation, times) is some((place, _)) { return :only_the_walk(place) }
  if situation.unknown_place() is some(unknown) { return :no_safe_time(:no_memory(unknown)) }
  is_time_up = times.last_departure() is some(last) and last <= situation.plan_start()
  if is_time_up { :last_light } else { :people_first }
}

// What calls for the warning about moving water, with or without an order. Once water is close, the
// walk is safe only if the clock and the whole of the way out can be trusted.
pub fn hazard_in(situation: Situation, times: Cutoffs) -> Hazard? {
  (place, cut) = try close_water(situation, times)
  if cut <= situation.plan_start() { return :under_water(place) }
  if cut < earliest_arrival(situation) or situation.is_clock_behind {
    return :floods_before_arrival(place)
  }

  :close_with_no_memory_of(try situation.unknown_place())
}

// The first remembered place on the way out to go under, and when, if that's within the walk and
// the hour to spare.
fn close_water(situation: Situation, times: Cutoffs) -> (Place, Int)? {
  (place, cut) = try situation.first_known_cut(times)
  if cut <= earliest_arrival(situation) + spare_minutes { (place, cut) } else { none }
}

fn earliest_arrival(situation: Situation) -> Int {
  situation.plan_start() + situation.household.walk_minutes
}

// The time to leave with the switch off, if the switch makes the advice earlier than that.
pub fn departure_otherwise(situation: Situation) -> Int? {
  if not situation.keeps_to_daylight() { return none }
  :leave_by(later) = advice_for(situation.switched_off()) else return none
  if advice_for(situation) == :leave_by(later) { none } else { later }
}
