// Decides whether and when the family should leave. What that promises a family is in promises/.
import ./cutoffs { Cutoffs, spare_minutes, way_out }
import ./forecast { is_no_later }
import ./memory { Place }
import ./situation { Situation }
import ./timing { plan_start_at }

pub type Reason =
  | ordered
  | under_water(Place)  // The way out may be cut here already.
  | wet_walk(Place)     // It could be cut here before the family reaches the shelter.
  | blind_walk(Place)   // The water is close, and nothing is known of this part of the way.
  | no_time(Place)      // It could be cut here too soon for anything but the walk.
  | people_first        // There's no time or no crew for a separate trip with those who need help.
  | last_light          // Any more of the walk would be in the dark.
  | no_memory(Place)    // Nothing is known of this place, so no later time is safe.
  | wrong_clock         // Nor is one when the time isn't known.

pub type Advice =
  | leave_now(Reason)
  | leave_by(Int)
  | stay
  | running_out  // The forecast ends too soon to say that there'd be time to walk out.
  | run_out

// When the advice has the family set out, or none if it doesn't.
pub fn Advice.departure(self, clock: Int) -> Int? {
  match self {
    :leave_now(_) => plan_start_at(clock)
    :leave_by(time) => time
    :stay | :running_out | :run_out => none
  }
}

pub fn advice_for(situation: Situation) -> Advice {
  // An official order overrides everything else.
  claim situation.is_ordered == (result == :leave_now(:ordered))

  // Otherwise the family has until the last departure, if that leaves time to move its people.
  claim if not situation.is_ordered and not situation.is_clock_behind {
    if situation.cutoffs().last_departure() is some(last) {
      if situation.has_time_until(last) {
        result == :leave_by(last)
      } else {
        result is :leave_now(_)
      }
    } else if situation.plan_start() + situation.household.walk_minutes + 60
        < situation.forecast.end() {
      result == :stay
    } else {
      result
        == if situation.plan_start() > situation.forecast.end() {
          Advice.run_out
        } else {
          Advice.running_out
        }
    }
  }

  // The warning that goes with an order is the one that there would be without it.
  claim if not situation.is_ordered {
    if close_water(situation, situation.cutoffs()) is some(reason) {
      result == :leave_now(reason)
    } else {
      result is not :leave_now(:under_water(_) | :wet_walk(_) | :blind_walk(_) | :no_time(_))
    }
  }

  claim if situation.is_clock_behind {
    result is :leave_now(_)
  } else {
    result != :leave_now(:wrong_clock)
  }

  if situation.is_ordered { return :leave_now(:ordered) }
  times = situation.cutoffs()
  departure = times.last_departure()
  if departure is some(last) and not situation.has_time_until(last) {
    :leave_now(reason_to_hurry(situation, times))
  } else if situation.is_clock_behind {
    :leave_now(:wrong_clock)
  } else if departure is some(last) {
    :leave_by(last)
  } else if situation.plan_start() > situation.forecast.end() {
    :run_out
  } else if situation.plan_start() >= situation.renew_by() {
    :running_out
  } else {
    :stay
  }
}

// What's known about the water comes before what's missing from the memories.
fn reason_to_hurry(situation: Situation, times: Cutoffs) -> Reason {
  claim result is not :ordered | :wrong_clock
  claim if result is :under_water(place) {
    place != :field
      and situation.remembers(place)
      and is_no_later(times.of_place(place), situation.plan_start())
  }

  claim if result is :no_time(place) {
    latest = situation.plan_start() + situation.household.walk_minutes + 60
    place != :field
      and times.of_place(place) is some(cut)
      and situation.plan_start() < cut <= latest
  }

  claim if result is :wet_walk(place) {
    arrival = situation.plan_start() + situation.household.walk_minutes
    latest = if situation.is_clock_behind { arrival + 60 } else { arrival - 1 }
    place != :field
      and times.of_place(place) is some(cut)
      and situation.plan_start() < cut <= latest
  }

  claim if result is :no_memory(place) | :blind_walk(place) {
    place != :field and not situation.remembers(place)
  }

  claim if result == :last_light { is_no_later(times.last_departure(), situation.plan_start()) }
  claim if result is :people_first | :last_light {
    every place in way_out.places {
      if times.of_place(place) is some(cut) {
        situation.plan_start() + situation.household.walk_minutes + 60 < cut
      }
    }
  }

  if close_water(situation, times) is some(reason) { return reason }
  if situation.unknown_place() is some(unknown) { return :no_memory(unknown) }
  if times.last_departure() is some(last) and last <= situation.plan_start() {
    :last_light
  } else {
    :people_first
  }
}

// The reason to leave if water that's known of is within the walk and the hour to spare. There's
// time for the walk only if the clock and the whole of the way out can be trusted.
pub fn close_water(situation: Situation, times: Cutoffs) -> Reason? {
  (place, cut) = try situation.first_known_cut(times)
  arrival = situation.plan_start() + situation.household.walk_minutes
  if cut > arrival + spare_minutes { return none }
  if cut <= situation.plan_start() { return :under_water(place) }
  if cut < arrival or situation.is_clock_behind { return :wet_walk(place) }
  if situation.unknown_place() is some(unknown) { :blind_walk(unknown) } else { :no_time(place) }
}

// The time to leave with the switch off, if the switch makes the advice earlier than that.
pub fn departure_otherwise(situation: Situation) -> Int? {
  if not situation.keeps_to_daylight() { return none }
  :leave_by(later) = advice_for(situation.switched_off()) else return none
  if advice_for(situation) == :leave_by(later) { none } else { later }
}
