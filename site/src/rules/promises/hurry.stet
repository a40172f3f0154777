// Promises that a family is sent out no sooner than it has to be.
import ../advice { advice_for }
import ../curfew { any_hour }
import ../cutoffs { Cutoffs }
import ../daylight { is_by_day }
import ../forecast { is_no_later }
import ../memory { Place }
import ../overtaken { deadlines_to_try, late_for }
import ../schedule { Slot }
import ../search
import ../situation { Situation }

// A family isn't hurried for nothing. The water could come within an hour of its reaching the
// shelter, unless it's leaving for daylight, for an order, for its people's sake or because the
// time isn't known.
pub proof fn leaves_no_sooner_than_needed(situation: Situation) {
  spec margin = situation.household.walk_minutes + 60
  claim if advice_for(situation) is :leave_by(time) {
    situation.plan_start() < time and is_last_chance(situation, time)
  }

  claim if advice_for(situation) == :leave_now(:last_light) {
    is_by_day(situation.nights, situation.plan_start(), 1)
      and is_last_chance(situation, situation.plan_start())
  }

  claim if advice_for(situation)
      is :leave_now(:moving_water(_) | :only_the_walk(_) | :no_safe_time(:no_memory(_))) {
    is_way_out_threatened(situation, situation.plan_start() + margin)
  }

  // The water allows a later time, so it's the light that has brought the departure forward.
  prove if advice_for(situation) == :leave_now(:last_light) {
    times = situation.cutoffs()
    is_no_later(times.last_departure(), situation.plan_start())
      and not is_no_later(times.water_departure(), situation.plan_start())
  }

  cutoffs.wet_soon_after_cutoff(situation.household, situation.forecast, :path, situation.clock)
  cutoffs.wet_soon_after_cutoff(situation.household, situation.forecast, :yard, situation.clock)
  cutoffs.wet_soon_after_cutoff(situation.household, situation.forecast, :floor, situation.clock)
}

// Whether the path, the yard or the floor could be wet between now and a quarter hour after this
// time.
spec fn is_way_out_threatened(situation: Situation, time: Int) -> Bool {
  any place: Place {
    place != :field and not situation.is_dry_until(place, time + 15 + 1)
  }
}

// Whether each later departure that the water allows would put a family that keeps to daylight out
// in the dark. With the switch off, that's so only if the water allows none.
spec fn is_last_chance(situation: Situation, time: Int) -> Bool {
  (household, walk) = (situation.household, situation.household.walk_minutes)
  water =
    Cutoffs(household, situation.forecast, situation.clock).water_departure() else return false
  is_dark_after = every later in time + 1..=water { not is_by_day(situation.nights, later, walk) }
  is_way_out_threatened(situation, water + walk + 60)
    and (time == water or (time < water and household.daylight.is_kept and is_dark_after))
}

// A family is told to leave now for its people's sake only when its helpers have no way to take
// them all ahead by the time that it would otherwise leave.
pub proof fn leaves_together_only_if_it_must(situation: Situation, way: List<Slot>) {
  require advice_for(situation) == :leave_now(:people_first)

  spec free_from = situation.free_from()
  claim situation.cutoffs().last_departure() is some(last)
    and situation.plan_start() < last
    and not search.is_way(way, situation.people(), free_from, any_hour, _ => last)

  // A way that does without all the overtaken crews would still be one with some of them back.
  if situation.cutoffs().last_departure() is some(last)
      and search.is_way(way, situation.people(), free_from, any_hour, _ => last) {
    prove every due in deadlines_to_try(situation.overtaken(), situation.clock) {
      situation.trips_without(late_for(situation.overtaken(), due), last) is not none
    } by {
      spec more =
        situation.household.free_from(situation.clock, late_for(situation.overtaken(), due))
      prove every i, time in free_from { time is none or more[i] == time }
      prove search.is_way(way, situation.people(), more, any_hour, _ => last)
    }
  }
}
