// Promises that the advice never leaves a family in the water's way.
import ../advice { advice_for }
import ../chore { Chore }
import ../cutoffs
import ../daylight { Night }
import ../forecast { Forecast, Minute }
import ../household { Household }
import ../memory { Memory, Place }
import ../situation { Situation }
import ../timing { plan_start_at }

// A family that's told that it can wait isn't trapped by doing so. The floor, the yard and the path
// are all dry until an hour after it reaches the shelter, or to the forecast's end if it stays.
pub proof fn waiting_never_traps(situation: Situation, place: Place) {
  require place != :field

  spec (household, outlook) = (situation.household, situation.forecast)
  claim if advice_for(situation) is :leave_by(time) {
    situation.is_dry_until(place, time + household.walk_minutes + 60)
  }

  claim if advice_for(situation) == :stay { situation.is_dry_until(place, outlook.end() + 1) }

  // Nothing is known of the water after that, so the forecast has to outlast the walk and the hour.
  claim if advice_for(situation) == :stay {
    situation.plan_start() + household.walk_minutes + 60 < outlook.end()
  }
}

// No family is told to stay through a river that's still to come, and has wet its path, yard or
// floor before.
pub proof fn never_stays_for_a_known_flood(situation: Situation, memory: Memory, day: Int) {
  require situation.household.memories.has(memory)
  require memory.place != :field and memory.mark != :dry
  require 0 <= day <= forecast.days_ahead and situation.forecast.levels[day] >= memory.flood.peak
  require situation.forecast.nearest(situation.clock) <= situation.forecast.start + day * 24 * 60

  claim advice_for(situation) is :leave_now(_) | :leave_by(_)

  cutoffs.known_flood_cuts_off(
    situation.household, situation.forecast, memory, day, situation.clock,
  )
}

// A family that's told that there's time for the walk gets to the shelter dry, and the time is
// known.
pub proof fn promised_walk_is_dry(situation: Situation, place: Place) {
  require advice_for(situation) is :leave_now(:only_the_walk(_)) and place != :field

  spec arrival = situation.plan_start() + situation.household.walk_minutes
  claim situation.is_dry_until(place, arrival)
  claim not situation.is_clock_behind and arrival <= situation.forecast.end()
}

// A family is warned of the water if a place on its way out that it remembers could be wet before
// it reaches the shelter.
pub proof fn wet_walk_is_warned_of(situation: Situation, place: Place) {
  require place != :field and situation.remembers(place) and not situation.is_ordered

  spec arrival = situation.plan_start() + situation.household.walk_minutes
  claim situation.is_dry_until(place, arrival)
    or advice_for(situation)
      is :leave_now(:moving_water(:under_water(_) | :floods_before_arrival(_)))
}

// A family is never given a time to leave on the strength of help that it can't count on.
pub proof fn has_the_help_that_it_needs(situation: Situation, trip: Chore) {
  require situation.people().has(trip)

  claim if advice_for(situation) is :leave_by(_) { trip.hands <= situation.helpers_to_count_on() }
}

// A family is told that it can wait only if the advice goes by the time that the clock gives.
pub proof fn waits_only_by_the_clock(
  household: Household,
  outlook: Forecast,
  clock: Minute,
  is_ordered: Bool,
  nights: [Night],
) {
  spec situation = Situation(household, outlook, clock, is_ordered, nights)
  claim if advice_for(situation) is :leave_by(_) | :stay {
    clock <= situation.clock and situation.plan_start() == plan_start_at(clock)
  }
}
