// Decides which of a family's ticks and starts still stand when a new forecast comes. What was
// moved comes home once the water has gone, and nobody tells the page.
import ./chore { Chore }
import ./cutoffs { way_out }
import ./forecast { Forecast, minutes_a_day }
import ./household { Household }
import ./memory { Memory, Place, ground_of, is_possible }

// Whether, at this time or later in the forecast, there could be water on a chore's route or on the
// family's way out.
spec fn is_threatened(memories: [Memory], chore: Chore, forecast: Forecast, time: Int) -> Bool {
  any place: Place {
    (place != :field or chore.route.places.has(place)) and any ground: Int {
      is_possible(memories, place, ground) and any minute in forecast.start..=forecast.end() {
        minute >= time and forecast.level_at(minute) > ground
      }
    }
  }
}

// Whether the family has had no sign that it could bring this back home.
spec fn is_same_flood(memories: [Memory], chore: Chore, last: Forecast?, next: Forecast) -> Bool {
  last is some(earlier)
    and is_threatened(memories, chore, earlier, next.start)
    and is_threatened(memories, chore, next, next.start)
}

// `last` is the forecast that the family has been going by, if it has had one.
pub fn carry_over(edit household: Household, last: Forecast?, next: Forecast) {
  spec before = old household
  claim household.chores.size == before.chores.size
  claim household.helpers.size == before.helpers.size

  // A chore stays done for as long as its flood lasts, and is listed again for the next one.
  claim every i, chore in before.chores {
    is_done = chore.is_done and is_same_flood(before.memories, chore, last, next)
    household.chores[i] == Chore { ..chore, is_done }
  }

  // So does one that's under way. A crew that set out in the last day may still be out in any case,
  // and has to stay in sight to be warned.
  claim every i, helper in before.helpers {
    stands = helper.duty is some(duty)
      and (next.start - duty.since <= 24 * 60 or any chore in before.chores {
        chore.id == duty.chore_id and is_same_flood(before.memories, chore, last, next)
      })

    household.helpers[i].duty == if stands { helper.duty } else { none }
  }

  lasting = household.chores.filter(chore => flood_goes_on(household.memories, chore, last, next))
  for edit helper in household.helpers {
    duty = helper.duty else continue
    is_old = duty.since + minutes_a_day < next.start
    if is_old and not lasting.any(chore => chore.id == duty.chore_id) { helper.duty = none }
  }

  for edit chore in household.chores {
    if not lasting.has(chore) { chore.is_done = false }
  }
}

fn flood_goes_on(memories: [Memory], chore: Chore, last: Forecast?, next: Forecast) -> Bool {
  claim result == is_same_flood(memories, chore, last, next)

  earlier = last else return false
  places = chore.route.places + way_out.places
  ground = places.map(place => ground_of(memories, place).lowest).min()
    else panic("the way out has places")
  earlier.is_above_from(next.start, ground) and next.is_above_from(next.start, ground)
}
