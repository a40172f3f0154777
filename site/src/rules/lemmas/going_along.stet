// Shows that the ticks for "Goes with us" leave a family just as much time to take its people
// ahead. That's all that `going_along_keeps_the_advice` needs, since the water doesn't depend on
// them.
import ../along { differ_only_in_ticks }
import ../chore { Chore }
import ../household { Duty, Errand, Helper, Household, differ_only_in_going_along }
import ../overtaken { Deadlines, deadlines_to_try, late_for }
import ../situation { Situation }

// The same people have to be taken, and the same crews are overtaken.
pub proof fn ticks_keep_time_for_people(a: Situation, b: Situation, departure: Int) {
  require differ_only_in_ticks(a, b)

  claim if a.has_time_until(departure) { b.has_time_until(departure) }

  if a.has_time_until(departure) {
    ticks_keep_the_people(a, b)

    // Each has all of the other's overtaken crews.
    ticks_keep_the_overtaken_crews(a, b)
    ticks_keep_the_overtaken_crews(b, a)
    prove every due in deadlines_to_try(b.overtaken(), b.clock) {
      b.trips_without(late_for(b.overtaken(), due), departure) is not none
    } by {
      spec (ours, theirs) = (late_for(a.overtaken(), due), late_for(b.overtaken(), due))
      same_crews_are_late(b.overtaken(), a.overtaken(), a.clock, due)
      same_crews_are_late(a.overtaken(), b.overtaken(), a.clock, due)
      ticks_keep_the_trips_in_time(a, b, ours, theirs, departure)
    }
  }
}

proof fn ticks_keep_the_people(a: Situation, b: Situation) {
  require differ_only_in_ticks(a, b)

  claim a.people() == b.people()

  ticks_keep_the_people_among(a.household.chores, b.household.chores, a.household.helpers)
}

spec fn people_among(chores: [Chore], helpers: [Helper]) -> [Chore] {
  chores
    .filter(chore => not chore.is_done and not helpers.any(helper => helper.is_on(chore.id)))
    .filter(chore => chore.kind == :person)
}

// A person never has the tick, so the people who are waiting are just the same.
proof fn ticks_keep_the_people_among(ours: [Chore], theirs: [Chore], helpers: [Helper]) {
  require differ_only_in_going_along(ours, theirs)

  claim people_among(ours, helpers) == people_among(theirs, helpers)

  if not ours.is_empty() {
    ticks_keep_the_people_among(ours[..ours.size - 1], theirs[..ours.size - 1], helpers)
  }
}

// Whether each of our errands has one among theirs with the same crew, end and route. The errands
// themselves may differ, since each holds its chore's tick.
spec fn are_crews_among(ours: [Errand], theirs: [Errand]) -> Bool {
  every errand in ours {
    any other in theirs {
      other.crew == errand.crew
        and other.end == errand.end
        and other.chore.route == errand.chore.route
    }
  }
}

proof fn ticks_keep_the_overtaken_crews(a: Situation, b: Situation) {
  require differ_only_in_ticks(a, b)

  claim are_crews_among(a.overtaken(), b.overtaken())

  prove are_crews_among(a.errands(), b.errands())

  if a.overtaken() returns ours and b.overtaken() returns theirs {
    prove every errand in ours {
      every other in b.errands() {
        if other.end == errand.end and other.chore.route == errand.chore.route { theirs.has(other) }
      }
    }
  }
}

proof fn same_crews_are_late(ours: [Errand], theirs: [Errand], clock: Int, due: Deadlines) {
  require are_crews_among(ours, theirs)

  claim are_crews_among(late_for(ours, due), late_for(theirs, due))
  claim if deadlines_to_try(ours, clock).has(due) { deadlines_to_try(theirs, clock).has(due) }
}

// With the same crews left out, the helpers are free at the same times.
proof fn ticks_keep_the_trips_in_time(
  a: Situation,
  b: Situation,
  ours: [Errand],
  theirs: [Errand],
  departure: Int,
) {
  require differ_only_in_ticks(a, b) and a.people() == b.people()
  require are_crews_among(ours, theirs) and are_crews_among(theirs, ours)

  claim if a.trips_without(ours, departure) is not none {
    b.trips_without(theirs, departure) is not none
  }

  if a.household.free_from(a.clock, ours) returns free
      and b.household.free_from(b.clock, theirs) returns others {
    prove every i, helper in a.household.helpers { free[i] == others[i] } by {
      if helper.duty is some(duty) {
        ticks_keep_the_end_of_a_duty(a.household, b.household, duty, a.clock)
      }
    }
  }
}

proof fn ticks_keep_the_end_of_a_duty(a: Household, b: Household, duty: Duty, clock: Int) {
  require differ_only_in_going_along(a.chores, b.chores)

  claim a.end_of(duty, clock) == b.end_of(duty, clock)
}
