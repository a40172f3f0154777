// Chooses which chores there's time for, and puts them in order.
import ./advice { advice_for }
import ./along { load_for }
import ./chore { Chore }
import ./curfew { Curfew }
import ./cutoffs { Cutoffs }
import ./daylight { is_by_day, is_dark }
import ./forecast { is_no_later }
import ./memory { Place }
import ./schedule { Schedule, Slot, keeps_curfew, lay_out }
import ./search
import ./situation { Situation }

// What goes with the family isn't here but in its load, since it goes even when there's no plan.
pub data Plan {
  schedule: Schedule,
  left_out: List<Chore>,      // These are at risk, but no safe slot was found for them.
  only_in_dark: List<Chore>,  // Those of them that would be planned if they were ticked for it.
  can_wait: List<Chore>,      // The water shouldn't reach these.
}

// There's a plan only while the advice leaves time for one.
pub fn plan_for(situation: Situation) -> Plan? {
  claim (result is none) == (advice_for(situation) is :leave_now(_) | :running_out | :run_out)
  claim if result is some(plan) { is_sound(plan, situation) and accounts_for(plan, situation) }

  // A chore can wait just when it has no deadline.
  claim if result is some(plan) {
    every chore: Chore {
      is_safe = situation.cutoffs().deadline(chore.route) is none
      plan.can_wait.has(chore) == (situation.household.is_waiting(chore) and is_safe)
    }
  }

  // Nobody who needs help is left behind, whatever else has to be.
  claim if result is some(plan) and advice_for(situation) is :leave_by(_) {
    every chore in situation.household.chores {
      if chore.kind == :person and situation.household.is_waiting(chore) {
        chores_in(plan.schedule).has(chore)
      }
    }
  }

  // A family that keeps to daylight has no trip planned in the dark, unless it's a belonging's
  // that's ticked, or a person's when there's no way for them all to go by day.
  claim if result is some(plan) and situation.household.daylight.is_kept {
    every slot in plan.schedule.slots {
      is_at_home = slot.chore.route == :in_house or slot.chore.route == :in_yard
      if not is_at_home and not is_by_day(situation.nights, slot.start, slot.chore.minutes) {
        if slot.chore.kind == :person {
          cannot_all_go_by_day(situation)
        } else {
          slot.chore.can_be_dark
        }
      }
    }
  }

  by_day = Curfew { nights: situation.nights_to_avoid() }
  (trips, curfew) = match advice_for(situation) {
    :leave_by(time) => take_people(situation, by_day, time)
    :stay => (Schedule(situation.free_from()), by_day)
    :leave_now(_) | :running_out | :run_out => return none
  }

  times = situation.cutoffs()
  waiting = situation.household.waiting()
  along = load_for(situation).along
  at_risk =
    waiting.filter(chore => times.deadline(chore.route) is not none and not along.has(chore))

  // People take the way out, so the departure is their deadline, and the advice allowed for it.
  prove every slot in trips.slots { situation.people().has(slot.chore) }
  prove every slot in trips.slots { slot.chore.route == cutoffs.way_out }
  prove times.deadline(cutoffs.way_out) == times.last_departure()
  prove every slot in trips.slots { at_risk.has(slot.chore) }
  (schedule, only_in_dark) =
    fit_in(trips, at_risk.filter(chore => chore.kind != :person), times, curfew)
  planned = chores_in(schedule)
  prove every chore in planned { at_risk.has(chore) }
  left_out = at_risk.filter(chore => not planned.has(chore))
  can_wait = waiting.filter(chore => times.deadline(chore.route) is none)

  prove every chore in along {
    waiting.has(chore) and times.deadline(chore.route) is not none
  }

  // The chores at risk are planned or left out, and the rest go along or can wait.
  prove every chore: Chore {
    Int(planned.has(chore)) + Int(left_out.has(chore)) == Int(at_risk.has(chore))
  }

  prove every chore: Chore {
    Int(at_risk.has(chore)) + Int(along.has(chore)) + Int(can_wait.has(chore))
      == Int(situation.household.is_waiting(chore))
  }

  Plan { schedule, left_out, only_in_dark, can_wait }
}

// People go by day if they all can. This is settled before any belonging is looked at, and the
// curfew that's returned holds them to it.
fn take_people(situation: Situation, by_day: Curfew, departure: Int) -> (Schedule, Curfew) {
  in_daylight = search.finish_by(situation.people(), situation.free_from(), by_day, _ => departure)
  if in_daylight is some(trips) { return (trips, by_day) }
  trips = situation.trips_by(departure) else panic("the advice found time for the trips")
  (trips, Curfew { ..by_day, binds_people: false })
}

spec fn cannot_all_go_by_day(situation: Situation) -> Bool {
  by_day = Curfew { nights: situation.nights, binds_people: true }
  advice_for(situation) is :leave_by(time) and every way: List<Slot> {
    not search.is_way(way, situation.people(), situation.free_from(), by_day, _ => time)
  }
}

spec fn is_sound(plan: Plan, situation: Situation) -> Bool {
  uses_free_helpers = plan.schedule.free_from == situation.free_from()
  uses_free_helpers and is_on_time(plan.schedule, situation.cutoffs())
}

// Each chore that's waiting is on just one of the four lists, and nothing else is on any.
spec fn accounts_for(plan: Plan, situation: Situation) -> Bool {
  every chore: Chore {
    lists = [chores_in(plan.schedule), load_for(situation).along, plan.left_out, plan.can_wait]
    lists.count(list => list.has(chore))
      == if situation.household.is_waiting(chore) { 1 } else { 0 }
  }
}

fn chores_in(schedule: Schedule) -> List<Chore> { schedule.slots.map(slot => slot.chore) }

spec fn is_on_time(schedule: Schedule, times: Cutoffs) -> Bool {
  every slot in schedule.slots {
    is_no_later(slot.start + slot.chore.minutes, times.deadline(slot.chore.route))
  }
}

fn due(chore: Chore, times: Cutoffs) -> Int { times.deadline(chore.route) else Int.max_value() }

// Offers each chore a place in turn, so one that matters less never pushes out one that matters
// more. It also returns the trips that got none, but would have if they could be done in the dark.
fn fit_in(
  base: Schedule,
  chores: [Chore],
  times: Cutoffs,
  curfew: Curfew,
) -> (Schedule, List<Chore>) {
  proved require is_on_time(base, times) and keeps_curfew(base.slots, curfew)

  claim is_on_time(result.0, times) and result.0.free_from == base.free_from
  claim keeps_curfew(result.0.slots, curfew)
  claim every chore in chores_in(base) { chores_in(result.0).has(chore) }
  claim every chore in chores_in(result.0) { chores_in(base).has(chore) or chores.has(chore) }

  var best = base, only_in_dark = List<Chore>()
  for chore in chores {
    if with_chore(best, chore, times, curfew) is some(larger) {
      best = larger
    } else if curfew.binds(chore) {
      ticked = Chore { ..chore, can_be_dark: true }
      if with_chore(best, ticked, times, curfew) is not none { only_in_dark.push(chore) }
    }
  }

  (best, only_in_dark)
}

// Whatever is due soonest goes first. That can leave helpers idle as they wait for a crew, so if it
// runs late, the new chore may still fit into a gap in the old order, or in some other order.
fn with_chore(schedule: Schedule, chore: Chore, times: Cutoffs, curfew: Curfew) -> Schedule? {
  claim if result is some(larger) {
    adds_only_it = is_permutation(chores_in(larger), chores_in(schedule) + [chore])
    adds_only_it and is_on_time(larger, times) and larger.free_from == schedule.free_from
  }

  claim if result is some(larger) { keeps_curfew(larger.slots, curfew) }

  // It's given up only when there's no way to fit it in with the others, with any crews.
  claim if result is none {
    every way: List<Slot> {
      not search.is_way(
        way,
        chores_in(schedule) + [chore],
        schedule.free_from,
        curfew,
        it => due(it, times),
      )
    }
  }

  old_order = chores_in(schedule) + [chore]
  by_deadline = old_order.sorted_by(it => due(it, times))
  if lay_out(by_deadline, schedule.free_from, curfew) is some(larger) {
    if larger.slots.all(slot => slot.end() <= due(slot.chore, times)) { return larger }
  }

  search.finish_by(old_order, schedule.free_from, curfew, it => due(it, times))
}

// The chores that are left out of this plan, but would be planned with the switch off.
pub fn lost_to_daylight(situation: Situation, plan: Plan) -> List<Chore> {
  if not situation.keeps_to_daylight() or plan.left_out.is_empty() { return [] }
  otherwise = plan_for(situation.switched_off()) else return []
  chores_in(otherwise.schedule).filter(chore => plan.left_out.has(chore))
}

// Whether a family that keeps to daylight has to make some of this trip in the dark.
pub fn needs_light(situation: Situation, slot: Slot) -> Bool {
  slot.chore.is_trip() and is_dark(situation.nights_to_avoid(), slot.start, slot.chore.minutes)
}

// Nobody is sent onto ground that could be under water, or is still at work when it's time to go.
pub proof fn chores_end_before_the_water(situation: Situation, slot: Slot, place: Place) {
  require plan_for(situation) is some(plan) and plan.schedule.slots.has(slot)
  require slot.chore.route.places.has(place)

  spec end = slot.start + slot.chore.minutes
  claim situation.is_dry_until(place, end)
  claim is_no_later(end, advice_for(situation).departure(situation.clock))
  claim slot.start >= situation.plan_start()

  // The slot has at least one helper, and none is free before now.
  spec free_from = situation.free_from()
  prove free_from[slot.crew[0]] is some(free) and situation.plan_start() <= free <= slot.start
  prove is_no_later(end, situation.cutoffs().deadline(slot.chore.route))
  cutoffs.dry_until_cutoff(situation.household, situation.forecast, place, situation.clock, end)
}

// What's listed as out of the water's reach is dry all along its route for as long as the forecast
// runs, which it still does, and the family isn't leaving it behind.
pub proof fn what_can_wait_stays_dry(situation: Situation, chore: Chore, place: Place) {
  require plan_for(situation) is some(plan) and plan.can_wait.has(chore)
  require chore.route.places.has(place)

  spec outlook = situation.forecast
  claim situation.is_dry_until(place, outlook.end() + 1)
  claim situation.plan_start() <= outlook.end() and advice_for(situation) == :stay

  prove situation.cutoffs().deadline(chore.route) is none
}
