// A chore that was safe to start can be overtaken by a new forecast, an order or a delay. This
// decides whose crew has to be warned.
import ./advice { advice_for }
import ./chore { Chore }
import ./cutoffs
import ./forecast { is_no_later }
import ./household { Errand, Helper }
import ./memory { Place }
import ./plan { plan_for }
import ./schedule { Slot }
import ./situation { Situation }

// A crew is never told to come home, since the way home may be what's flooding.
pub type Warning = stop_now | stop_by(Int) | stay_at_shelter

pub data Recall { errand: Errand, warning: Warning }

pub fn warning_for(situation: Situation, errand: Errand) -> Warning? {
  // Nobody is called off a chore that will end in time.
  claim if advice_for(situation) is not :leave_now(_) {
    (result is none) == is_no_later(errand.end, situation.cutoffs().deadline(errand.chore.route))
  }

  // Those who are taking a person aren't told to stop on the way.
  claim if result is some(warning) {
    (warning == :stay_at_shelter) == (errand.chore.kind == :person)
  }

  is_urgent = advice_for(situation) is :leave_now(_)
  deadline = if is_urgent {
    situation.plan_start()
  } else {
    try situation.cutoffs().deadline(errand.chore.route)
  }

  if not is_urgent and errand.end <= deadline { return none }
  if errand.chore.kind == :person { return :stay_at_shelter }
  if deadline <= situation.plan_start() { :stop_now } else { :stop_by(deadline) }
}

pub fn recalls(situation: Situation) -> List<Recall> {
  claim every errand in situation.errands() {
    if warning_for(situation, errand) is some(warning) { result.has(Recall { errand, warning }) }
  }

  claim every recall in result { warning_for(situation, recall.errand) == recall.warning }

  errands = situation.errands()
  errands.filter_map(errand => Recall { errand, warning: try warning_for(situation, errand) })
}

// Nobody is left out on a chore unwarned, unless it should end before its route could be cut and
// before the family leaves. So when the advice is to leave now, everyone who is out is warned.
pub proof fn warned_or_safe(situation: Situation, helper: Helper, chore: Chore, place: Place) {
  require situation.household.helpers.has(helper) and situation.household.chores.has(chore)
  require chore.route.places.has(place)

  spec is_warned = any recall in recalls(situation) {
    recall.errand.chore == chore and recall.errand.crew.has(helper)
  }

  claim if helper.duty is some(duty) and duty.chore_id == chore.id and not is_warned {
    end = max(duty.since + chore.minutes, situation.clock + 1)
    is_dry = situation.is_dry_until(place, end)
    is_dry and is_no_later(end, advice_for(situation).departure(situation.clock))
  }

  if helper.duty is some(duty) and duty.chore_id == chore.id and not is_warned {
    spec end = max(duty.since + chore.minutes, situation.clock + 1)
    prove any errand in situation.errands() {
      errand.chore == chore and errand.end >= end and warning_for(situation, errand) is none
    }

    prove advice_for(situation) is not :leave_now(_)
    cutoffs.dry_until_cutoff(situation.household, situation.forecast, place, situation.clock, end)
  }
}

// Until the clock reaches a chore's end, a crew that will finish in time is counted on. It's warned
// only if the whole family has to leave now.
pub proof fn on_time_is_counted_on(situation: Situation, errand: Errand) {
  spec end = errand.since + errand.chore.minutes

  require situation.errands().has(errand) and situation.clock < end
  require is_no_later(end, situation.cutoffs().deadline(errand.chore.route))

  claim not situation.overtaken().has(errand)
  claim (warning_for(situation, errand) is none) == (advice_for(situation) is not :leave_now(_))
}

// A crew that's given a time is dry until then, and isn't still out when the family leaves.
pub proof fn safe_until_recalled(situation: Situation, recall: Recall, place: Place) {
  require recalls(situation).has(recall) and recall.errand.chore.route.places.has(place)

  claim if recall.warning is :stop_by(time) {
    is_dry = situation.is_dry_until(place, time)
    is_dry
      and situation.plan_start() < time
      and is_no_later(time, advice_for(situation).departure(situation.clock))
  }

  if recall.warning is :stop_by(time) {
    cutoffs.dry_until_cutoff(situation.household, situation.forecast, place, situation.clock, time)
  }
}

// Nobody who's being warned off a chore is planned for another.
pub proof fn warned_are_not_planned(situation: Situation, recall: Recall, slot: Slot) {
  require recalls(situation).has(recall)
  require plan_for(situation) is some(plan) and plan.schedule.slots.has(slot)

  claim every helper in situation.household.helpers_at(slot.crew) {
    not recall.errand.crew.has(helper)
  }

  // While there's a plan, only an overtaken crew is warned, and a slot has nobody from one of
  // those.
  prove situation.overtaken().has(recall.errand)

  spec free_from = situation.free_from()
  prove every position in slot.crew { free_from[position] is not none }
}
