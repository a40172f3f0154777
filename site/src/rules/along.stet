// Decides which belongings the family takes along as it leaves, in place of a trip of their own.
import ./advice { Advice, advice_for }
import ./chore { Chore }
import ./cutoffs { spare_minutes }
import ./forecast { is_no_later }
import ./household { Household, differ_only_in_going_along }
import ./lemmas/going_along { ticks_keep_time_for_people }
import ./memory { Place }
import ./situation { Situation }

// The waiting chores whose tick counts for now, in the family's order.
pub data Load {
  along: List<Chore> = [],
  cut_off: List<Chore> = [],            // These can't go along, since the field floods too soon.
  lacks_only_spare_hour: Bool = false,  // The field would be dry until the family arrives.
}

// Whether this is a belonging that's ticked and bound for the shelter, and the family is
// told to leave, but not for an order, for water on its way out, for want of a safe time, or by a
// clock that's behind.
spec fn is_meant_to_go(situation: Situation, chore: Chore) -> Bool {
  is_leaving = advice_for(situation) is :leave_by(_) | :leave_now(_)
  may_wade = advice_for(situation) is :leave_now(:moving_water(_))
  is_people_only = may_wade
    or situation.is_clock_behind
    or advice_for(situation) is :leave_now(:ordered | :no_safe_time(:no_memory(_)))
  is_for_shelter = chore.route is not :field_to_yard | :in_yard | :in_house
  is_ticked = chore.goes_with_us and chore.kind != :person and is_for_shelter
  is_ticked and is_leaving and not is_people_only
}

// Whether it crosses a field that could go under before the family reaches the shelter or, with a
// time to leave, in the hour after.
spec fn is_cut_off(situation: Situation, chore: Chore) -> Bool {
  departure = advice_for(situation).departure(situation.clock) else return false
  cut = situation.cutoffs().field else return false
  spare = if advice_for(situation) is :leave_by(_) { 60 } else { 0 }
  is_too_soon = cut < departure + situation.household.walk_minutes + spare
  chore.route.places.has(:field) and is_too_soon
}

pub fn load_for(situation: Situation) -> Load {
  spec waiting = situation.household.chores.filter(it => situation.household.is_waiting(it))
  spec meant = waiting.filter(it => is_meant_to_go(situation, it))
  claim result.along == meant.filter(it => not is_cut_off(situation, it))
  claim result.cut_off == meant.filter(it => is_cut_off(situation, it))
  claim every chore in result.along {
    chore.kind != :person and situation.household.is_waiting(chore)
  }

  claim if not result.cut_off.is_empty() {
    result.lacks_only_spare_hour
      == (advice_for(situation) is :leave_by(time)
        and is_no_later(time + situation.household.walk_minutes, situation.cutoffs().field))
  }

  claim result.along.is_empty() or situation.cutoffs().last_departure() is not none

  ticked =
    situation.household.waiting().filter(chore => chore.goes_with_us and chore.can_go_with_us())
  if ticked.is_empty() { return Load {} }
  advice = advice_for(situation)
  has_room = has_room_for_belongings(advice) and not situation.is_clock_behind
  prove meant == if has_room { ticked } else { [] }
  if not has_room { return Load {} }
  departure = advice.departure(situation.clock) else return Load {}

  // What goes along gives up its own trip, so a family that can still wait mustn't lose it by being
  // late.
  spare = if advice is :leave_by(_) { spare_minutes } else { 0 }
  arrival = departure + situation.household.walk_minutes
  dry_until = situation.cutoffs().field else (arrival + spare)
  is_field_dry = arrival + spare <= dry_until
  prove every it in ticked {
    is_cut_off(situation, it) == (not is_field_dry and it.route == :field_to_shelter)
  }

  // The other routes are part of the family's own way out.
  Load {
    along: ticked.filter(chore => is_field_dry or chore.route != :field_to_shelter),
    cut_off: ticked.filter(chore => not is_field_dry and chore.route == :field_to_shelter),
    lacks_only_spare_hour: not is_field_dry and arrival <= dry_until,
  }
}

// Whether a family with this advice sets out with more than its people.
table has_room_for_belongings(advice: Advice) -> Bool {
  :leave_by(_)                      => true
  :leave_now(:only_the_walk(_))     => true
  :leave_now(:people_first)         => true
  :leave_now(:last_light)           => true
  :leave_now(:ordered)              => false
  :leave_now(:moving_water(_))      => false
  :leave_now(:no_safe_time(_))      => false
  :stay or :running_out or :run_out => false
}

// Nobody has to wade with what goes along. Its route and the family's own way out are dry until
// the family reaches the shelter, by a clock that isn't known to be wrong.
pub proof fn what_goes_along_stays_dry(situation: Situation, chore: Chore, place: Place) {
  require load_for(situation).along.has(chore)
  require place != :field or chore.route.places.has(place)

  spec (household, outlook) = (situation.household, situation.forecast)
  claim not situation.is_clock_behind
  claim advice_for(situation).departure(situation.clock) is some(time)
    and situation.is_dry_until(place, time + household.walk_minutes)

  if advice_for(situation).departure(situation.clock) is some(time) {
    spec arrival = time + household.walk_minutes
    cutoffs.dry_until_cutoff(household, outlook, place, situation.clock, arrival)
  }
}

// A family that's given a time to leave can set out an hour late without losing what goes along.
pub proof fn an_hour_late_loses_nothing(situation: Situation, chore: Chore, place: Place) {
  require load_for(situation).along.has(chore) and chore.route.places.has(place)

  spec (household, outlook) = (situation.household, situation.forecast)
  claim if advice_for(situation) is :leave_by(time) {
    situation.is_dry_until(place, time + 60 + household.walk_minutes)
  }

  if advice_for(situation) is :leave_by(time) {
    spec arrival = time + 60 + household.walk_minutes
    cutoffs.dry_until_cutoff(household, outlook, place, situation.clock, arrival)
  }
}

// The ticks for "Goes with us" never change whether, when or why the family is told to leave.
pub proof fn going_along_keeps_the_advice(before: Situation, after: Situation) {
  require differ_only_in_ticks(before, after)

  claim advice_for(after) == advice_for(before)

  prove differ_only_in_ticks(after, before)
  prove identical(before.cutoffs(), after.cutoffs())

  if before.cutoffs().last_departure() is some(last) {
    ticks_keep_time_for_people(before, after, last)
    ticks_keep_time_for_people(after, before, last)
  }
}

pub spec fn differ_only_in_ticks(a: Situation, b: Situation) -> Bool {
  household = Household { ..a.household, chores: b.household.chores }
  differ_only_in_going_along(a.household.chores, b.household.chores)
    and identical(b, Situation { ..a, household })
}
