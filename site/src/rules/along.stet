// Decides which belongings the family takes along as it leaves, in place of a trip of their own.
import ./advice { Advice, Situation }
import ./chore { Chore }

// The waiting chores whose tick counts for now, in the family's order.
pub data Load {
  along: List<Chore> = [],
  cut_off: List<Chore> = [],  // These can't go along, since the field floods too soon.
}

pub fn load_for(situation: Situation) -> Load {
  ticked =
    situation.household.waiting().filter(chore => chore.goes_with_us and chore.can_go_with_us())
  if ticked.is_empty() { return Load {} }
  advice = situation.advice()
  departure = advice.departure(situation.now) else return Load {}
  if not has_room_for_belongings(advice) { return Load {} }
  if is_field_dry_until(situation, departure + situation.household.walk_minutes) {
    return Load { along: ticked }
  }

  // The other routes are part of the family's own way out.
  Load {
    along: ticked.filter(chore => chore.route != :field_to_shelter),
    cut_off: ticked.filter(chore => chore.route == :field_to_shelter),
  }
}

table has_room_for_belongings(advice: Advice) -> Bool {
  :leave_by(_)                      => true
  :leave_now(:no_time(_) | :people_first | :last_light) => true
  :leave_now(:ordered | :under_water(_) | :no_memory(_) | :wrong_clock) => false
  :stay or :running_out or :run_out => false
}

// If the clock is behind, any water in the forecast may have come already.
fn is_field_dry_until(situation: Situation, time: Int) -> Bool {
  cut = situation.cutoffs().field else return true
  time <= cut and not situation.is_clock_behind
}
