// Decides which belongings the family takes along as it leaves, in place of a trip of their own.
import ./advice { Advice, Situation }
import ./chore { Chore }

// These are in the family's order.
pub fn taken_along(situation: Situation) -> List<Chore> {
  ticked =
    situation.household.waiting().filter(chore => chore.goes_with_us and chore.can_go_with_us())
  if ticked.is_empty() or not has_room_for_belongings(situation.advice()) { return [] }
  ticked
}

table has_room_for_belongings(advice: Advice) -> Bool {
  :leave_by(_)                      => true
  :leave_now(:no_time(_) | :people_first | :last_light) => true
  :leave_now(:ordered | :under_water(_) | :no_memory(_) | :wrong_clock) => false
  :stay or :running_out or :run_out => false
}
