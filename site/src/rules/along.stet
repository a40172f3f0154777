// Decides which belongings the family takes along as it leaves, in place of a trip of their own.
import ./advice { Situation }
import ./chore { Chore }

// These are in the family's order.
pub fn taken_along(situation: Situation) -> List<Chore> {
  ticked =
    situation.household.waiting().filter(chore => chore.goes_with_us and chore.can_go_with_us())
  if ticked.is_empty() or situation.advice() is not :leave_by(_) { return [] }
  ticked
}
