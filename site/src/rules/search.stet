// Looks for an order in which some chores all end by one deadline.
import ./chore { Chore }
import ./schedule { Schedule, lay_out }

// Up to this many chores, every order is tried. Six have 720, and many more would stall a phone.
pub const most_to_reorder = 6

// Lays the chores out in their own order if that's in time, and otherwise in another.
pub fn finish_by(chores: [Chore], free_from: [Int], deadline: Int) -> Schedule? {
  claim if result is some(schedule) {
    has_all = is_permutation(schedule.slots.map(slot => slot.chore), chores)
    ends_in_time = every slot in schedule.slots { slot.start + slot.chore.minutes <= deadline }
    has_all and ends_in_time and schedule.free_from == free_from
  }

  claim (result is none)
    == every order in orders_to_try(chores) { not is_in_time(order, free_from, deadline) }

  for order in orders_to_try(chores) {
    schedule = lay_out(order, free_from) else continue
    if schedule.slots.all(slot => slot.end() <= deadline) { return schedule }
  }

  none
}

spec fn is_in_time(order: [Chore], free_from: [Int], deadline: Int) -> Bool {
  schedule = lay_out(order, free_from) else return false
  every slot in schedule.slots { slot.start + slot.chore.minutes <= deadline }
}

// These don't depend on the deadline, so an earlier one can never find what a later one missed.
fn orders_to_try(chores: [Chore]) -> List<List<Chore>> {
  claim every order in result { is_permutation(order, chores) }

  if chores.size <= most_to_reorder { return every_order(chores) }
  [chores, chores.sorted_by(chore => -Int(chore.minutes))]
}

// The first is the order that they're in.
fn every_order(chores: [Chore]) -> List<List<Chore>> {
  claim every order in result { is_permutation(order, chores) }
  claim every order: List<Chore> {
    if is_permutation(order, chores) { result.has(order) }
  }

  if chores.is_empty() { return [[]] }
  var orders = List<List<Chore>>()
  for i, first in chores {
    invariant every order: List<Chore> {
      if is_permutation(order, chores) and chores[..i].has(order[0]) { orders.has(order) }
    }

    others = chores[..i] + chores[i + 1..]
    rests = every_order(others)
    added = rests.map(rest => [first] + rest)
    prove every order: List<Chore> {
      if is_permutation(order, chores) and order[0] == first { added.has(order) }
    } by {
      prove order == [first] + order[1..] and chores == chores[..i] + [first] + chores[i + 1..]
      prove is_permutation(order[1..], others)
      prove rests.has(order[1..])
    }

    orders.append(added)
  }

  orders
}
