// Looks for an order in which some chores all end by their deadlines.
import ./chore { Chore }
import ./curfew { Curfew }
import ./lemmas/workload { is_workable }
import ./schedule { Schedule, Slot, available, keeps_curfew, lay_out }

// Up to this many chores, every order is tried. Six have 720, and many more would stall a phone.
const most_to_reorder = 6

// Lays the chores out in their own order if that's in time, and otherwise in another.
pub fn finish_by(
  chores: [Chore],
  free_from: [Int?],
  curfew: Curfew,
  due: fn(Chore) -> Int,
) -> Schedule? {
  claim if result is some(schedule) {
    has_all = is_permutation(schedule.slots.map(slot => slot.chore), chores)
    ends_in_time = every slot in schedule.slots {
      slot.start + slot.chore.minutes <= due(slot.chore)
    }

    has_all and ends_in_time and schedule.free_from == free_from
  }

  claim if result is some(schedule) { keeps_curfew(schedule.slots, curfew) }
  claim result is none or every chore in chores { chore.hands <= available(free_from) }
  claim (result is none)
    == every order in orders_to_try(chores) { not is_in_time(order, free_from, curfew, due) }

  // It gives up only when there's no way, with any crews and at any times.
  claim if result is none {
    every way: List<Slot> { not is_way(way, chores, free_from, curfew, due) }
  }

  orders = orders_to_try(chores)
  for i, order in orders {
    invariant every way: List<Slot> {
      if is_way(way, chores, free_from, curfew, due) {
        not orders[..i].has(way.map(slot => slot.chore))
      }
    }

    // A way has a crew for each chore, so its order isn't refused for lack of helpers.
    prove every way: List<Slot> {
      if is_way(way, chores, free_from, curfew, due) {
        every slot in way { slot.chore.hands <= available(free_from) }
      }
    } by {
      prove every slot in way { slot.chore.hands <= available(free_from) } by {
        workload.counts_a_crew(slot.crew, free_from.size)
      }
    }

    schedule = lay_out(order, free_from, curfew) else continue
    if schedule.slots.all(slot => slot.end() <= due(slot.chore)) { return schedule }

    // No way can be in this order, since this schedule would have ended at least as soon.
    prove every way: List<Slot> {
      if is_way(way, chores, free_from, curfew, due) { way.map(slot => slot.chore) != order }
    } by {
      if way.map(slot => slot.chore) == order {
        workload.starts_no_later(schedule.slots, way, free_from, curfew)
      }
    }
  }

  none
}

spec fn is_in_time(
  order: [Chore],
  free_from: [Int?],
  curfew: Curfew,
  due: fn(Chore) -> Int,
) -> Bool {
  schedule = lay_out(order, free_from, curfew) else return false
  every slot in schedule.slots { slot.start + slot.chore.minutes <= due(slot.chore) }
}

// These don't depend on the deadlines, so earlier ones can never find what later ones missed.
fn orders_to_try(chores: [Chore]) -> List<List<Chore>> {
  claim every order in result { is_permutation(order, chores) }
  claim result.has(chores)

  if chores.size <= most_to_reorder { return every_order(chores) }
  [chores, chores.sorted_by(chore => -Int(chore.minutes))]
}

// The first is the order that they're in.
fn every_order(chores: [Chore]) -> List<List<Chore>> {
  claim every order in result { is_permutation(order, chores) }
  claim every order: List<Chore> {
    if is_permutation(order, chores) { result.has(order) }
  }

  if chores.is_empty() { return [[]] }
  var orders = List<List<Chore>>()
  for i, first in chores {
    invariant every order: List<Chore> {
      if is_permutation(order, chores) and chores[..i].has(order[0]) { orders.has(order) }
    }

    others = chores[..i] + chores[i + 1..]
    rests = every_order(others)
    added = rests.map(rest => [first] + rest)
    prove every order: List<Chore> {
      if is_permutation(order, chores) and order[0] == first { added.has(order) }
    } by {
      prove order == [first] + order[1..] and chores == chores[..i] + [first] + chores[i + 1..]
      prove rests.has(order[1..])
    }

    orders.append(added)
  }

  orders
}

// Whether these slots, listed as they start, would get the chores done in time. With more than six
// chores, only a way that starts them in the order that they're in counts.
pub spec fn is_way(
  way: [Slot],
  chores: [Chore],
  free_from: [Int?],
  curfew: Curfew,
  due: fn(Chore) -> Int,
) -> Bool {
  order = way.map(slot => slot.chore)
  has_all = if chores.size <= 6 { is_permutation(order, chores) } else { order == chores }
  is_in_order = every i in 1..way.size { way[i - 1].start <= way[i].start }
  ends_in_time = every slot in way { slot.start + slot.chore.minutes <= due(slot.chore) }
  has_all
    and is_in_order
    and ends_in_time
    and is_workable(way, free_from)
    and keeps_curfew(way, curfew)
}
