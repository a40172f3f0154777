// Shows that `lay_out` wastes no time: given the chores in the order that any workable schedule
// starts them, it starts each one at least as soon. Nothing here is built into the page.
import ../curfew { Curfew }
import ../schedule { Slot, clash, helpers_through, is_prompt, is_staffed, is_through, keeps_curfew }

// Whether helpers could really work to these slots.
pub spec fn is_workable(slots: [Slot], free_from: [Int?]) -> Bool {
  are_apart = every later in 0..slots.size {
    every earlier in 0..later { not clash(slots[later], slots[earlier]) }
  }

  are_apart and every slot in slots { is_staffed(slot, free_from) }
}

spec fn hands_needed(slot: Slot, time: Int) -> Int {
  if time < slot.start + slot.chore.minutes { Int(slot.chore.hands) } else { 0 }
}

pub proof fn counts_a_crew(crew: [Int], helpers: Int) {
  require every i in 1..crew.size { crew[i - 1] < crew[i] }
  require every helper in crew { 0 <= helper < helpers }

  claim range_list(0, helpers).count(helper => crew.has(helper)) == crew.size

  if crew.last() is some(last) {
    spec others = crew[..crew.size - 1]
    counts_a_crew(others, helpers)
    count_differs_at(range_list(0, helpers), last, it => crew.has(it), it => others.has(it))
  }
}

// Each slot that's under way takes just its own crew from those who are free.
proof fn counts_the_busy(slots: [Slot], free_from: [Int?], time: Int) {
  require is_workable(slots, free_from) and every slot in slots { slot.start <= time }

  claim helpers_through(slots, free_from, time)
    == helpers_through([], free_from, time) - slots.sum(slot => hands_needed(slot, time))

  if slots.last() is some(last) {
    spec (others, everyone) = (slots[..slots.size - 1], range_list(0, free_from.size))
    counts_the_busy(others, free_from, time)
    counts_a_crew(last.crew, free_from.size)
    spec is_under_way = time < last.start + last.chore.minutes
    prove every helper in everyone {
      is_taken = is_under_way and last.crew.has(helper)
      Int(is_through(others, free_from, helper, time))
        == Int(is_through(slots, free_from, helper, time)) + Int(is_taken)
    }
  }
}

proof fn sooner_needs_fewer(ours: [Slot], theirs: [Slot], time: Int) {
  require ours.size == theirs.size
  require every i, slot in ours {
    slot.chore == theirs[i].chore and slot.start <= theirs[i].start
  }

  claim ours.sum(slot => hands_needed(slot, time)) <= theirs.sum(slot => hands_needed(slot, time))

  if not ours.is_empty() {
    sooner_needs_fewer(ours[..ours.size - 1], theirs[..ours.size - 1], time)
  }
}

// When their last slot starts, our earlier ones hold no more helpers than theirs do, so we have a
// crew for it too.
pub proof fn starts_no_later(ours: [Slot], theirs: [Slot], free_from: [Int?], curfew: Curfew) {
  require is_workable(ours, free_from) and is_workable(theirs, free_from)
  require ours.size == theirs.size
  require every i, slot in ours { slot.chore == theirs[i].chore }
  require every i, slot in ours { is_prompt(slot, ours[..i], free_from, curfew) }
  require keeps_curfew(theirs, curfew)
  require every i in 1..theirs.size { theirs[i - 1].start <= theirs[i].start }

  claim every i, slot in ours { slot.start <= theirs[i].start }

  if not ours.is_empty() {
    spec last = ours.size - 1
    spec time = theirs[last].start
    starts_no_later(ours[..last], theirs[..last], free_from, curfew)
    counts_the_busy(theirs, free_from, time)
    sooner_needs_fewer(ours[..last], theirs[..last], time)

    // So enough of our helpers are through by then, and a prompt slot doesn't wait any longer.
    prove helpers_through(ours[..last], free_from, time) >= ours[last].chore.hands
  }
}
