// Shares chores among helpers. A schedule knows nothing of floods, only of who is free when,
// and what has to wait for daylight.
import ./chore { Chore }
import ./curfew { Curfew }
import ./forecast { is_no_later }

// `crew` has the helpers' positions in the household's list.
pub data Slot { chore: Chore, start: Int, crew: List<Int> }

pub fn Slot.end(self) -> Int { @start + @chore.minutes }

// Whether a slot has as many different helpers as its chore needs, and none before they're free.
pub spec fn is_staffed(slot: Slot, free_from: [Int?]) -> Bool {
  are_different = every i in 1..slot.crew.size { slot.crew[i - 1] < slot.crew[i] }
  are_free = every helper in slot.crew {
    0 <= helper < free_from.size and is_no_later(free_from[helper], slot.start)
  }

  slot.crew.size == slot.chore.hands and are_different and are_free
}

// Whether some helper would be in both slots at the same minute.
pub spec fn clash(a: Slot, b: Slot) -> Bool {
  overlap = a.start < b.start + b.chore.minutes and b.start < a.start + a.chore.minutes
  overlap and any helper in a.crew { b.crew.has(helper) }
}

// Whether a helper is free by this time, and through with all that these slots give them.
pub spec fn is_through(slots: [Slot], free_from: [Int?], helper: Int, time: Int) -> Bool {
  has_ended = every slot in slots {
    if slot.crew.has(helper) { slot.start + slot.chore.minutes <= time }
  }

  0 <= helper < free_from.size and is_no_later(free_from[helper], time) and has_ended
}

pub spec fn helpers_through(slots: [Slot], free_from: [Int?], time: Int) -> Int {
  range_list(0, free_from.size).count(helper => is_through(slots, free_from, helper, time))
}

// Whether a slot starts by the time that it's allowed to, and enough helpers are through with the
// earlier ones.
pub spec fn is_prompt(slot: Slot, earlier: [Slot], free_from: [Int?], curfew: Curfew) -> Bool {
  every time: Int {
    has_crew = helpers_through(earlier, free_from, time) >= slot.chore.hands
    if has_crew and curfew.allows(slot.chore, time) { slot.start <= time }
  }
}

pub spec fn keeps_curfew(slots: [Slot], curfew: Curfew) -> Bool {
  every slot in slots { curfew.allows(slot.chore, slot.start) }
}

// How many helpers come free at all.
pub fn available(free_from: [Int?]) -> Int { free_from.count(time => time is not none) }

// `free_from` has the time from which each helper can take on work, or none if they never can.
pub type Schedule { pub readonly free_from: List<Int?>, pub readonly slots: List<Slot> }
  claim every slot in @slots { is_staffed(slot, @free_from) }
  // No helper has two chores at once.
  claim every later in 0..@slots.size {
    every earlier in 0..later { not clash(@slots[later], @slots[earlier]) }
  }

pub fn Schedule.new(free_from: [Int?]) -> Schedule { Schedule { free_from, slots: [] } }

// Gives each chore in turn the earliest slot that it can have. It's none if one of them needs more
// helpers than are available.
pub fn lay_out(chores: [Chore], free_from: [Int?], curfew: Curfew) -> Schedule? {
  claim if result is some(schedule) {
    schedule.free_from == free_from and schedule.slots.map(slot => slot.chore) == chores
  }

  claim (result is none) == any chore in chores { chore.hands > available(free_from) }
  claim if result is some(schedule) {
    every i, slot in schedule.slots { is_prompt(slot, schedule.slots[..i], free_from, curfew) }
  }

  claim if result is some(schedule) { keeps_curfew(schedule.slots, curfew) }

  var schedule = Schedule(free_from)
  for chore in chores {
    slot = try schedule.earliest_slot(chore, curfew)
    schedule.slots.push(slot)
  }

  schedule
}

// A chore can only become possible when someone comes free, or at the dawn after that, so those are
// the times to try.
fn Schedule.earliest_slot(self, chore: Chore, curfew: Curfew) -> Slot? {
  claim if result is some(slot) {
    is_clear = every other in @slots { not clash(slot, other) }
    slot.chore == chore and is_staffed(slot, @free_from) and is_clear
  }

  claim (result is none) == (chore.hands > available(@free_from))
  claim if result is some(slot) { is_prompt(slot, @slots, @free_from, curfew) }
  claim if result is some(slot) { curfew.allows(chore, slot.start) }

  starts = (@free_from.filter_map(time => time) + @slots.map(slot => slot.end())).sorted()
  for i, free in starts {
    invariant every time: Int {
      is_passed = i == starts.size or time < starts[i]
      if is_passed and curfew.allows(chore, time) {
        helpers_through(@slots, @free_from, time) < chore.hands
      }
    }

    invariant i == 0 or helpers_through(@slots, @free_from, starts[i - 1]) < chore.hands

    start = curfew.earliest_start(chore, free)
    crew = @free_helpers(start, start + chore.minutes)
    if crew.size >= chore.hands { return Slot { chore, start, crew: crew[..chore.hands] } }

    // Nobody else comes free before the next start, so there are too few until then.
    prove every time: Int {
      is_passed = i + 1 == starts.size or time < starts[i + 1]
      if is_passed and curfew.allows(chore, time) {
        helpers_through(@slots, @free_from, time) < chore.hands
      }
    } by {
      prove every helper in 0..@free_from.size {
        if is_through(@slots, @free_from, helper, time) {
          is_through(@slots, @free_from, helper, start)
        }
      }
    }
  }

  prove if starts.last() is some(last) {
    helpers_through(@slots, @free_from, last) == available(@free_from)
  } by {
    if starts.last() is some(latest) {
      prove every helper in 0..@free_from.size {
        is_through(@slots, @free_from, helper, latest) == (@free_from[helper] is not none)
      }
    }
  }

  none
}

fn Schedule.free_helpers(self, start: Int, end: Int) -> List<Int> {
  claim every i in 1..result.size { result[i - 1] < result[i] }
  claim every helper in result {
    0 <= helper < @free_from.size and @is_free(helper, start, end)
  }

  claim helpers_through(@slots, @free_from, start) <= result.size <= available(@free_from)

  var free = List<Int>()
  for helper in 0..@free_from.size {
    if @is_free(helper, start, end) { free.push(helper) }
  }

  free
}

fn Schedule.is_free(self, helper: Int, start: Int, end: Int) -> Bool {
  is_busy = @slots.any(slot => slot.crew.has(helper) and slot.start < end and start < slot.end())
  @free_from[helper] is some(time) and time <= start and not is_busy
}

// The schedule's slots in the order that they start.
pub fn Schedule.in_order(self) -> List<Slot> {
  claim is_permutation(result, @slots)
  claim every i in 1..result.size { result[i - 1].start <= result[i].start }

  @slots.sorted_by(slot => slot.start)
}
