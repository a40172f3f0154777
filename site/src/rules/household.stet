// What a family has told the page about itself, and how far it has got with its chores.
import json { Json }
import ./chore { Chore }
import ./daylight { Daylight }
import ./forecast { Minute }
import ./gauge { Flood }
import ./memory { Mark, Memory, Place }
import ./timing { plan_start_at, time_step }

pub data Duty is Json { chore_id: Int, since: Minute }

// A helper has room for just one chore that's under way.
pub data Helper is Json { key id: Int, name: Text, duty: Duty? = none }

pub fn Helper.is_on(self, chore_id: Int) -> Bool { @duty?.chore_id == chore_id }

pub type Walk = Int where 5 <= it <= 360, "Give a number from 5 to 360."

// The chores are in the family's own order, with the one that matters most first.
pub data Household is Json {
  memories: List<Memory> = [],
  helpers: List<Helper> = [],
  chores: List<Chore> = [],
  walk_minutes: Walk = 30,
  daylight: Daylight = Daylight {},
  next_id: Int = 1,
}

pub fn Household.mark(self, flood: Flood, place: Place) -> Mark? {
  @memories.first_where(memory => memory.flood == flood and memory.place == place)?.mark
}

// Replaces the answer about one place in one flood. None means that nobody remembers.
pub fn Household.remember(edit self, flood: Flood, place: Place, answer: Mark?) {
  @memories.retain(memory => memory.flood != flood or memory.place != place)
  if answer is some(mark) { @memories.push(Memory { flood, place, mark }) }
}

fn Household.new_id(edit self) -> Int {
  @next_id += 1
  @next_id - 1
}

// Whether all of these helpers are listed just as they were. A crew that's out has to stay in sight
// to be warned, so no edit of the lists may bring one back.
spec fn Household.keeps(self, helpers: [Helper]) -> Bool {
  every helper in helpers { @helpers.has(helper) }
}

pub fn Household.add_helper(edit self, name: Str) {
  claim @keeps(old @helpers)

  id = @new_id()
  @helpers.push(Helper { id, name })
}

// A chore goes back to waiting if this was the last of its crew.
pub fn Household.remove_helper(edit self, id: Int) {
  claim @keeps((old @helpers).filter(helper => helper.id != id))

  @helpers.retain(helper => helper.id != id)
}

// Replaces the chore that has this one's id, or else adds it under a new id. Its ticks stand, but
// "Goes with us" only if it can still have that one.
pub fn Household.save_chore(edit self, chore: Chore) {
  claim @keeps(old @helpers)

  if @chores.find_where(other => other.id == chore.id) is some(position) {
    (is_done, can_be_dark) = (@chores[position].is_done, @chores[position].can_be_dark)
    goes_with_us = @chores[position].goes_with_us and chore.can_go_with_us()
    @chores[position] = Chore { ..chore, is_done, can_be_dark, goes_with_us }
  } else {
    id = @new_id()
    @chores.push(Chore { ..chore, id })
  }
}

pub fn Household.allow_dark(edit self, chore_id: Int, can_be_dark: Bool) {
  claim @keeps(old @helpers)

  for edit chore in @chores {
    if chore.id == chore_id { chore.can_be_dark = can_be_dark }
  }
}

// Whether two lists of chores differ in nothing but their ticks for "Goes with us".
pub spec fn differ_only_in_going_along(ours: [Chore], theirs: [Chore]) -> Bool {
  ours.size == theirs.size
    and every i, chore in ours { chore.is_same_but_for_going_along(theirs[i]) }
}

// Another tab may have just changed the chore to one that has no such tick.
pub fn Household.set_goes_with_us(edit self, chore_id: Int, goes_with_us: Bool) {
  claim identical(self, Household { ..old self, chores: @chores })
  claim differ_only_in_going_along(old @chores, @chores)

  for edit chore in @chores {
    if chore.id == chore_id and chore.can_go_with_us() { chore.goes_with_us = goes_with_us }
  }
}

pub fn Household.remove_chore(edit self, id: Int) {
  claim @keeps((old @helpers).filter(helper => not helper.is_on(id)))

  @stop(id)
  @chores.retain(chore => chore.id != id)
}

pub fn Household.walk_both_ways(self) -> Int { 2 * Int(@walk_minutes) }

// Such a trip is still planned as it's entered, since a boat may be quicker.
pub fn Household.is_short_trip(self, chore: Chore) -> Bool {
  chore.kind == :person and chore.minutes < @walk_both_ways()
}

pub fn Household.crew_of(self, chore_id: Int) -> List<Helper> {
  @helpers.filter(helper => helper.is_on(chore_id))
}

// Whether nobody is out on a chore, and nobody has said that it's done. The claims go by this, and
// the code doesn't, so that a slip in the code can't hide a chore from both.
pub spec fn Household.is_waiting(self, chore: Chore) -> Bool {
  is_untaken = every helper in @helpers {
    if helper.duty is some(duty) { duty.chore_id != chore.id }
  }

  @chores.has(chore) and not chore.is_done and is_untaken
}

// The chores that are neither done nor under way.
pub fn Household.waiting(self) -> List<Chore> {
  claim result == @chores.filter(chore => @is_waiting(chore))

  @chores.filter(chore => not chore.is_done and not @helpers.any(helper => helper.is_on(chore.id)))
}

// Sends the helpers with these ids out on a chore. It does nothing if the chore isn't waiting or
// one of them is busy, as may happen when two tabs are open.
pub fn Household.start(edit self, chore_id: Int, crew: [Int], since: Minute) {
  claim @helpers.size == old @helpers.size
  claim every i, before in old @helpers { before.duty is none or @helpers[i] == before }

  chore = @waiting().first_where(chore => chore.id == chore_id) else return
  if @helpers.count(helper => crew.has(helper.id) and helper.duty is none) != chore.hands { return }
  @helpers = @helpers.map(helper => {
    is_sent = crew.has(helper.id) and helper.duty is none
    if is_sent { Helper { ..helper, duty: Duty { chore_id, since } } } else { helper }
  })
}

pub fn Household.stop(edit self, chore_id: Int) {
  claim @keeps((old @helpers).filter(helper => not helper.is_on(chore_id)))

  for edit helper in @helpers {
    if helper.is_on(chore_id) { helper.duty = none }
  }
}

pub fn Household.set_done(edit self, chore_id: Int, is_done: Bool) {
  claim @keeps((old @helpers).filter(helper => not helper.is_on(chore_id)))

  @stop(chore_id)
  for edit chore in @chores {
    if chore.id == chore_id { chore.is_done = is_done }
  }
}

// A chore that's overdue goes on until someone says that it's done.
fn expected_end(chore: Chore, since: Int, clock: Int) -> Int {
  due = since + chore.minutes
  if clock < due { due } else { plan_start_at(clock) + time_step }
}

// When a duty should end.
pub fn Household.end_of(self, duty: Duty, clock: Int) -> Int {
  claim result > clock
  claim if @chores.first_where(chore => chore.id == duty.chore_id) is some(chore) {
    due = duty.since + chore.minutes
    result == if clock < due { due } else { plan_start_at(clock) + 5 }
  }

  chore = @chores.first_where(chore => chore.id == duty.chore_id)
    else return plan_start_at(clock) + time_step
  expected_end(chore, duty.since, clock)
}

// When each helper can take on a new chore. There's no such time for a crew that's overtaken.
pub fn Household.free_from(self, clock: Int, overtaken: [Errand]) -> List<Int?> {
  claim result.size == @helpers.size
  claim every i, helper in @helpers {
    if any errand in overtaken { errand.crew.has(helper) } {
      result[i] is none
    } else if helper.duty is some(duty) {
      result[i] == max(@end_of(duty, clock), plan_start_at(clock))
    } else {
      result[i] == plan_start_at(clock)
    }
  }

  plan_start = plan_start_at(clock)
  @helpers.map(helper => {
    if overtaken.any(errand => errand.crew.has(helper)) { return none }
    if helper.duty is some(duty) { max(@end_of(duty, clock), plan_start) } else { plan_start }
  })
}

// A chore that's under way, from `since` until it should end.
pub data Errand { chore: Chore, crew: List<Helper>, since: Int, end: Int }

pub fn Household.errands(self, clock: Int) -> List<Errand> {
  claim every errand in result { errand.end > clock }
  claim every errand in result {
    due = errand.since + errand.chore.minutes
    if clock < due { errand.end == due } else { errand.end > plan_start_at(clock) }
  }

  // Whoever is out on a chore is in its errand, which lasts at least as long as their part in it.
  claim every chore in @chores {
    every helper in @helpers {
      if helper.duty is some(duty) and duty.chore_id == chore.id {
        any errand in result {
          lasts = errand.end >= duty.since + chore.minutes and errand.end > clock
          errand.chore == chore and errand.crew.has(helper) and lasts
        }
      }
    }
  }

  @chores.filter_map(chore => {
    crew = @crew_of(chore.id)
    since = try crew.filter_map(helper => helper.duty?.since).max()
    Errand { chore, crew, since, end: expected_end(chore, since, clock) }
  })
}

// The helpers at these positions, which is how a schedule names a crew.
pub fn Household.helpers_at(self, positions: [Int]) -> List<Helper> {
  positions.filter_map(position => @helpers.get(position))
}
