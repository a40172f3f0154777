// Decides whether and when the family should leave.
import ./chore { Chore }
import ./curfew { any_hour }
import ./cutoffs { Cutoffs, is_dry_until, spare_minutes, way_out }
import ./daylight { Night, is_by_day }
import ./forecast { Forecast, Minute, is_at_least, is_no_later, is_raised }
import ./household { Errand, Household, differ_only_in_going_along }
import ./memory { Memory, Place, ground_of }
import ./overtaken { Deadlines, deadlines_to_try, has_twins, late_for }
import ./schedule { Schedule, Slot, available }
import ./search
import ./timing { plan_start_at }

pub data Situation {
  household: Household,
  forecast: Forecast,
  clock: Minute,
  is_ordered: Bool,               // There's an official order to evacuate.
  is_clock_behind: Bool = false,  // The time isn't known, and `clock` is the earliest it can be.
  nights: List<Night> = [],       // These run from now until after the forecast ends.
} where forecast.start <= clock

// A phone that has run flat may wake with its clock set back to before the forecast.
pub fn Situation.new(
  household: Household,
  forecast: Forecast,
  clock: Minute,
  is_ordered: Bool,
  nights: [Night],
) -> Situation {
  claim result.household == household and result.forecast == forecast
  claim result.is_ordered == is_ordered and result.nights == nights

  // A family is told that it can wait only if the advice goes by the time that the clock gives.
  claim if result.advice() is :leave_by(_) | :stay {
    clock <= result.clock and result.plan_start() == plan_start_at(clock)
  }

  claim result.is_clock_behind == (plan_start_at(clock) < forecast.start)

  is_clock_behind = plan_start_at(clock) < forecast.start
  Situation {
    household,
    forecast,
    clock: max(clock, forecast.start),
    is_ordered,
    is_clock_behind,
    nights,
  }
}

pub fn Situation.plan_start(self) -> Int { plan_start_at(@clock) }

pub fn Situation.errands(self) -> List<Errand> { @household.errands(@clock) }

pub type Reason =
  | ordered
  | under_water(Place)  // The way out may be cut here already.
  | wet_walk(Place)     // It could be cut here before the family reaches the shelter.
  | blind_walk(Place)   // The water is close, and nothing is known of this part of the way.
  | no_time(Place)      // It could be cut here too soon for anything but the walk.
  | people_first        // There's no time or no crew for a separate trip with those who need help.
  | last_light          // Any more of the walk would be in the dark.
  | no_memory(Place)    // Nothing is known of this place, so no later time is safe.
  | wrong_clock         // Nor is one when the time isn't known.

pub type Advice =
  | leave_now(Reason)
  | leave_by(Int)
  | stay
  | running_out  // The forecast ends too soon to say that there'd be time to walk out.
  | run_out

// When the advice has the family set out, or none if it doesn't.
pub fn Advice.departure(self, clock: Int) -> Int? {
  match self {
    :leave_now(_) => plan_start_at(clock)
    :leave_by(time) => time
    :stay | :running_out | :run_out => none
  }
}

// A clock that's behind can't say when it's light.
pub fn Situation.keeps_to_daylight(self) -> Bool {
  @household.daylight.is_kept and not @is_clock_behind
}

pub fn Situation.nights_to_avoid(self) -> List<Night> {
  if @keeps_to_daylight() { @nights } else { [] }
}

// The same family at the same moment, with "Keep to daylight" off.
pub fn Situation.switched_off(self) -> Situation {
  var other = self
  other.household.daylight.is_kept = false
  other
}

pub fn Situation.cutoffs(self) -> Cutoffs {
  spec water = Cutoffs(@household, @forecast, @clock).water_departure()
  spec walk = @household.walk_minutes
  claim (result.last_departure() is none) == (water is none)
  claim if not @keeps_to_daylight() { result.last_departure() == water }

  // The time to leave is the latest that the water allows with the whole walk in daylight. The
  // water's time stands if that has come and it's dark.
  claim if @keeps_to_daylight() and water is some(limit) and result.last_departure() is some(last) {
    has_light = is_by_day(@nights, @plan_start(), 1)
      or any time in @plan_start() + 1..=limit { is_by_day(@nights, time, walk) }
    is_latest = every time in last + 1..=limit { not is_by_day(@nights, time, walk) }
    if has_light {
      last <= limit and is_by_day(@nights, last, walk) and is_latest
    } else {
      last == limit
    }
  }

  Cutoffs(@household, @forecast, @clock).avoiding(@nights_to_avoid(), @clock)
}

pub spec fn Situation.is_dry_until(self, place: Place, time: Int) -> Bool {
  is_dry_until(@household.memories, @forecast, place, @clock, time)
}

// The time to leave with the switch off, if the switch makes the advice earlier than that.
pub fn Situation.departure_otherwise(self) -> Int? {
  if not @keeps_to_daylight() { return none }
  :leave_by(later) = @switched_off().advice() else return none
  if @advice() == :leave_by(later) { none } else { later }
}

// Whether the family keeps to daylight, but it's dark and the water won't wait until dawn.
pub fn Situation.is_out_of_daylight(self) -> Bool {
  times = @cutoffs()
  times.water_departure() is not none and times.daylight_departure is none
}

// A family that's staying needs a new forecast by this time, since the water could come as soon as
// this one ends.
pub fn Situation.renew_by(self) -> Int { @forecast.end() - @household.walk_minutes - spare_minutes }

// Whether a place may have been under water earlier in the forecast, and no longer counts as that.
pub fn Situation.has_drained(self, place: Place) -> Bool {
  has_left = @forecast.has_left(ground_of(@household.memories, place).lowest, @clock)
  has_left and not (@cutoffs().of_place(place) is some(cut) and cut <= @plan_start())
}

// The people who are still waiting to be helped to the shelter.
pub fn Situation.people(self) -> List<Chore> {
  claim every chore: Chore {
    result.has(chore) == (chore.kind == :person and @household.is_waiting(chore))
  }

  // They're in the family's order, and none is repeated.
  spec waiting = @household.chores.filter(chore => @household.is_waiting(chore))
  claim result == waiting.filter(chore => chore.kind == :person)

  @household.waiting().filter(chore => chore.kind == :person)
}

// The errands that won't end before their route is cut and the family leaves.
pub fn Situation.overtaken(self) -> List<Errand> {
  claim every errand: Errand {
    is_in_time = is_no_later(errand.end, @cutoffs().deadline(errand.chore.route))
    result.has(errand) == (@errands().has(errand) and not is_in_time)
  }

  times = @cutoffs()
  @errands().filter(errand => times.deadline(errand.chore.route) is some(due) and due < errand.end)
}

// When each helper can take on a new chore, or none for one who can't be counted on.
pub fn Situation.free_from(self) -> List<Int?> { @household.free_from(@clock, @overtaken()) }

pub fn Situation.helpers_to_count_on(self) -> Int {
  claim result
    == @household.helpers.count(helper => not @overtaken().any(errand => errand.crew.has(helper)))

  available(@free_from())
}

// The first trip, in the family's order, that needs more helpers than it can count on.
pub fn Situation.short_handed_trip(self) -> Chore? {
  helpers = @helpers_to_count_on()
  @people().first_where(trip => trip.hands > helpers)
}

pub fn Situation.advice(self) -> Advice {
  // An official order overrides everything else.
  claim @is_ordered == (result == :leave_now(:ordered))

  // Otherwise the family has until the last departure, if that leaves time to move its people.
  claim if not @is_ordered and not @is_clock_behind {
    if @cutoffs().last_departure() is some(last) {
      if @has_time_until(last) { result == :leave_by(last) } else { result is :leave_now(_) }
    } else if @plan_start() + @household.walk_minutes + 60 < @forecast.end() {
      result == :stay
    } else {
      result == if @plan_start() > @forecast.end() { Advice.run_out } else { Advice.running_out }
    }
  }

  // The warning that goes with an order is the one that there would be without it.
  claim if not @is_ordered {
    if @close_water(@cutoffs()) is some(reason) {
      result == :leave_now(reason)
    } else {
      result is not :leave_now(:under_water(_) | :wet_walk(_) | :blind_walk(_) | :no_time(_))
    }
  }

  claim if @is_clock_behind { result is :leave_now(_) } else { result != :leave_now(:wrong_clock) }

  if @is_ordered { return :leave_now(:ordered) }
  times = @cutoffs()
  departure = times.last_departure()
  if departure is some(last) and not @has_time_until(last) {
    :leave_now(@reason_to_hurry(times))
  } else if @is_clock_behind {
    :leave_now(:wrong_clock)
  } else if departure is some(last) {
    :leave_by(last)
  } else if @plan_start() > @forecast.end() {
    :run_out
  } else if @plan_start() >= @renew_by() {
    :running_out
  } else {
    :stay
  }
}

// A way to move all the people who need help by then, if they go first and at any hour.
pub fn Situation.trips_by(self, departure: Int) -> Schedule? {
  @trips_without(@overtaken(), departure)
}

fn Situation.trips_without(self, errands: [Errand], departure: Int) -> Schedule? {
  search.finish_by(@people(), @household.free_from(@clock, errands), any_hour, _ => departure)
}

// With more than six people, an order that's tried can go worse with more helpers. So the trips
// also have to fit with each set of crews that a lower forecast could give back, or a higher one
// could put off the departure by stranding someone.
fn Situation.has_time_until(self, departure: Int) -> Bool {
  claim if result { @trips_by(departure) is not none }
  claim if result {
    every trip in @people() { trip.hands <= available(@free_from()) }
  }

  errands = @overtaken()
  prove late_for(errands, Deadlines { in_field: @clock, elsewhere: @clock }) == errands
  @plan_start() < departure
    and deadlines_to_try(errands, @clock)
      .all(due => @trips_without(late_for(errands, due), departure) is not none)
}

// What's known about the water comes before what's missing from the memories.
fn Situation.reason_to_hurry(self, times: Cutoffs) -> Reason {
  claim result is not :ordered | :wrong_clock
  claim if result is :under_water(place) {
    place != :field and @remembers(place) and is_no_later(times.of_place(place), @plan_start())
  }

  claim if result is :no_time(place) {
    latest = @plan_start() + @household.walk_minutes + 60
    place != :field and times.of_place(place) is some(cut) and @plan_start() < cut <= latest
  }

  claim if result is :wet_walk(place) {
    arrival = @plan_start() + @household.walk_minutes
    latest = if @is_clock_behind { arrival + 60 } else { arrival - 1 }
    place != :field and times.of_place(place) is some(cut) and @plan_start() < cut <= latest
  }

  claim if result is :no_memory(place) | :blind_walk(place) {
    place != :field and not @remembers(place)
  }

  claim if result == :last_light { is_no_later(times.last_departure(), @plan_start()) }
  claim if result is :people_first | :last_light {
    every place in way_out.places {
      if times.of_place(place) is some(cut) { @plan_start() + @household.walk_minutes + 60 < cut }
    }
  }

  if @close_water(times) is some(reason) { return reason }
  if @unknown_place() is some(unknown) { return :no_memory(unknown) }
  if times.last_departure() is some(last) and last <= @plan_start() {
    :last_light
  } else {
    :people_first
  }
}

// The reason to leave if water that's known of is within the walk and the hour to spare. There's
// time for the walk only if the clock and the whole of the way out can be trusted.
pub fn Situation.close_water(self, times: Cutoffs) -> Reason? {
  (place, cut) = try @first_known_cut(times)
  arrival = @plan_start() + @household.walk_minutes
  if cut > arrival + spare_minutes { return none }
  if cut <= @plan_start() { return :under_water(place) }
  if cut < arrival or @is_clock_behind { return :wet_walk(place) }
  if @unknown_place() is some(unknown) { :blind_walk(unknown) } else { :no_time(place) }
}

fn Situation.unknown_place(self) -> Place? {
  way_out.places.last_where(place => not @remembers(place))
}

// Of the places on the way out that have memories, the one that could go under first, and when.
pub fn Situation.first_known_cut(self, times: Cutoffs) -> (Place, Int)? {
  remembered = way_out.places.filter(place => @remembers(place))
  remembered.filter_map(place => (place, try times.of_place(place))).min_by(((_, cut)) => cut)
}

fn Situation.remembers(self, place: Place) -> Bool {
  claim result == any memory in @household.memories { memory.place == place }

  ground_of(@household.memories, place).basis != :no_memory
}

spec fn has_same_work(a: Situation, b: Situation) -> Bool {
  identical(a.household.helpers, b.household.helpers)
    and identical(a.household.chores, b.household.chores)
    and a.clock == b.clock
}

// A family that has time for its people would have it too with later deadlines. A field that could
// be under water by now overtakes everyone in it, whenever that began.
proof fn later_deadlines_leave_time(hard: Situation, easy: Situation) {
  require has_same_work(hard, easy)
  require is_no_later(hard.cutoffs().last_departure(), easy.cutoffs().last_departure())
  require is_no_later(hard.cutoffs().field, easy.cutoffs().field)
    or is_no_later(hard.cutoffs().field, hard.clock)

  claim if hard.cutoffs().last_departure() is some(early)
      and easy.cutoffs().last_departure() is some(late) {
    if hard.has_time_until(early) { easy.has_time_until(late) }
  }

  if hard.cutoffs().last_departure() is some(early)
      and easy.cutoffs().last_departure() is some(late)
      and hard.has_time_until(early) {
    spec field_due = min(easy.cutoffs().field else late, late)
    prove every due in deadlines_to_try(easy.overtaken(), easy.clock) {
      easy.trips_without(late_for(easy.overtaken(), due), late) is not none
    } by {
      spec both = Deadlines {
        in_field: max(due.in_field, field_due),
        elsewhere: max(due.elsewhere, late),
      }

      spec own = late_for(easy.overtaken(), due)
      prove every errand: Errand {
        own.has(errand) == (hard.overtaken().has(errand) and both.overtakes(errand))
      }

      spec tried = overtaken.stand_in(hard.overtaken(), hard.clock, both)
      spec theirs = late_for(hard.overtaken(), tried)
      prove easy.clock <= due.in_field and easy.clock <= due.elsewhere
      prove every errand: Errand { own.has(errand) == theirs.has(errand) }
      prove deadlines_to_try(hard.overtaken(), hard.clock).has(tried)
      same_crews_have_time(hard, easy, theirs, own, early, late)
    }
  }
}

// With the same crews left out, the same orders are tried, so a later departure only helps.
proof fn same_crews_have_time(
  hard: Situation,
  easy: Situation,
  theirs: [Errand],
  own: [Errand],
  early: Int,
  late: Int,
) {
  require has_same_work(hard, easy) and early <= late
  require every errand: Errand { own.has(errand) == theirs.has(errand) }

  claim if hard.trips_without(theirs, early) is not none {
    easy.trips_without(own, late) is not none
  }

  if easy.household.free_from(easy.clock, own) returns ours
      and hard.household.free_from(hard.clock, theirs) returns others {
    prove every i, time in ours { time == others[i] }
  }
}

// Keeping to daylight never puts two departures out of order.
proof fn daylight_keeps_the_order(hard: Situation, easy: Situation) {
  require identical(hard.household, easy.household) and hard.clock == easy.clock
  require hard.is_clock_behind == easy.is_clock_behind and identical(hard.nights, easy.nights)
  require is_no_later(
    Cutoffs(hard.household, hard.forecast, hard.clock).water_departure(),
    Cutoffs(easy.household, easy.forecast, easy.clock).water_departure(),
  )

  claim if hard.cutoffs() returns early and easy.cutoffs() returns late {
    is_no_later(early.last_departure(), late.last_departure())
  }
}

// A higher forecast never gives a later departure.
pub proof fn higher_never_leaves_later(higher: Situation, lower: Situation) {
  require is_at_least(higher.forecast, lower.forecast)
  require identical(higher.household, lower.household)
  require higher.clock == lower.clock and higher.is_ordered == lower.is_ordered
  require higher.is_clock_behind == lower.is_clock_behind and identical(higher.nights, lower.nights)

  claim is_no_later(higher.advice().departure(higher.clock), lower.advice().departure(lower.clock))

  cutoffs.higher_cuts_off_no_later(higher.household, higher.forecast, lower.forecast, higher.clock)
  spec field = ground_of(higher.household.memories, :field).lowest
  forecast.higher_floods_no_later(higher.forecast, lower.forecast, field, higher.clock)
  if not higher.is_ordered {
    daylight_keeps_the_order(higher, lower)
    later_deadlines_leave_time(higher, lower)
  }
}

// Nor does a higher one that's measured later, until the older one has run out. After that, its
// last water counts as staying, though the newer one may have it drain.
pub proof fn raised_never_leaves_later(newer: Situation, older: Situation) {
  require is_raised(newer.forecast, older.forecast) and older.clock <= older.forecast.end()
  require identical(newer.household, older.household)
  require newer.clock == older.clock and newer.is_ordered == older.is_ordered
  require newer.is_clock_behind == older.is_clock_behind and identical(newer.nights, older.nights)

  claim is_no_later(newer.advice().departure(newer.clock), older.advice().departure(older.clock))

  cutoffs.raised_cuts_off_no_later(newer.household, newer.forecast, older.forecast, newer.clock)
  spec field = ground_of(newer.household.memories, :field).lowest
  forecast.raised_floods_no_later(newer.forecast, older.forecast, field, newer.clock)
  if not newer.is_ordered and not is_no_later(newer.cutoffs().of_route(way_out), newer.clock) {
    // The newer one's water is still to come, so from here it's as for a higher forecast.
    daylight_keeps_the_order(newer, older)
    later_deadlines_leave_time(newer, older)
  }
}

// Turning on "Keep to daylight" never gives a later departure, and changes no advice but when to
// go.
pub proof fn daylight_never_leaves_later(on: Situation) {
  spec off = on.switched_off()
  claim not off.household.daylight.is_kept
  claim is_no_later(on.advice().departure(on.clock), off.advice().departure(off.clock))
  claim if off.advice() is :leave_now(:ordered) | :stay | :running_out | :run_out {
    on.advice() == off.advice()
  }

  // The water comes at the same times either way, so only the departure is earlier.
  if not on.is_ordered
      and on.cutoffs() returns early
      and off.cutoffs() returns late
      and early.last_departure() returns _
      and late.last_departure() returns _ {
    prove identical(
      Cutoffs(off.household, off.forecast, off.clock),
      Cutoffs(on.household, on.forecast, on.clock),
    )
    later_deadlines_leave_time(on, off)
  }
}

// A family that keeps to daylight is given a time that has any of its walk in the dark only if it's
// dark already, and there's no time to walk by day before the water's.
pub proof fn walks_by_day_if_it_can(situation: Situation) {
  require situation.household.daylight.is_kept

  spec (nights, walk) = (situation.nights, situation.household.walk_minutes)
  claim if situation.advice() is :leave_by(time) and not is_by_day(nights, time, walk) {
    time == Cutoffs(situation.household, situation.forecast, situation.clock).water_departure()
      and not is_by_day(nights, situation.plan_start(), 1)
      and every start in situation.plan_start()..=time { not is_by_day(nights, start, walk) }
  }
}

// A family that's told that it can wait isn't trapped by doing so. The floor, the yard and the path
// are all dry until an hour after it reaches the shelter, or to the forecast's end if it stays.
pub proof fn waiting_never_traps(situation: Situation, place: Place) {
  require place != :field

  spec (household, outlook) = (situation.household, situation.forecast)
  claim if situation.advice() is :leave_by(time) {
    situation.is_dry_until(place, time + household.walk_minutes + 60)
  }

  claim if situation.advice() == :stay { situation.is_dry_until(place, outlook.end() + 1) }

  // Nothing is known of the water after that, so the forecast has to outlast the walk and the hour.
  claim if situation.advice() == :stay {
    situation.plan_start() + household.walk_minutes + 60 < outlook.end()
  }
}

// A family that's told that there's time for the walk gets to the shelter dry, and the time is
// known.
pub proof fn promised_walk_is_dry(situation: Situation, place: Place) {
  require situation.advice() is :leave_now(:no_time(_)) and place != :field

  spec arrival = situation.plan_start() + situation.household.walk_minutes
  claim situation.is_dry_until(place, arrival)
  claim not situation.is_clock_behind and arrival <= situation.forecast.end()
}

// A family is warned of the water if a place on its way out that it remembers could be wet before
// it reaches the shelter.
pub proof fn wet_walk_is_warned_of(situation: Situation, place: Place) {
  require place != :field and situation.remembers(place) and not situation.is_ordered

  spec arrival = situation.plan_start() + situation.household.walk_minutes
  claim situation.is_dry_until(place, arrival)
    or situation.advice() is :leave_now(:under_water(_) | :wet_walk(_))
}

// Whether the path, the yard or the floor could be wet between now and a quarter hour after this
// time.
spec fn is_way_out_threatened(situation: Situation, time: Int) -> Bool {
  any place: Place {
    place != :field and not situation.is_dry_until(place, time + 15 + 1)
  }
}

// Whether each later departure that the water allows would put a family that keeps to daylight out
// in the dark. With the switch off, that's so only if the water allows none.
spec fn is_last_chance(situation: Situation, time: Int) -> Bool {
  (household, walk) = (situation.household, situation.household.walk_minutes)
  water =
    Cutoffs(household, situation.forecast, situation.clock).water_departure() else return false
  is_dark_after = every later in time + 1..=water { not is_by_day(situation.nights, later, walk) }
  is_way_out_threatened(situation, water + walk + 60)
    and (time == water or (time < water and household.daylight.is_kept and is_dark_after))
}

// A family isn't hurried for nothing. The water could come within an hour of its reaching the
// shelter, unless it's leaving for daylight, for an order, for its people's sake or because the
// time isn't known.
pub proof fn leaves_no_sooner_than_needed(situation: Situation) {
  spec margin = situation.household.walk_minutes + 60
  claim if situation.advice() is :leave_by(time) {
    situation.plan_start() < time and is_last_chance(situation, time)
  }

  claim if situation.advice() == :leave_now(:last_light) {
    is_by_day(situation.nights, situation.plan_start(), 1)
      and is_last_chance(situation, situation.plan_start())
  }

  claim if situation.advice()
      is :leave_now(:under_water(_) | :wet_walk(_) | :blind_walk(_) | :no_time(_) | :no_memory(_)) {
    is_way_out_threatened(situation, situation.plan_start() + margin)
  }

  // The water allows a later time, so it's the light that has brought the departure forward.
  prove if situation.advice() == :leave_now(:last_light) {
    times = situation.cutoffs()
    is_no_later(times.last_departure(), situation.plan_start())
      and not is_no_later(times.water_departure(), situation.plan_start())
  }

  cutoffs.wet_soon_after_cutoff(situation.household, situation.forecast, :path, situation.clock)
  cutoffs.wet_soon_after_cutoff(situation.household, situation.forecast, :yard, situation.clock)
  cutoffs.wet_soon_after_cutoff(situation.household, situation.forecast, :floor, situation.clock)
}

// A family is told to leave now for its people's sake only when its helpers have no way to take
// them all ahead by the time that it would otherwise leave.
pub proof fn leaves_together_only_if_it_must(situation: Situation, way: List<Slot>) {
  require situation.advice() == :leave_now(:people_first)

  spec free_from = situation.free_from()
  claim situation.cutoffs().last_departure() is some(last)
    and situation.plan_start() < last
    and not search.is_way(way, situation.people(), free_from, any_hour, _ => last)

  // A way that does without all the overtaken crews would still be one with some of them back.
  if situation.cutoffs().last_departure() is some(last)
      and search.is_way(way, situation.people(), free_from, any_hour, _ => last) {
    prove every due in deadlines_to_try(situation.overtaken(), situation.clock) {
      situation.trips_without(late_for(situation.overtaken(), due), last) is not none
    } by {
      spec more =
        situation.household.free_from(situation.clock, late_for(situation.overtaken(), due))
      prove every i, time in free_from { time is none or more[i] == time }
      prove search.is_way(way, situation.people(), more, any_hour, _ => last)
    }
  }
}

// A family is never given a time to leave on the strength of help that it can't count on.
pub proof fn has_the_help_that_it_needs(situation: Situation, trip: Chore) {
  require situation.people().has(trip)

  claim if situation.advice() is :leave_by(_) { trip.hands <= situation.helpers_to_count_on() }
}

// No family is told to stay through a river that's still to come, and has wet its path, yard or
// floor before.
pub proof fn never_stays_for_a_known_flood(situation: Situation, memory: Memory, day: Int) {
  require situation.household.memories.has(memory)
  require memory.place != :field and memory.mark != :dry
  require 0 <= day <= forecast.days_ahead and situation.forecast.levels[day] >= memory.flood.peak
  require situation.forecast.nearest(situation.clock) <= situation.forecast.start + day * 24 * 60

  claim situation.advice() is :leave_now(_) | :leave_by(_)

  cutoffs.known_flood_cuts_off(
    situation.household, situation.forecast, memory, day, situation.clock,
  )
}

spec fn differ_only_in_ticks(a: Situation, b: Situation) -> Bool {
  household = Household { ..a.household, chores: b.household.chores }
  differ_only_in_going_along(a.household.chores, b.household.chores)
    and identical(b, Situation { ..a, household })
}

// The ticks for "Goes with us" never change whether, when or why the family is told to leave.
pub proof fn going_along_keeps_the_advice(before: Situation, after: Situation) {
  require differ_only_in_ticks(before, after)

  claim after.advice() == before.advice()

  prove differ_only_in_ticks(after, before)
  prove identical(before.cutoffs(), after.cutoffs())

  if before.cutoffs().last_departure() is some(last) {
    going_along_leaves_time(before, after, last)
    going_along_leaves_time(after, before, last)
  }
}

// The same people have to be taken, and the same crews are overtaken.
proof fn going_along_leaves_time(a: Situation, b: Situation, departure: Int) {
  require differ_only_in_ticks(a, b)

  claim if a.has_time_until(departure) { b.has_time_until(departure) }

  if a.has_time_until(departure) {
    going_along_keeps_the_people(a, b)

    // Each has all of the other's overtaken crews.
    going_along_keeps_the_overtaken(a, b)
    going_along_keeps_the_overtaken(b, a)
    prove every due in deadlines_to_try(b.overtaken(), b.clock) {
      b.trips_without(late_for(b.overtaken(), due), departure) is not none
    } by {
      spec (ours, theirs) = (late_for(a.overtaken(), due), late_for(b.overtaken(), due))
      overtaken.twins_are_late_alike(b.overtaken(), a.overtaken(), a.clock, due)
      overtaken.twins_are_late_alike(a.overtaken(), b.overtaken(), a.clock, due)
      twins_leave_time(a, b, ours, theirs, departure)
    }
  }
}

// With the same crews left out, the helpers are free at the same times.
proof fn twins_leave_time(
  a: Situation,
  b: Situation,
  ours: [Errand],
  theirs: [Errand],
  departure: Int,
) {
  require differ_only_in_ticks(a, b) and a.people() == b.people()
  require has_twins(ours, theirs) and has_twins(theirs, ours)

  claim if a.trips_without(ours, departure) is not none {
    b.trips_without(theirs, departure) is not none
  }

  if a.household.free_from(a.clock, ours) returns free
      and b.household.free_from(b.clock, theirs) returns others {
    prove every i, helper in a.household.helpers { free[i] == others[i] } by {
      if helper.duty is some(duty) {
        household.going_along_keeps_the_end(a.household, b.household, duty, a.clock)
      }
    }
  }
}

proof fn going_along_keeps_the_overtaken(a: Situation, b: Situation) {
  require differ_only_in_ticks(a, b)

  claim has_twins(a.overtaken(), b.overtaken())

  prove has_twins(a.errands(), b.errands())

  if a.overtaken() returns ours and b.overtaken() returns theirs {
    prove every errand in ours {
      every twin in b.errands() {
        if twin.end == errand.end and twin.chore.route == errand.chore.route { theirs.has(twin) }
      }
    }
  }
}

proof fn going_along_keeps_the_people(a: Situation, b: Situation) {
  require differ_only_in_ticks(a, b)

  claim a.people() == b.people()

  household.same_people(a.household.chores, b.household.chores, a.household.helpers)
}
