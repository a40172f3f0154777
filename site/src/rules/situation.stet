// A family and its forecast at one moment, and the facts about them that the advice and the plan go
// by.
import ./chore { Chore }
import ./curfew { any_hour }
import ./cutoffs { Cutoffs, is_dry_until, spare_minutes, way_out }
import ./daylight { Night, is_by_day }
import ./forecast { Forecast, Minute, is_no_later }
import ./household { Errand, Household }
import ./memory { Place, ground_of }
import ./overtaken { Deadlines, deadlines_to_try, late_for }
import ./schedule { Schedule, available }
import ./search
import ./timing { plan_start_at }

pub data Situation {
  household: Household,
  forecast: Forecast,
  clock: Minute,
  is_ordered: Bool,               // There's an official order to evacuate.
  is_clock_behind: Bool = false,  // The time isn't known, and `clock` is the earliest it can be.
  nights: List<Night> = [],       // These run from now until after the forecast ends.
} where forecast.start <= clock

// A phone that has run flat may wake with its clock set back to before the forecast.
pub fn Situation.new(
  household: Household,
  forecast: Forecast,
  clock: Minute,
  is_ordered: Bool,
  nights: [Night],
) -> Situation {
  claim result.household == household and result.forecast == forecast
  claim result.is_ordered == is_ordered and result.nights == nights
  claim result.is_clock_behind == (plan_start_at(clock) < forecast.start)

  is_clock_behind = plan_start_at(clock) < forecast.start
  Situation {
    household,
    forecast,
    clock: max(clock, forecast.start),
    is_ordered,
    is_clock_behind,
    nights,
  }
}

pub fn Situation.plan_start(self) -> Int { plan_start_at(@clock) }

pub fn Situation.cutoffs(self) -> Cutoffs {
  spec water = Cutoffs(@household, @forecast, @clock).water_departure()
  spec walk = @household.walk_minutes
  claim (result.last_departure() is none) == (water is none)
  claim if not @keeps_to_daylight() { result.last_departure() == water }

  // The time to leave is the latest that the water allows with the whole walk in daylight. The
  // water's time stands if that has come and it's dark.
  claim if @keeps_to_daylight() and water is some(limit) and result.last_departure() is some(last) {
    has_light = is_by_day(@nights, @plan_start(), 1)
      or any time in @plan_start() + 1..=limit { is_by_day(@nights, time, walk) }
    is_latest = every time in last + 1..=limit { not is_by_day(@nights, time, walk) }
    if has_light {
      last <= limit and is_by_day(@nights, last, walk) and is_latest
    } else {
      last == limit
    }
  }

  Cutoffs(@household, @forecast, @clock).avoiding(@nights_to_avoid(), @clock)
}

pub spec fn Situation.is_dry_until(self, place: Place, time: Int) -> Bool {
  is_dry_until(@household.memories, @forecast, place, @clock, time)
}

// Whether a place may have been under water earlier in the forecast, and no longer counts as that.
pub fn Situation.has_drained(self, place: Place) -> Bool {
  has_left = @forecast.has_left(ground_of(@household.memories, place).lowest, @clock)
  has_left and not (@cutoffs().of_place(place) is some(cut) and cut <= @plan_start())
}

// A family that's staying needs a new forecast by this time, since the water could come as soon as
// this one ends.
pub fn Situation.renew_by(self) -> Int { @forecast.end() - @household.walk_minutes - spare_minutes }

internal fn Situation.remembers(self, place: Place) -> Bool {
  claim result == any memory in @household.memories { memory.place == place }

  ground_of(@household.memories, place).basis != :no_memory
}

// A place on the way out of which nothing is remembered.
internal fn Situation.unknown_place(self) -> Place? {
  way_out.places.last_where(place => not @remembers(place))
}

// Of the places on the way out that have memories, the one that could go under first, and when.
pub fn Situation.first_known_cut(self, times: Cutoffs) -> (Place, Int)? {
  remembered = way_out.places.filter(place => @remembers(place))
  remembered.filter_map(place => (place, try times.of_place(place))).min_by(((_, cut)) => cut)
}

// A clock that's behind can't say when it's light.
pub fn Situation.keeps_to_daylight(self) -> Bool {
  @household.daylight.is_kept and not @is_clock_behind
}

pub fn Situation.nights_to_avoid(self) -> List<Night> {
  if @keeps_to_daylight() { @nights } else { [] }
}

// The same family at the same moment, with "Keep to daylight" off.
pub fn Situation.switched_off(self) -> Situation {
  var other = self
  other.household.daylight.is_kept = false
  other
}

// Whether the family keeps to daylight, but it's dark and the water won't wait until dawn.
pub fn Situation.is_out_of_daylight(self) -> Bool {
  times = @cutoffs()
  times.water_departure() is not none and times.daylight_departure is none
}

pub fn Situation.errands(self) -> List<Errand> { @household.errands(@clock) }

// The errands that won't end before their route is cut and the family leaves.
pub fn Situation.overtaken(self) -> List<Errand> {
  claim every errand: Errand {
    is_in_time = is_no_later(errand.end, @cutoffs().deadline(errand.chore.route))
    result.has(errand) == (@errands().has(errand) and not is_in_time)
  }

  times = @cutoffs()
  @errands().filter(errand => times.deadline(errand.chore.route) is some(due) and due < errand.end)
}

// When each helper can take on a new chore, or none for one who can't be counted on.
pub fn Situation.free_from(self) -> List<Int?> { @household.free_from(@clock, @overtaken()) }

pub fn Situation.helpers_to_count_on(self) -> Int {
  claim result
    == @household.helpers.count(helper => not @overtaken().any(errand => errand.crew.has(helper)))

  available(@free_from())
}

// The people who are still waiting to be helped to the shelter.
pub fn Situation.people(self) -> List<Chore> {
  claim every chore: Chore {
    result.has(chore) == (chore.kind == :person and @household.is_waiting(chore))
  }

  // They're in the family's order, and none is repeated.
  spec waiting = @household.chores.filter(chore => @household.is_waiting(chore))
  claim result == waiting.filter(chore => chore.kind == :person)

  @household.waiting().filter(chore => chore.kind == :person)
}

// The first trip, in the family's order, that needs more helpers than it can count on.
pub fn Situation.short_handed_trip(self) -> Chore? {
  helpers = @helpers_to_count_on()
  @people().first_where(trip => trip.hands > helpers)
}

// A way to move all the people who need help by then, if they go first and at any hour.
pub fn Situation.trips_by(self, departure: Int) -> Schedule? {
  @trips_without(@overtaken(), departure)
}

internal fn Situation.trips_without(self, errands: [Errand], departure: Int) -> Schedule? {
  search.finish_by(@people(), @household.free_from(@clock, errands), any_hour, _ => departure)
}

// With more than six people, an order that's tried can go worse with more helpers. So the trips
// also have to fit with each set of crews that a lower forecast could give back, or a higher one
// could put off the departure by stranding someone.
internal fn Situation.has_time_until(self, departure: Int) -> Bool {
  claim if result { @trips_by(departure) is not none }
  claim if result {
    every trip in @people() { trip.hands <= available(@free_from()) }
  }

  errands = @overtaken()
  prove late_for(errands, Deadlines { in_field: @clock, elsewhere: @clock }) == errands
  @plan_start() < departure
    and deadlines_to_try(errands, @clock)
      .all(due => @trips_without(late_for(errands, due), departure) is not none)
}
