// When each place could go under, and the deadlines that follow from that.
import ./chore { Route }
import ./daylight { Night, is_dark, latest_start }
import ./forecast {
  Forecast, days_ahead, is_at_least, is_no_later, is_raised, lowest_level, minutes_a_day,
  quarter_hour,
}
import ./household { Household }
import ./memory { Memory, Place, ground_of, is_possible }
import ./timing { plan_start_at }

// The family should reach the shelter this many minutes before their way there could be cut.
pub const spare_minutes = 60

// Everyone leaves by this route.
pub const way_out = Route.house_to_shelter

// The earliest time at which each place could next go under, or none if it should stay dry. For one
// that may be under water now, it's when that water came.
pub data Cutoffs {
  field: Int?,
  path: Int?,
  yard: Int?,
  floor: Int?,
  walk_minutes: Int,
  daylight_departure: Int? = none,  // This takes the place of the water's time to leave.
}

pub fn Cutoffs.new(household: Household, forecast: Forecast, clock: Int) -> Cutoffs {
  Cutoffs {
    field: earliest_flooding(household.memories, forecast, :field, clock),
    path: earliest_flooding(household.memories, forecast, :path, clock),
    yard: earliest_flooding(household.memories, forecast, :yard, clock),
    floor: earliest_flooding(household.memories, forecast, :floor, clock),
    walk_minutes: household.walk_minutes,
  }
}

fn earliest_flooding(memories: [Memory], forecast: Forecast, place: Place, clock: Int) -> Int? {
  forecast.floods_at(ground_of(memories, place).lowest, clock)
}

pub fn Cutoffs.of_place(self, place: Place) -> Int? {
  match place {
    :field => @field
    :path => @path
    :yard => @yard
    :floor => @floor
  }
}

pub fn Cutoffs.of_route(self, route: Route) -> Int? {
  claim every place in route.places { is_no_later(result, @of_place(place)) }
  claim result is none or any place in route.places { result == @of_place(place) }

  route.places.filter_map(place => @of_place(place)).min()
}

// The place on a route that could go under first.
pub fn Cutoffs.weakest_place(self, route: Route) -> Place? {
  cut = try @of_route(route)
  route.places.last_where(place => @of_place(place) == cut)
}

// The last time that the water allows for setting out.
pub fn Cutoffs.water_departure(self) -> Int? {
  cut = try @of_route(way_out)
  cut - @walk_minutes - spare_minutes
}

// The last time to set out for the shelter. It may have passed already.
pub fn Cutoffs.last_departure(self) -> Int? { @daylight_departure else try @water_departure() }

// Brings the departure forward until the whole walk is in daylight. If that time has come and it's
// dark, there's no light left to hurry for.
pub fn Cutoffs.avoiding(self, nights: [Night], clock: Int) -> Cutoffs {
  plan_start = plan_start_at(clock)
  in_light = latest_start(nights, @water_departure() else return self, @walk_minutes)
  if in_light <= plan_start and is_dark(nights, plan_start, 1) { return self }
  Cutoffs { ..self, daylight_departure: in_light }
}

// A chore has to end before its route is cut, and before the family leaves. One that has no
// deadline doesn't need doing.
pub fn Cutoffs.deadline(self, route: Route) -> Int? {
  claim is_no_later(result, @of_route(route)) and is_no_later(result, @last_departure())
  claim result == @of_route(route) or result == @last_departure()

  cut = @of_route(route) else return @last_departure()
  min(cut, @last_departure() else cut)
}

// When the water could reach what a chore has moved. Only the yard is a place to move things to
// that may flood in its turn.
pub fn Cutoffs.catches_up_with(self, route: Route) -> Int? {
  if route == :field_to_yard { @yard } else { none }
}

// When the field could go under, if this route crosses it.
pub fn Cutoffs.of_field_on(self, route: Route) -> Int? {
  if route.places.has(:field) { @field } else { none }
}

// Whether a place is sure to be dry from now until `time`, at every height that's possible for it,
// for as long as the forecast runs. Once that has ended, it's judged by the last level.
pub spec fn is_dry_until(
  memories: [Memory],
  forecast: Forecast,
  place: Place,
  clock: Int,
  time: Int,
) -> Bool {
  every ground: Int {
    not is_possible(memories, place, ground)
      or every minute in forecast.nearest(clock)..=forecast.end() {
        minute >= time or forecast.level_at(minute) <= ground
      }
  }
}

// Deadlines use the earliest flooding time that the memories allow.
pub proof fn dry_until_cutoff(
  household: Household,
  forecast: Forecast,
  place: Place,
  clock: Int,
  time: Int,
) {
  require is_no_later(time, Cutoffs(household, forecast, clock).of_place(place))

  claim is_dry_until(household.memories, forecast, place, clock, time)

  // Memories that disagree allow nothing together, so then it holds for each one taken alone.
  claim if ground_of(household.memories, place).basis == :disputed {
    every memory in household.memories {
      memory.place != place or is_dry_until([memory], forecast, place, clock, time)
    }
  }
}

// A cutoff is no earlier than it has to be, but for its rounding.
pub proof fn wet_soon_after_cutoff(
  household: Household,
  forecast: Forecast,
  place: Place,
  clock: Int,
) {
  claim if Cutoffs(household, forecast, clock).of_place(place) is some(cut) {
    not is_dry_until(
      household.memories,
      forecast,
      place,
      clock,
      max(cut + quarter_hour, forecast.nearest(clock)) + 1,
    )
  }

  // A place that nobody remembers is never trusted at all.
  claim if household.memories.all(memory => memory.place != place) {
    Cutoffs(household, forecast, clock).of_place(place) == forecast.start
  }

  prove every time: Int { forecast.level_at(time) >= lowest_level }
}

// A flood that has wet a place before is never expected to leave it dry, until it has passed.
pub proof fn known_flood_cuts_off(
  household: Household,
  forecast: Forecast,
  memory: Memory,
  day: Int,
  clock: Int,
) {
  require household.memories.has(memory) and memory.mark != :dry
  require 0 <= day <= days_ahead and forecast.levels[day] >= memory.flood.peak

  spec time = forecast.start + day * minutes_a_day

  require forecast.nearest(clock) <= time

  claim is_no_later(Cutoffs(household, forecast, clock).of_place(memory.place), time)

  prove forecast.level_at(time) == forecast.levels[day]
}

pub proof fn higher_cuts_off_no_later(
  household: Household,
  higher: Forecast,
  lower: Forecast,
  clock: Int,
) {
  require is_at_least(higher, lower)

  claim is_no_later(
    Cutoffs(household, higher, clock).water_departure(),
    Cutoffs(household, lower, clock).water_departure(),
  )

  forecast.higher_floods_no_later(higher, lower, ground_of(household.memories, :path).lowest, clock)
  forecast.higher_floods_no_later(higher, lower, ground_of(household.memories, :yard).lowest, clock)
  forecast.higher_floods_no_later(
    higher,
    lower,
    ground_of(household.memories, :floor).lowest,
    clock,
  )
}

pub proof fn raised_cuts_off_no_later(
  household: Household,
  newer: Forecast,
  older: Forecast,
  clock: Int,
) {
  require is_raised(newer, older) and newer.start <= clock <= older.end()

  claim is_no_later(
    Cutoffs(household, newer, clock).water_departure(),
    Cutoffs(household, older, clock).water_departure(),
  ) or is_no_later(Cutoffs(household, newer, clock).of_route(way_out), clock)

  // Each place on the way out floods no later.
  forecast.raised_floods_no_later(newer, older, ground_of(household.memories, :path).lowest, clock)
  forecast.raised_floods_no_later(newer, older, ground_of(household.memories, :yard).lowest, clock)
  forecast.raised_floods_no_later(newer, older, ground_of(household.memories, :floor).lowest, clock)
}
