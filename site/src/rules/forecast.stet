// A forecast for the gauge, and when it takes the river above a level. Every time in the rules is
// a count of minutes since 1970.
import json { Json }

pub const minutes_a_day = 24 * 60
pub const days_ahead = 3
pub const horizon = days_ahead * minutes_a_day

// Flooding times are rounded down to this many minutes, since the data supports nothing finer.
pub const quarter_hour = 15

pub const lowest_level = 1200
pub const highest_level = 2400

// The limits are those of the gauge's board.
pub type Level = Int where lowest_level <= it <= highest_level

// A time that can be saved, which is any before the year 9000.
pub type Minute = Int where 0 <= it < 3_697_000_000

// The river's level at `start`, and then a day apart. It moves steadily from each to the next.
pub data Forecast is Json { start: Minute, levels: [Level; 4] }

pub fn Forecast.end(self) -> Int { @start + horizon }

// The time in the forecast that's nearest to this one.
pub fn Forecast.nearest(self, time: Int) -> Int {
  claim result == if time < @start { Int(@start) } else { min(time, @start + 3 * 24 * 60) }

  time.clamp(@start, @end())
}

// The level some minutes after the start, times the minutes in a day, so that nothing is rounded.
fn Forecast.scaled_level(self, elapsed: Int) -> Int {
  require 0 <= elapsed <= horizon

  day = min(elapsed / minutes_a_day, days_ahead - 1)
  into_day = elapsed - day * minutes_a_day
  @levels[day] * (minutes_a_day - into_day) + @levels[day + 1] * into_day
}

// The level to the centimeter, rounded up. Outside the forecast, it's that of the nearer end.
pub fn Forecast.level_at(self, time: Int) -> Int {
  @scaled_level(@nearest(time) - @start).ceil_div(minutes_a_day)
}

pub fn Forecast.peak(self) -> Int { @levels.max() else panic("a forecast has levels") }

// When the water that's on `ground` now, or else the next, gets there. That's the last quarter hour
// before the river passes it, or the start if it had already. It's none if no water is left to
// come. Whatever is there when the forecast ends counts as staying.
pub fn Forecast.floods_at(self, ground: Int, clock: Int) -> Int? {
  spec from = @nearest(clock)
  claim (result is none) == every time in from..=@end() { @level_at(time) <= ground }
  claim if result is some(flooding) {
    is_dry_before = every time in from..flooding { @level_at(time) <= ground }
    is_wet_soon = any time in from..=max(from, flooding + quarter_hour) {
      time <= @end() and @level_at(time) > ground
    }

    @start <= flooding <= @end() and is_dry_before and is_wet_soon
  }

  first_wet = try @first_minute_above(ground, @last_dry_minute(ground, clock))

  // These are the clock's quarter hours, so that every forecast is rounded alike.
  max((first_wet - 1) / quarter_hour * quarter_hour, @start)
}

// It's the start if the river has been above `ground` all along.
fn Forecast.last_dry_minute(self, ground: Int, clock: Int) -> Int {
  claim @start <= result <= @nearest(clock) and (result == @start or @level_at(result) <= ground)
  claim every time in result + 1..=@nearest(clock) { @level_at(time) > ground }

  for time in reverse @start..=@nearest(clock) {
    if @level_at(time) <= ground { return time }
  }

  @start
}

fn Forecast.first_minute_above(self, ground: Int, from: Int) -> Int? {
  claim if result is some(first) { from <= first <= @end() and @level_at(first) > ground }
  claim every time in from..(result else @end() + 1) { @level_at(time) <= ground }

  for time in from..=@end() {
    if @level_at(time) > ground { return time }
  }

  none
}

// Whether the river was above `ground` earlier in the forecast, and no longer is.
pub fn Forecast.has_left(self, ground: Int, clock: Int) -> Bool {
  spec was_wet = any time in @start..@nearest(clock) { @level_at(time) > ground }
  claim result == (was_wet and @level_at(clock) <= ground)

  first_wet = @first_minute_above(ground, @start) else return false
  first_wet < clock and @level_at(clock) <= ground
}

// Whether the river is above `ground` at this time, or at a later one in the forecast.
pub fn Forecast.is_above_from(self, time: Int, ground: Int) -> Bool {
  claim result == any minute in @start..=@end() { minute >= time and @level_at(minute) > ground }

  @first_minute_above(ground, max(time, @start)) is not none
}

// Whether `higher` covers the same days as `lower`, and is at least as high on each.
pub spec fn is_at_least(higher: Forecast, lower: Forecast) -> Bool {
  is_as_high = every day in 0..=days_ahead { higher.levels[day] >= lower.levels[day] }
  higher.start == lower.start and is_as_high
}

// Compares two times, where none means never.
pub spec fn is_no_later(time: Int?, other: Int?) -> Bool {
  limit = other else return true
  time is some(minute) and minute <= limit
}

proof fn higher_is_never_lower(higher: Forecast, lower: Forecast, time: Int) {
  require is_at_least(higher, lower) and lower.start <= time <= lower.end()

  claim higher.level_at(time) >= lower.level_at(time)

  prove higher.scaled_level(time - lower.start) >= lower.scaled_level(time - lower.start)
}

pub proof fn higher_floods_no_later(higher: Forecast, lower: Forecast, ground: Int, clock: Int) {
  require is_at_least(higher, lower)

  claim is_no_later(higher.floods_at(ground, clock), lower.floods_at(ground, clock))

  // The lower river is off the ground whenever the higher one is.
  spec (ours, theirs) =
    (higher.last_dry_minute(ground, clock), lower.last_dry_minute(ground, clock))
  higher_is_never_lower(higher, lower, ours)
  prove ours <= theirs

  // The higher river is above the ground too, at the minute when the lower one first is.
  if lower.first_minute_above(ground, theirs) is some(time) {
    higher_is_never_lower(higher, lower, time)
    prove is_no_later(higher.first_minute_above(ground, ours), time)
  }
}

// Whether `newer` starts no sooner than `older`, and is at least as high wherever they overlap.
pub spec fn is_raised(newer: Forecast, older: Forecast) -> Bool {
  older.start <= newer.start
    and every time in newer.start..=older.end() { newer.level_at(time) >= older.level_at(time) }
}

// Water that has come by now may have come sooner by the older one, which began sooner.
pub proof fn raised_floods_no_later(newer: Forecast, older: Forecast, ground: Int, clock: Int) {
  require is_raised(newer, older) and newer.start <= clock <= older.end()

  spec flooding = newer.floods_at(ground, clock)
  claim is_no_later(flooding, older.floods_at(ground, clock)) or is_no_later(flooding, clock)

  // The newer river is above the ground too, at the next minute when the older one is.
  if older.first_minute_above(ground, older.last_dry_minute(ground, clock)) is some(time) {
    spec next = max(time, clock)
    prove older.level_at(next) > ground
    prove newer.level_at(next) > ground
    prove is_no_later(newer.first_minute_above(ground, newer.last_dry_minute(ground, clock)), next)
  }
}

// The level is the one that was entered on each day, and lies between two days' in the meantime.
pub proof fn follows_the_levels(forecast: Forecast, day: Int, minutes: Int) {
  require 0 <= day < days_ahead and 0 <= minutes <= minutes_a_day

  spec (from, to) = (forecast.levels[day], forecast.levels[day + 1])
  spec level = forecast.level_at(forecast.start + day * minutes_a_day + minutes)
  claim min(from, to) <= level <= max(from, to)
  claim if minutes == 0 { level == from }
  claim if minutes == minutes_a_day { level == to }

  // It's on the straight line from one to the other, rounded up to a centimeter.
  claim level == from + ((to - from) * minutes).ceil_div(minutes_a_day)
}
