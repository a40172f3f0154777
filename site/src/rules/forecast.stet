// A forecast for the gauge, and when it takes the river above a level. Every time in the rules is
// a count of minutes since 1970.
import json { Json }

pub const minutes_a_day = 24 * 60
pub const days_ahead = 3
pub const horizon = days_ahead * minutes_a_day

// Flooding times are rounded down to this many minutes, since the data supports nothing finer.
pub const quarter_hour = 15

pub const lowest_level = 1200
pub const highest_level = 2400

// The limits are those of the gauge's board.
pub type Level = Int where lowest_level <= it <= highest_level

// A time that can be saved, which is any before the year 9000.
pub type Minute = Int where 0 <= it < 3_697_000_000

// The river's level at `start`, and then a day apart. It moves steadily from each to the next.
pub data Forecast is Json { start: Minute, levels: [Level; 4] }

pub fn Forecast.end(self) -> Int { @start + horizon }

// The level some minutes after the start, times the minutes in a day, so that nothing is rounded.
fn Forecast.scaled_level(self, elapsed: Int) -> Int {
  require 0 <= elapsed <= horizon

  day = min(elapsed / minutes_a_day, days_ahead - 1)
  into_day = elapsed - day * minutes_a_day
  @levels[day] * (minutes_a_day - into_day) + @levels[day + 1] * into_day
}

// The level to the centimeter, rounded up. Outside the forecast, it's that of the nearer end.
pub fn Forecast.level_at(self, time: Int) -> Int {
  @scaled_level(time.clamp(@start, @end()) - @start).ceil_div(minutes_a_day)
}

pub fn Forecast.peak(self) -> Int { @levels.max() else panic("a forecast has levels") }

// The last quarter hour before the river passes `ground`, or the start if it has passed already.
// It's none if the river stays at or below that for the whole forecast.
pub fn Forecast.floods_at(self, ground: Int) -> Int? {
  claim (result is none) == every time in @start..=@end() { @level_at(time) <= ground }
  claim if result is some(flooding) {
    is_dry_before = every time in @start..flooding { @level_at(time) <= ground }
    is_wet_soon = any time in flooding..=flooding + quarter_hour { @level_at(time) > ground }
    @start <= flooding <= @end() and is_dry_before and is_wet_soon
  }

  first_wet = try @first_minute_above(ground)

  // These are the clock's quarter hours, so that every forecast is rounded alike.
  max((first_wet - 1) / quarter_hour * quarter_hour, @start)
}

fn Forecast.first_minute_above(self, ground: Int) -> Int? {
  claim if result is some(first) { @start <= first <= @end() and @level_at(first) > ground }
  claim every time in @start..(result else @end() + 1) { @level_at(time) <= ground }

  for time in @start..=@end() {
    if @level_at(time) > ground { return time }
  }

  none
}

// Whether the river is above `ground` at this time, or at a later one in the forecast.
pub fn Forecast.is_above_from(self, time: Int, ground: Int) -> Bool {
  claim result == any minute in @start..=@end() { minute >= time and @level_at(minute) > ground }

  for minute in max(time, @start)..=@end() {
    if @level_at(minute) > ground { return true }
  }

  false
}

// Whether `higher` covers the same days as `lower`, and is at least as high on each.
pub spec fn is_at_least(higher: Forecast, lower: Forecast) -> Bool {
  is_as_high = every day in 0..=days_ahead { higher.levels[day] >= lower.levels[day] }
  higher.start == lower.start and is_as_high
}

// Compares two times, where none means never.
pub spec fn is_no_later(time: Int?, other: Int?) -> Bool {
  limit = other else return true
  time is some(minute) and minute <= limit
}

pub proof fn higher_floods_no_later(higher: Forecast, lower: Forecast, ground: Int) {
  require is_at_least(higher, lower)

  claim is_no_later(higher.floods_at(ground), lower.floods_at(ground))

  // The higher river is above the ground too, at the minute when the lower one first is.
  if lower.first_minute_above(ground) is some(time) {
    prove higher.scaled_level(time - lower.start) >= lower.scaled_level(time - lower.start)
    prove higher.level_at(time) > ground
    prove is_no_later(higher.first_minute_above(ground), time)
  }
}

// Whether `newer` starts no sooner than `older`, and is at least as high wherever they overlap.
pub spec fn is_raised(newer: Forecast, older: Forecast) -> Bool {
  older.start <= newer.start
    and every time in newer.start..=older.end() { newer.level_at(time) >= older.level_at(time) }
}

pub proof fn raised_floods_no_later(newer: Forecast, older: Forecast, ground: Int) {
  require is_raised(newer, older) and is_no_later(newer.start, older.floods_at(ground))

  claim is_no_later(newer.floods_at(ground), older.floods_at(ground))

  // The newer river is above the ground too, at the minute when the older one first is.
  if older.first_minute_above(ground) is some(time) {
    prove newer.level_at(time) > ground
    prove is_no_later(newer.first_minute_above(ground), time)
  }
}

// The level is the one that was entered on each day, and lies between two days' in the meantime.
pub proof fn follows_the_levels(forecast: Forecast, day: Int, minutes: Int) {
  require 0 <= day < days_ahead and 0 <= minutes <= minutes_a_day

  spec (from, to) = (forecast.levels[day], forecast.levels[day + 1])
  spec level = forecast.level_at(forecast.start + day * minutes_a_day + minutes)
  claim min(from, to) <= level <= max(from, to)
  claim if minutes == 0 { level == from }
  claim if minutes == minutes_a_day { level == to }

  // It's on the straight line from one to the other, rounded up to a centimeter.
  claim level == from + ((to - from) * minutes).ceil_div(minutes_a_day)
}
