// The hours in which a family can see its way.
import json { Json }

// These are minutes after midnight, by the device's clock.
pub type Dawn = Int where 4 * 60 <= it <= 8 * 60
pub type Dusk = Int where 16 * 60 <= it <= 20 * 60

// `is_kept` is the switch. In the monsoon, it's dark in Bangladesh from about 7 PM until 5 AM.
pub data Daylight is Json { is_kept: Bool = false, dawn: Dawn = 5 * 60, dusk: Dusk = 19 * 60 }

// From one day's dusk to the next day's dawn, in minutes since 1970.
pub data Night { dusk: Int, dawn: Int }

fn Night.overlaps(self, start: Int, minutes: Int) -> Bool {
  start < @dawn and @dusk < start + minutes
}

// Whether these minutes end by each night's dusk, or start at or after its dawn. The claims go by
// this, and the code doesn't.
pub spec fn is_by_day(nights: [Night], start: Int, minutes: Int) -> Bool {
  every night in nights { start + minutes <= night.dusk or night.dawn <= start }
}

// Whether any of the minutes from `start` falls in one of these nights.
pub fn is_dark(nights: [Night], start: Int, minutes: Int) -> Bool {
  claim result == not is_by_day(nights, start, minutes)

  nights.any(night => night.overlaps(start, minutes))
}

// The latest start, up to `limit`, from which all of these minutes are in daylight.
pub fn latest_start(nights: [Night], limit: Int, minutes: Int) -> Int {
  claim result <= limit and is_by_day(nights, result, minutes)
  claim every time in result + 1..=limit { not is_by_day(nights, time, minutes) }

  var start = limit
  while nights.first_where(night => night.overlaps(start, minutes)) is some(night) {
    start = night.dusk - minutes
  }

  start
}

// The earliest start, at or after `from`, from which all of these minutes are in daylight.
pub fn earliest_start(nights: [Night], from: Int, minutes: Int) -> Int {
  claim from <= result and is_by_day(nights, result, minutes)
  claim every time in from..result { not is_by_day(nights, time, minutes) }

  var start = from
  while nights.first_where(night => night.overlaps(start, minutes)) is some(night) {
    start = night.dawn
  }

  start
}
