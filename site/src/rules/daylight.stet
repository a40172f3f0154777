// The hours in which a family can see its way.
import json { Json }

// These are minutes after midnight, by the device's clock.
pub type Dawn = Int where 4 * 60 <= it <= 8 * 60
pub type Dusk = Int where 16 * 60 <= it <= 20 * 60

// In the monsoon, it's dark in Bangladesh from about 7 PM until 5 AM.
pub data Daylight is Json { dawn: Dawn = 5 * 60, dusk: Dusk = 19 * 60 }

// From one day's dusk to the next day's dawn, in minutes since 1970.
pub data Night { dusk: Int, dawn: Int }

fn Night.overlaps(self, start: Int, minutes: Int) -> Bool {
  start < @dawn and @dusk < start + minutes
}

// Whether any of the minutes from `start` falls in one of these nights.
pub fn is_dark(nights: [Night], start: Int, minutes: Int) -> Bool {
  nights.any(night => night.overlaps(start, minutes))
}
