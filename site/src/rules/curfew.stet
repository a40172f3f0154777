// Which chores have to keep out of the dark, and when they can start.
import ./chore { Chore }
import ./daylight { Night, is_dark }

// People stop being bound when they can't all go by day.
pub data Curfew { nights: List<Night>, binds_people: Bool = true }

pub const any_hour = Curfew { nights: [] }

pub fn Curfew.binds(self, chore: Chore) -> Bool {
  if @nights.is_empty() { return false }
  chore.is_trip() and if chore.kind == :person { @binds_people } else { not chore.can_be_dark }
}

pub spec fn Curfew.allows(self, chore: Chore, start: Int) -> Bool {
  not (@binds(chore) and is_dark(@nights, start, chore.minutes))
}

pub fn Curfew.earliest_start(self, chore: Chore, from: Int) -> Int {
  claim from <= result and @allows(chore, result)
  claim every time in from..result { not @allows(chore, time) }

  if @binds(chore) { daylight.earliest_start(@nights, from, chore.minutes) } else { from }
}
