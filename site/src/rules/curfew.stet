// Which chores have to keep out of the dark, and when they can start.
import ./chore { Chore }
import ./daylight { Night, is_by_day }

// People stop being bound when they can't all go by day.
pub data Curfew { nights: List<Night>, binds_people: Bool = true }

pub const any_hour = Curfew { nights: [] }

pub fn Curfew.binds(self, chore: Chore) -> Bool {
  if @nights.is_empty() { return false }
  chore.is_trip() and if chore.kind == :person { @binds_people } else { not chore.can_be_dark }
}

pub spec fn Curfew.allows(self, chore: Chore, start: Int) -> Bool {
  is_at_home = chore.route == :in_house or chore.route == :in_yard
  is_let_off = if chore.kind == :person { not @binds_people } else { chore.can_be_dark }
  is_at_home or is_let_off or is_by_day(@nights, start, chore.minutes)
}

pub fn Curfew.earliest_start(self, chore: Chore, from: Int) -> Int {
  claim from <= result and @allows(chore, result)
  claim every time in from..result { not @allows(chore, time) }

  if @binds(chore) { daylight.earliest_start(@nights, from, chore.minutes) } else { from }
}
