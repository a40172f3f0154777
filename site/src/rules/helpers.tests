// What the rules' tests share. They name a chore as `UsualChore` does, such as "elder" or "pump".
import ./chore { Chore }
import ./forecast { Minute }
import ./household { Household }
import ./sample { Scenario }
import ./situation { Situation }

pub const hour = 60
pub const day = 24 * hour

// Its field floods above 19.60 m and its path above 19.85 m, and its walk is 40 minutes.
pub fn sample_family(helpers: [Text] = ["Amina", "Babul", "Chan"]) -> Household {
  sample.family(helpers, usual => usual.name)
}

// The forecast starts at minute 0. Under the severe one, the field is cut after 90 minutes and the
// path after 600, so the family leaves after 500.
pub fn sample_situation(scenario: Scenario, clock: Int = 0) -> Situation {
  Situation { household: sample_family(), forecast: scenario.forecast(0), clock, is_ordered: false }
}

pub fn names(chores: [Chore]) -> List<Text> { chores.map(chore => chore.name) }

pub fn chore_id(household: Household, name: Str) -> Int {
  household.chores.first_where(chore => chore.name == name)?.id else panic("there's no such chore")
}

pub fn helper_id(household: Household, name: Str) -> Int {
  household.helpers.first_where(it => it.name == name)?.id else panic("there's no such helper")
}

pub fn send_out(edit household: Household, chore: Str, crew: [Str], since: Minute) {
  (id, crew_ids) = (chore_id(household, chore), crew.map(name => helper_id(household, name)))
  household.start(id, crew_ids, since)
}

pub fn mark_done(edit household: Household, chore: Str, is_done: Bool = true) {
  id = chore_id(household, chore)
  household.set_done(id, is_done)
}
