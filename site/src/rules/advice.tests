import ./gauge { Flood }
import ./sample { Scenario }

const hour = 60

// Under the severe forecast, this family's path could be cut after 10 hours.
fn sample_situation(scenario: Scenario, now: Int = 0) -> Situation {
  household = sample.family(["Amina", "Babul", "Chan"], usual => usual.name)
  Situation { household, forecast: scenario.forecast(0), now, is_ordered: false }
}

test "the family stays while its way out is dry, and otherwise gets a time to leave" {
  expect sample_situation(:ordinary).advice() == :stay
  expect sample_situation(:rising).advice() == :stay
  expect sample_situation(:severe).advice() == :leave_by(8 * hour + 20)
}

test "an order means leaving now, whatever the forecast" {
  ordered = Situation { ..sample_situation(each(Scenario.all)), is_ordered: true }
  expect ordered.advice() == :leave_now(:ordered)
}

test "the advice grows more urgent as time runs out" {
  // The elder's trip takes 90 minutes.
  expect sample_situation(:severe, now: 6 * hour + 50).advice() == :leave_by(8 * hour + 20)
  expect sample_situation(:severe, now: 6 * hour + 55).advice() == :leave_now(:people_first)
  expect sample_situation(:severe, now: 8 * hour + 20).advice() == :leave_now(:no_time(:path))
  expect sample_situation(:severe, now: 10 * hour).advice() == :leave_now(:under_water(:path))
}

test "with too few helpers to move a person, everyone leaves together" {
  var situation = sample_situation(:severe)
  situation.household.helpers.truncate(1)
  expect situation.advice() == :leave_now(:people_first)
}

test "a forecast that has run out never says to stay" {
  expect sample_situation(:ordinary, now: 72 * hour).advice() == :stay
  expect sample_situation(:ordinary, now: 72 * hour + 5).advice() == :needs_new_forecast
  expect sample_situation(:severe, now: 9000 * hour).advice() == :leave_now(:under_water(:path))
}

test "with no memory of the floor no time is safe, but a flooded path is worse news" {
  var situation = sample_situation(:severe)
  for flood in Flood.all { situation.household.remember(flood, :floor, none) }
  expect situation.advice() == :leave_now(:no_memory(:floor))
  situation.now = 11 * hour
  expect situation.advice() == :leave_now(:under_water(:path))
}

test "when memories of the path contradict each other, the most cautious one sets the time" {
  // Ankle-deep at 19.85 m allows 19.60 m, which the river passes after 30 hours. Dry at 20.79 m
  // would have let the family stay.
  var situation = sample_situation(:rising)
  situation.household.remember(:of_2022, :path, :ankle)
  situation.household.remember(:of_2020, :path, :dry)
  expect ground_of(situation.household.memories, :path).basis == :disputed
  expect situation.advice() == :leave_by(30 * hour - 40 - hour)
}
