import ./chore { Chore, Hands, Minutes }
import ./forecast { Forecast }
import ./gauge { Flood }
import ./helpers { hour, sample_family, sample_situation, send_out }
import ./memory { ground_of }
import ./sample { Scenario, UsualChore }

test "the family stays while its way out is dry, and otherwise gets a time to leave" {
  expect advice_for(sample_situation(:ordinary)) == :stay
  expect advice_for(sample_situation(:rising)) == :stay
  expect advice_for(sample_situation(:severe)) == :leave_by(8 * hour + 20)
}

test "an order means leaving now, whatever the forecast" {
  ordered = Situation { ..sample_situation(each(Scenario.all)), is_ordered: true }
  expect advice_for(ordered) == :leave_now(:ordered)
}

test "the advice grows more urgent as time runs out" {
  // The elder's trip takes 90 minutes.
  expect advice_for(sample_situation(:severe, clock: 6 * hour + 50)) == :leave_by(8 * hour + 20)
  expect advice_for(sample_situation(:severe, clock: 6 * hour + 55)) == :leave_now(:people_first)
  expect advice_for(sample_situation(:severe, clock: 8 * hour + 20))
    == :leave_now(:only_the_walk(:path))
  expect advice_for(sample_situation(:severe, clock: 10 * hour))
    == :leave_now(:moving_water(:under_water(:path)))
}

test "with too few helpers to move a person, everyone leaves together" {
  var situation = sample_situation(:severe)
  situation.household.helpers.truncate(1)
  expect advice_for(situation) == :leave_now(:people_first)
}

test "a forecast that has run out, or will within the walk and an hour, never says to stay" {
  expect advice_for(sample_situation(:ordinary, clock: 70 * hour + 15)) == :stay
  expect advice_for(sample_situation(:ordinary, clock: 70 * hour + 16)) == :running_out
  expect advice_for(sample_situation(:ordinary, clock: 72 * hour)) == :running_out
  expect advice_for(sample_situation(:ordinary, clock: 72 * hour + 5)) == :run_out
  expect advice_for(sample_situation(:severe, clock: 9000 * hour))
    == :leave_now(:moving_water(:under_water(:path)))
}

test "with no memory of the floor no time is safe, but a flooded path is worse news" {
  var situation = sample_situation(:severe)
  for flood in Flood.all { situation.household.remember(flood, :floor, none) }
  expect advice_for(situation) == :leave_now(:no_safe_time(:no_memory(:floor)))
  situation.clock = 11 * hour
  expect advice_for(situation) == :leave_now(:moving_water(:under_water(:path)))
}

test "when memories of the path contradict each other, the most cautious one sets the time" {
  // Ankle-deep at 19.85 m allows 19.60 m, which the river passes after 30 hours. Dry at 20.79 m
  // would have let the family stay.
  var situation = sample_situation(:rising)
  situation.household.remember(:of_2022, :path, :ankle)
  situation.household.remember(:of_2020, :path, :dry)
  expect ground_of(situation.household.memories, :path).basis == :disputed
  expect advice_for(situation) == :leave_by(30 * hour - 40 - hour)
}

// A family with two hours until its time to leave, and these trips to make.
fn with_trips(helpers: Int, trips: [(Minutes, Hands)]) -> Situation {
  var situation = sample_situation(:severe, clock: 6 * hour + 20)
  situation.household.helpers.truncate(helpers)
  situation.household.chores = []
  for (minutes, hands) in trips {
    situation.household.save_chore(Chore { ..UsualChore.elder.chore(""), minutes, hands })
  }

  situation
}

test "people are taken ahead if there's time in any order, and not just in the family's" {
  var trips: List<(Minutes, Hands)> = [(60, 1), (60, 1)]
  trips.insert(each(0..=2), (120, 1))
  expect advice_for(with_trips(2, trips)) == :leave_by(8 * hour + 20)
  trips.push((5, 1))
  expect advice_for(with_trips(2, trips)) == :leave_now(:people_first)
}

test "six trips are fitted in even where the longest mustn't go first" {
  // The only way is 60 + 50 + 10 for one helper, and 40 + 40 + 40 for the other.
  trips: List<(Minutes, Hands)> = [(60, 1), (50, 1), (40, 1), (40, 1), (40, 1), (10, 1)]
  expect advice_for(with_trips(2, trips)) == :leave_by(8 * hour + 20)
}

test "many trips are tried in the family's order, and with the longest first" {
  short: List<(Minutes, Hands)> = List.filled(12, (10, 1))
  expect advice_for(with_trips(2, short + [(120, 1)])) == :leave_by(8 * hour + 20)
  expect advice_for(with_trips(2, short + [(125, 1)])) == :leave_now(:people_first)
  listed: List<(Minutes, Hands)> = [(60, 1), (40, 1), (40, 1), (60, 1), (14, 1), (13, 1), (13, 1)]
  expect advice_for(with_trips(2, listed)) == :leave_by(8 * hour + 20)
}

test "a clock that's behind the forecast gives no time, but a flooded path is worse news" {
  household = sample_family()
  severe = Scenario.severe.forecast(900)
  expect advice_for(Situation(household, severe, 900, false, [])) == :leave_by(900 + 8 * hour + 20)
  expect advice_for(Situation(household, severe, 895, false, []))
    == :leave_now(:no_safe_time(:clock_behind))
  flooded = Forecast { start: 900, levels: [2000, 2000, 2000, 2000] }
  expect advice_for(Situation(household, flooded, 0, false, []))
    == :leave_now(:moving_water(:under_water(:path)))
}

test "a flooded field doesn't buy time by taking a helper away" {
  // These seven trips fit in five hours without Amina. With her back from the cattle after two,
  // each of the two orders that are tried takes five and a half.
  var lower = sample_situation(:severe)
  lower.household.add_helper("Dipa")
  lower.household.chores.retain(chore => chore.name == "cattle")
  send_out(edit lower.household, "cattle", ["Amina"], 0)
  lower.household.walk_minutes = 240
  trips: List<(Minutes, Hands)> = [(60, 1), (90, 1), (60, 3), (30, 3), (60, 2), (60, 3), (90, 2)]
  for (minutes, hands) in trips {
    lower.household.save_chore(Chore { ..UsualChore.elder.chore(""), minutes, hands })
  }

  // Only the higher forecast cuts the field before Amina is back.
  higher = copy lower
  lower.forecast.levels[0] = 1953
  expect lower.cutoffs().last_departure() == 315 and higher.cutoffs().last_departure() == 300
  expect lower.overtaken().is_empty() and advice_for(lower) == :leave_now(:people_first)
  expect advice_for(higher) == :leave_now(:people_first)
}

test "the trip that's named is the first waiting one that needs more helpers than there are" {
  var situation = with_trips(2, [(10, 2), (20, 3), (30, 4)])
  expect situation.short_handed_trip()?.minutes == 20
  situation.household.set_done(situation.household.chores[1].id, true)
  expect situation.short_handed_trip()?.minutes == 30
  expect with_trips(2, [(125, 2)]).short_handed_trip() is none
  expect with_trips(0, [(10, 1)]).short_handed_trip()?.minutes == 10
}

type Reading = Int where 1940 <= it <= 2010
type Elapsed = Int where 0 <= it <= 4 * 24 * 60

// A plain reading of the river, a minute at a time. After the forecast, its last level stands.
fn is_wet_between(situation: Situation, place: Place, from: Int, to: Int) -> Bool {
  ground = ground_of(situation.household.memories, place).lowest
  for minute in from..=max(from, to) {
    if situation.forecast.level_at(minute) > ground { return true }
  }

  false
}

test "a place's flooding time is the next one from now, however the river rises and falls" (
  readings: [Reading; 4],
  clock: Elapsed,
) {
  var situation = sample_situation(:severe, clock: clock)
  for i, reading in readings { situation.forecast.levels[i] = reading }
  for place in Place.all {
    cut = situation.cutoffs().of_place(place)
    expect (cut is not none) == is_wet_between(situation, place, clock, situation.forecast.end())
    if cut is some(time) {
      expect time <= clock or not is_wet_between(situation, place, clock, time - 1)
      expect is_wet_between(situation, place, clock, time + 15)
    }
  }

  // Only the path is low enough for these levels to cut the way out.
  if advice_for(situation) is :leave_now(
    :moving_water(:under_water(_) | :floods_before_arrival(_)) | :only_the_walk(_)
  ) {
    expect is_wet_between(situation, :path, clock, situation.plan_start() + 40 + 60 + 15)
  }
}
