import ./helpers { day, mark_done, names, sample_family, send_out }
import ./sample { Scenario }

// What isn't waiting under `next`, of two chores that were done and one that began at minute 100.
fn still_standing(last: Forecast?, next: Forecast) -> List<Text> {
  var household = sample_family()
  mark_done(edit household, "elder")
  mark_done(edit household, "pump")
  send_out(edit household, "cattle", ["Babul"], 100)
  carry_over(edit household, last, next)
  waiting = household.waiting()
  names(household.chores.filter(chore => not waiting.has(chore)))
}

test "everything stands while one flood goes on, but not after a gap between forecasts" {
  big = Scenario.big
  expect still_standing(big.forecast(0), big.forecast(3 * day)) == ["elder", "cattle", "pump"]
  expect still_standing(big.forecast(0), big.forecast(3 * day + 1)).is_empty()
}

test "a new flood lists every chore again, except one whose crew set out in the last day" {
  last = each(none, some(Scenario.ordinary.forecast(0)))
  expect still_standing(last, Scenario.big.forecast(100 + day)) == ["cattle"]
  expect still_standing(last, Scenario.big.forecast(101 + day)).is_empty()
}

test "while only the field floods, only its chores stay done" {
  (big, rising) = (Scenario.big, Scenario.rising)
  expect still_standing(rising.forecast(0), big.forecast(2 * day)) == ["cattle", "pump"]
  expect still_standing(big.forecast(0), rising.forecast(2 * day)) == ["cattle", "pump"]
}

test "a flood that had drained away doesn't run into the next one" {
  draining = Forecast { start: 0, levels: [2080, 2000, 1900, 1900] }
  expect still_standing(draining, Scenario.big.forecast(day)) == ["elder", "cattle", "pump"]
  expect still_standing(draining, Scenario.big.forecast(2 * day)).is_empty()
}
