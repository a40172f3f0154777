// The page with belongings that are ticked "Goes with us". The example family's walk is 40 minutes.
import test_tabs { BrowserTab, css }
import ./helpers {
  big_flood, cattle, enter_forecast, go_to, goats, headline, in_daylight_at, low_river, seed,
}

with test_tabs

// Presses these tasks' ticks, and goes back to the plan.
fn tick(tab: BrowserTab, names: [Str]) {
  go_to(tab, "Family")
  for name in names { tab.click("Goes with us: {name}") }
  go_to(tab, "Plan")
}

fn ticked(tab: BrowserTab) -> List<Text> {
  go_to(tab, "Family")
  tab.texts(css(".chore:has(.along-tick) strong"))
    .filter(name => tab.is_checked("Goes with us: {name}"))
}

test "only a belonging that's bound for the shelter has the tick, which starts off" {
  tab = in_daylight_at(15, big_flood)
  expect ticked(tab).is_empty()
  expect tab.texts(css(".chore:has(.along-tick) strong")) == [cattle, seed, goats]
}

test "the tick lasts through an edit, a reload and the next flood, until it's pressed again" {
  tab = in_daylight_at(15, big_flood)
  tick(tab, [seed, goats])
  go_to(tab, "Family")
  tab.click("Change: {seed}")
  tab.type("Minutes, there and back", "80")
  tab.click("Save")
  tab.reload()
  enter_forecast(tab, low_river)
  enter_forecast(tab, big_flood)
  expect ticked(tab) == [seed, goats]
  tick(tab, [seed])
  expect ticked(tab) == [goats]
}

test "a family that was saved before there was a tick has it off" {
  tab = in_daylight_at(15, big_flood)
  tick(tab, [seed])
  saved = tab.stored(:unsent, "flood-adviser") else panic("nothing was saved")
  earlier = saved.replace(`,"goes_with_us":true`, "").replace(`,"goes_with_us":false`, "")
  expect earlier != saved and not earlier.contains("goes_with_us")
  tab.store(:unsent, "flood-adviser", earlier)
  tab.reload()
  expect ticked(tab).is_empty() and tab.count(css(".alert")) == 0
  expect headline(tab) == "Leave by 6:20 PM today"
}
