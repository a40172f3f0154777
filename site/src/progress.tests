// How long a task stays done, as one forecast follows another.
import test_tabs { BrowserTab, open_tab, wait }
import ./helpers {
  big_flood, cattle, enter_forecast, go_to, grandmother, listed, low_river, open_plan, pump,
}

with test_tabs

test "what was done in an earlier flood has to be done again" {
  tab = open_plan()
  tab.click("Done: {cattle}")
  tab.close()
  wait(24h)
  next_day = open_plan()
  expect listed(next_day, "finished") == [cattle]
  next_day.close()
  wait(24h * 30)
  expect listed(open_plan(), "agenda")[0] == cattle
}

// Opens the plan two days later, with a new forecast. That's before the last one has run out.
fn two_days_on(tab: BrowserTab, levels: [Str]) -> BrowserTab {
  tab.close()
  wait(48h)
  later = open_tab("/")
  enter_forecast(later, levels)
  go_to(later, "Plan")
  later
}

test "Grandmother is planned for in a second flood, though the forecasts never had a gap" {
  var tab = open_tab("/")
  enter_forecast(tab, big_flood)
  go_to(tab, "Plan")
  tab.click("Done: {pump}")
  tab.click(each("Done: {grandmother}", "Start: {grandmother}"))
  tab = two_days_on(tab, ["20.68", "20.8", "20", "19"])
  expect listed(tab, "finished").has(pump) and listed(tab, "people").is_empty()
  for _ in 0..3 { tab = two_days_on(tab, low_river) }
  tab = two_days_on(tab, big_flood)
  expect listed(tab, "agenda").has(grandmother) and listed(tab, "agenda").size == 8
}

test "what was ticked off under an example isn't left out of the first real plan" {
  tab = open_plan()
  tab.click("Done: {grandmother}")
  enter_forecast(tab, big_flood)
  go_to(tab, "Plan")
  expect listed(tab, "agenda").has(grandmother)
}

test "a trial after the real forecast has run out doesn't wipe what's been done" {
  tab = open_tab("/")
  enter_forecast(tab, big_flood)
  go_to(tab, "Plan")
  tab.click("Done: {grandmother}")
  tab.close()
  wait(73h)
  later = open_tab("/")
  later.click("Rising river")
  later.click("Go back to the real forecast")
  go_to(later, "Plan")
  expect listed(later, "finished") == [grandmother]
}
