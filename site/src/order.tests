// The page under an official order to evacuate.
import test_tabs { css, open_tab }
import ./helpers {
  cattle, dont_wade, enter_forecast, grandmother, headline, listed, open_at, open_plan,
  order_switch, path_too_soon, reason, stop_now,
}

with test_tabs

test "an order says to leave now, lasts through a reload, and reaches other tabs" {
  tab = open_tab("/")
  other = open_tab("/")
  tab.click(order_switch)
  tab.reload()
  expect headline(tab) == "Leave now" and headline(other) == "Leave now"
  expect reason(tab).starts_with("An official evacuation order overrides any plan.")
  tab.click(order_switch)
  expect headline(tab) == "Leave by 7:35 PM today"
}

test "an order says to leave now even when the device has no room to save it" {
  tab = open_tab("/")
  tab.set_storage_full(true)
  tab.click(order_switch)
  expect headline(tab) == "Leave now"
}

test "an order replaces the plan with who to take and who to warn" {
  tab = open_plan()
  tab.click("Start: {cattle}")
  tab.click(order_switch)
  expect listed(tab, "agenda").is_empty()
  expect listed(tab, "people") == [grandmother]
  expect tab.texts(css(".recall")) == [stop_now]
}

test "an order warns of water on the walk, but never says that there's time for it" {
  ordered = "An official evacuation order overrides any plan. Take everyone to the shelter, and leave the rest. Call 999 if you need rescue."
  tab = open_at(15, ["19.8", "20.52", "20.68", "20.8"])
  tab.click(order_switch)
  expect reason(tab) == ordered
  enter_forecast(tab, ["19.84", "20.2", "20.68", "20.8"])
  expect reason(tab) == "{ordered} {path_too_soon}, from 3:30 PM today. {dont_wade}"
}
