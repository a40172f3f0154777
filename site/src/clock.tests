import test_tabs { BrowserTab, css, open_blank_tab, open_tab, role, wait }
import ./helpers {
  agenda, big_flood, cattle, enter_forecast, enter_levels, go_to, headline, papers, reason,
}

with test_tabs

// Opens the page this long after 9:00 AM, with the big flood measured at 3:00 PM.
fn open_after(time: Duration) -> BrowserTab {
  open_tab("/").close()
  wait(time)
  tab = open_tab("/")
  enter_forecast(tab, big_flood, measured_at: "2027-03-01T15:00")
  tab
}

test "a departure after midnight is tomorrow's until midnight" {
  tab = open_after(14h + 57m)
  expect headline(tab) == "Leave by 1:35 AM tomorrow"
  wait(4m)
  expect headline(tab) == "Leave by 1:35 AM today"
}

test "a task that was started yesterday says so" {
  tab = open_after(14h)
  go_to(tab, "Plan")
  tab.click("Start: {papers}")
  wait(57m)
  expect tab.texts(css(".errands .who")) == ["Under way since 11:00 PM · Sumon"]
  wait(4m)
  expect tab.texts(css(".errands .who")) == ["Under way since 11:00 PM yesterday · Sumon"]
}

test "a forecast may be measured as late as the time that a plan starts from, and no later" {
  tab = open_after(6h + 1m)
  enter_forecast(tab, big_flood, measured_at: "2027-03-01T15:06")
  expect tab.has_text(role(:alert), "That time hasn't come yet.")
  tab.type("Measured at", "2027-03-01T15:05")
  enter_levels(tab, big_flood)
  expect tab.has_text(css("main"), "the forecast that you entered for 3:05 PM today.")
  expect headline(tab) == "Leave by 1:35 AM tomorrow" and not reason(tab).contains("clock")
  expect tab.texts(css(".countdown")) == ["10 h 30 min from now"]
  go_to(tab, "Plan")
  expect agenda(tab)[0] == "{cattle}: 3:05 PM to 5:05 PM"
}

// Every word for a day on the two screens that have any, on the printout and in the message.
fn days_shown(tab: BrowserTab) -> List<Text> {
  go_to(tab, "Forecast")
  forecast = tab.screen()
  go_to(tab, "Plan")
  tab.click("Copy as a message")
  tab.set_printing(true)
  plan = tab.screen()
  tab.set_printing(false)
  made_at = (tab.copied() else panic("nothing was copied")).lines()[0]
  words = "{forecast} {plan} {made_at}".replace(".", " ").replace("Mar ", "Mar_").words().list()
  days =
    words.filter(word => word.ends_with("day") or word == "tomorrow" or word.starts_with("Mar_"))
  days.map(word => Text(word))
}

test "every day that's shown changes at midnight, and not a second before" {
  (zone, until_midnight) = each(("UTC", 15h), ("Asia/Dhaka", 9h), ("Asia/Kathmandu", 9h + 15m))
  open_tab("/").close()
  wait(until_midnight - 10m - 3s)
  tab = open_blank_tab()
  tab.set_time_zone(zone)
  tab.visit("/")
  tab.click("Rising river")
  evening = days_shown(tab)
  wait(10m + 2s)
  expect days_shown(tab) == evening and evening.last() == "Mar_1"
  wait(1s)
  midnight = days_shown(tab)
  wait(10m)
  expect days_shown(tab) == midnight and midnight.last() == "Mar_2"
}
