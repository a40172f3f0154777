// The page as time passes, across midnight, and with a clock that's behind the forecast.
import test_tabs { BrowserTab, css, open_blank_tab, open_tab, role, wait }
import ./helpers {
  agenda, all_listed, big_flood, cattle, dont_wade, enter_forecast, enter_levels, forget, go_to,
  grandmother, headline, loaded_at_3_pm, low_river, only_people, only_the_walk, order_switch,
  papers, path_too_soon, put_clock_behind, reason,
}

with test_tabs

// These are in days from March 1.
const march_21 = 20
const july_12 = 133

const wrong_clock =
  "This device's clock is earlier than the forecast, so it can't tell how much time is left."

// Opens the page this long after 9:00 AM, with the big flood measured at 3:00 PM.
fn open_after(time: Duration) -> BrowserTab {
  open_tab("/").close()
  wait(time)
  tab = open_tab("/")
  enter_forecast(tab, big_flood, measured_at: "2027-03-01T15:00")
  tab
}

test "times are in the family's own time zone" {
  tab = open_blank_tab()
  tab.set_time_zone("Asia/Dhaka")
  tab.visit("/")
  expect headline(tab) == "Leave by 1:35 AM tomorrow"
}

test "the advice follows the clock while the page is open" {
  set_time_limit(120s)
  tab = open_tab("/")
  wait(9h)
  expect tab.texts(css(".countdown")) == ["1 h 35 min from now"]
  wait(10m)
  expect headline(tab) == "Leave now"
    and reason(tab).ends_with("Go together, and ask your neighbors to help.")
  wait(90m)
  expect reason(tab).contains("That leaves time only for the walk.")
  wait(2h)
  expect reason(tab).starts_with("Your path may be under water already.")
}

test "a departure after midnight is tomorrow's until midnight" {
  tab = open_after(14h + 57m)
  expect headline(tab) == "Leave by 1:35 AM tomorrow"
  wait(4m)
  expect headline(tab) == "Leave by 1:35 AM today"
}

test "a task that was started yesterday says so" {
  tab = open_after(14h)
  go_to(tab, "Plan")
  tab.click("Start: {papers}")
  wait(57m)
  expect tab.texts(css(".errands .who")) == ["Under way since 11:00 PM · Sumon"]
  wait(4m)
  expect tab.texts(css(".errands .who")) == ["Under way since 11:00 PM yesterday · Sumon"]
}

test "a forecast may be measured as late as the time that a plan starts from, and no later" {
  tab = open_after(6h + 1m)
  enter_forecast(tab, big_flood, measured_at: "2027-03-01T15:06")
  expect tab.has_text(role(:alert), "That time hasn't come yet.")
  tab.type("Measured at", "2027-03-01T15:05")
  enter_levels(tab, big_flood)
  expect tab.has_text(css("main"), "the forecast that you entered for 3:05 PM today.")
  expect headline(tab) == "Leave by 1:35 AM tomorrow" and not reason(tab).contains("clock")
  expect tab.texts(css(".countdown")) == ["10 h 30 min from now"]
  go_to(tab, "Plan")
  expect agenda(tab)[0] == "{cattle}: 3:05 PM to 5:05 PM"
}

// Every word for a day on the two screens that have any, on the printout and in the message.
fn days_shown(tab: BrowserTab) -> List<Text> {
  go_to(tab, "Forecast")
  forecast = tab.screen()
  go_to(tab, "Plan")
  tab.click("Copy as a message")
  tab.set_printing(true)
  plan = tab.screen()
  tab.set_printing(false)
  made_at = (tab.copied() else panic("nothing was copied")).lines()[0]
  words = "{forecast} {plan} {made_at}".replace(".", " ").replace("Mar ", "Mar_").words().list()
  days =
    words.filter(word => word.ends_with("day") or word == "tomorrow" or word.starts_with("Mar_"))
  days.map(word => Text(word))
}

test "every day that's shown changes at midnight, and not a second before" {
  (zone, until_midnight) = each(("UTC", 15h), ("Asia/Dhaka", 9h), ("Asia/Kathmandu", 9h + 15m))
  open_tab("/").close()
  wait(until_midnight - 10m - 3s)
  tab = open_blank_tab()
  tab.set_time_zone(zone)
  tab.visit("/")
  tab.click("Rising river")
  evening = days_shown(tab)
  wait(10m + 2s)
  expect days_shown(tab) == evening and evening.last() == "Mar_1"
  wait(1s)
  midnight = days_shown(tab)
  wait(10m)
  expect days_shown(tab) == midnight and midnight.last() == "Mar_2"
}

test "with the clock behind, the advice still gives the date when the path could flood" {
  tab = open_tab("/")
  tab.click("Worse than 2019")
  put_clock_behind(tab, march_21)
  expect reason(tab).starts_with("Your path could go under from 7:00 PM Mar 21.")
}

test "a phone whose clock has been reset doesn't promise time that may have gone" {
  tab = open_tab("/")
  tab.click(each("Worse than 2019", "Ordinary rains"))
  put_clock_behind(tab, march_21)
  expect headline(tab) == "No safe time can be given yet" and tab.count(css(".countdown")) == 0
  expect reason(tab).contains(wrong_clock)
  tab.click(order_switch)
  expect headline(tab) == "Leave now"
  tab.click(order_switch)
  enter_forecast(tab, big_flood)
  expect headline(tab) == "Leave by 7:35 PM today"
}

test "a clock that's behind promises no time for the walk" {
  tab = loaded_at_3_pm(["19.8", "20.52", "20.68", "20.8"])
  expect reason(tab).contains(only_the_walk)
  put_clock_behind(tab, july_12)
  expect headline(tab) == "Leave now" and all_listed(tab) == [grandmother]
  expect reason(tab)
    .starts_with("{path_too_soon}, from 4:30 PM Jul 12. {dont_wade} {only_people} {wrong_clock}")
}

test "a family that's short of helpers is told of a clock that's behind, and takes only people" {
  tab = loaded_at_3_pm(big_flood)
  go_to(tab, "Family")
  for name in ["Karim", "Sumon"] { tab.click("Remove {name}") }
  go_to(tab, "Plan")
  put_clock_behind(tab, july_12)
  expect headline(tab) == "Leave now" and all_listed(tab) == [grandmother]
  expect reason(tab).contains(wrong_clock) and not reason(tab).contains(only_the_walk)
}

// Each of these gives the advice another reason.
test "whatever the advice, only an order keeps it from mentioning a clock that's behind" {
  tab = loaded_at_3_pm(
    each(
      low_river,
      big_flood,
      ["19.8", "20.52", "20.68", "20.8"],
      ["19.84", "20.2", "20.68", "20.8"],
      ["19.9", "20.2", "20.68", "20.8"],
    )
  )

  if each(false, true) {
    forget(tab, "floor")
    go_to(tab, "Plan")
  }

  put_clock_behind(tab, july_12)
  expect reason(tab).contains(wrong_clock) and all_listed(tab) == [grandmother]

  // A trial starts at the clock's own time, so it's the real advice that has to say so.
  go_to(tab, "Forecast")
  tab.click("Rising river")
  expect tab.has_text(css(".trial"), wrong_clock)
  tab.click(order_switch)
  expect not tab.screen().contains(wrong_clock)
}
