// What the page says of the walk to the shelter when the water is close, with the seed and the
// goats ticked "Goes with us". The example family's walk is 40 minutes.
import test_tabs { BrowserTab, css, wait }
import ./helpers {
  all_listed, answer, big_flood, dont_wade, enter_forecast, forget, go_to, goats, grandmother,
  headline, low_river, open_at, order_switch, put_clock_behind, reason, reopen_after, seed,
  take_them, tick,
}

with test_tabs

const only_the_walk = "That leaves time only for the walk."
const only_people = "Take everyone, and leave the rest."
const path_too_soon = "Your path could go under before you reach the shelter"

const wrong_clock =
  "This device's clock is earlier than the forecast, so it can't tell how much time is left."

// This is in days from March 1.
const july_12 = 133

fn loaded_at_3_pm(levels: [Str]) -> BrowserTab {
  tab = open_at(15, levels)
  tick(tab, [seed, goats])
  tab
}

test "there's time for the walk only until the path could go under before it ends" {
  tab = reopen_after(loaded_at_3_pm(big_flood), 11h + 35m)
  expect headline(tab) == "Leave now" and all_listed(tab) == [grandmother, seed, goats]
  expect reason(tab) == "Your path could go under from 3:15 AM today. {only_the_walk} {take_them}"
  for minutes in [1, 4, 30] {
    wait(1m * minutes)
    expect headline(tab) == "Leave now" and all_listed(tab) == [grandmother]
    expect reason(tab) == "{path_too_soon}, from 3:15 AM today. {dont_wade} {only_people}"
  }
}

test "a new forecast can leave no time for the walk from the start" {
  tab = loaded_at_3_pm(["19.84", "20.2", "20.68", "20.8"])
  expect headline(tab) == "Leave now" and all_listed(tab) == [grandmother]
  expect reason(tab) == "{path_too_soon}, from 3:30 PM today. {dont_wade} {only_people}"
}

test "a place counts as under water from the time that a plan starts from" {
  // Knee-deep in 2022 puts the yard as low as 19.20 m, which the river passes at 3:20 PM.
  yard_too_soon = "Your yard could go under before you reach the shelter, from 3:15 PM today."
  tab = open_at(15, ["19.19", "19.91", "20.4", "20.5"])
  go_to(tab, "Memories")
  answer(tab, "2022", "yard", "knee")
  for minutes in [0, 10] {
    wait(1m * minutes)
    expect headline(tab) == "Leave now"
    expect reason(tab) == "{yard_too_soon} {dont_wade} {only_people}"
  }

  wait(1m)
  expect headline(tab) == "Leave now"
  expect reason(tab) == "Your yard may be under water already. {dont_wade}"
}

test "with the floor unknown, the family is warned of water only if that's within the hour" {
  tab = loaded_at_3_pm(["19.8", "20.52", "20.68", "20.8"])
  forget(tab, "floor")
  go_to(tab, "Plan")
  expect headline(tab) == "Leave now" and all_listed(tab) == [grandmother]
  expect reason(tab)
    == "Your path could go under from 4:30 PM today. Nothing is remembered of your floor, so it could go under before you reach the shelter. {dont_wade} {only_people}"
  enter_forecast(tab, ["19.79", "20.51", "20.68", "20.8"])
  go_to(tab, "Plan")
  expect headline(tab) == "No safe time can be given yet" and all_listed(tab) == [grandmother]
  expect reason(tab).starts_with("Your path could go under from 5:00 PM today. Under Memories,")
  expect not reason(tab).contains(dont_wade)
}

test "an order warns of water on the walk, but never says that there's time for it" {
  ordered = "An official evacuation order overrides any plan. Take everyone to the shelter, and leave the rest. Call 999 if you need rescue."
  tab = open_at(15, ["19.8", "20.52", "20.68", "20.8"])
  tab.click(order_switch)
  expect reason(tab) == ordered
  enter_forecast(tab, ["19.84", "20.2", "20.68", "20.8"])
  expect reason(tab) == "{ordered} {path_too_soon}, from 3:30 PM today. {dont_wade}"
}

test "a clock that's behind promises no time for the walk" {
  tab = loaded_at_3_pm(["19.8", "20.52", "20.68", "20.8"])
  expect reason(tab).contains(only_the_walk)
  put_clock_behind(tab, july_12)
  expect headline(tab) == "Leave now" and all_listed(tab) == [grandmother]
  expect reason(tab)
    .starts_with("{path_too_soon}, from 4:30 PM Jul 12. {dont_wade} {only_people} {wrong_clock}")
}

test "a family that's short of helpers is told of a clock that's behind, and takes only people" {
  tab = loaded_at_3_pm(big_flood)
  go_to(tab, "Family")
  for name in ["Karim", "Sumon"] { tab.click("Remove {name}") }
  go_to(tab, "Plan")
  put_clock_behind(tab, july_12)
  expect headline(tab) == "Leave now" and all_listed(tab) == [grandmother]
  expect reason(tab).contains(wrong_clock) and not reason(tab).contains(only_the_walk)
}

test "a path that nobody remembers promises no time for the walk" {
  tab = loaded_at_3_pm(["20.14", "21", "21", "21"])
  forget(tab, "path")
  go_to(tab, "Plan")
  expect headline(tab) == "Leave now" and all_listed(tab) == [grandmother]
  expect reason(tab)
    == "Your yard could go under from 4:15 PM today. Nothing is remembered of your path, so it could go under before you reach the shelter. {dont_wade} {only_people}"
}

// Each of these gives the advice another reason.
test "whatever the advice, only an order keeps it from mentioning a clock that's behind" {
  tab = loaded_at_3_pm(
    each(
      low_river,
      big_flood,
      ["19.8", "20.52", "20.68", "20.8"],
      ["19.84", "20.2", "20.68", "20.8"],
      ["19.9", "20.2", "20.68", "20.8"],
    )
  )

  if each(false, true) {
    forget(tab, "floor")
    go_to(tab, "Plan")
  }

  put_clock_behind(tab, july_12)
  expect reason(tab).contains(wrong_clock) and all_listed(tab) == [grandmother]

  // A trial starts at the clock's own time, so it's the real advice that has to say so.
  go_to(tab, "Forecast")
  tab.click("Rising river")
  expect tab.has_text(css(".trial"), wrong_clock)
  tab.click(order_switch)
  expect not tab.screen().contains(wrong_clock)
}

test "the warning about the walk is given in Bangla too" {
  tab = loaded_at_3_pm(["19.84", "20.2", "20.68", "20.8"])
  tab.click("বাংলা")
  expect reason(tab).starts_with(
    "আশ্রয়কেন্দ্রে পৌঁছানোর আগেই, আজ ৩:৩০ PM থেকে, আপনার পথ ডুবতে পারে। স্রোতের পানিতে হাঁটবেন না।"
  )
}
