import test_tabs { BrowserTab, css, open_blank_tab, open_tab, wait }
import ./helpers {
  big_flood, cattle, enter_forecast, forget, go_to, headline, order_switch, pump, put_clock_behind,
  reason, set_walk, stop_now, when_back,
}

with test_tabs

// This is in days from March 1.
const march_21 = 20

fn warnings(tab: BrowserTab) -> List<Text> { tab.texts(css(".banner .overtaken")) }

test "the first screen says when the example family should leave, and why" {
  // The path floods after 37 cm, which is 12h 20m. The walk is 40m, and an hour is kept spare.
  tab = open_tab("/")
  expect headline(tab) == "Leave by 7:35 PM today"
  expect reason(tab).starts_with("Your path could go under from 9:15 PM today. This allows 40 min")
  expect tab.texts(css(".countdown")) == ["10 h 35 min from now"]
}

test "times are in the family's own time zone" {
  tab = open_blank_tab()
  tab.set_time_zone("Asia/Dhaka")
  tab.visit("/")
  expect headline(tab) == "Leave by 1:35 AM tomorrow"
}

test "an order says to leave now, lasts through a reload, and reaches other tabs" {
  tab = open_tab("/")
  other = open_tab("/")
  tab.click(order_switch)
  tab.reload()
  expect headline(tab) == "Leave now" and headline(other) == "Leave now"
  expect reason(tab).starts_with("An official evacuation order overrides any plan.")
  tab.click(order_switch)
  expect headline(tab) == "Leave by 7:35 PM today"
}

test "an order says to leave now even when the device has no room to save it" {
  tab = open_tab("/")
  tab.set_storage_full(true)
  tab.click(order_switch)
  expect headline(tab) == "Leave now"
}

test "the page opens without a network, and still takes an order" {
  tab = open_tab("/")
  tab.click("Worse than 2019")
  tab.set_network(:offline)
  tab.reload()
  expect headline(tab) == "Leave by 5:20 PM today"
  tab.click(order_switch)
  expect headline(tab) == "Leave now"
}

test "the advice follows the clock while the page is open" {
  set_time_limit(120s)
  tab = open_tab("/")
  wait(9h)
  expect tab.texts(css(".countdown")) == ["1 h 35 min from now"]
  wait(10m)
  expect headline(tab) == "Leave now"
    and reason(tab).ends_with("Go together, and ask your neighbors to help.")
  wait(90m)
  expect reason(tab).contains("That leaves time only for the walk.")
  wait(2h)
  expect reason(tab).starts_with("Your path may be under water already.")
}

test "a floor that nobody remembers doesn't keep the advice from saying when the path could flood" {
  tab = open_tab("/")
  forget(tab, "floor")
  wait(10h)
  expect headline(tab) == "No safe time can be given yet"
  expect reason(tab).starts_with("Your path could go under from 9:15 PM today. Under Memories,")
}

test "whatever is missing, the advice names the first place that's known to flood" {
  // The example has the path under first, and then the yard.
  (unknown, threat) = each(
    ("path", "Your yard could go under from 8:30 AM tomorrow."),
    ("yard", "Your path could go under from 9:15 PM today."),
    ("yard floor", "Your path could go under from 9:15 PM today."),
    ("path yard", "Your floor could go under from 4:30 AM Wednesday."),
    ("path yard floor", "Under Memories,"),
  )

  tab = open_tab("/")
  for place in unknown.split(' ') { forget(tab, place) }
  expect reason(tab).starts_with(threat)
}

test "the advice names the next task, and warns of what's left out and of the dark" {
  tab = open_tab("/")
  expect tab.texts(css(".notes strong")) == ["Next task: {cattle}."]
  expect tab.count(css(".darkness")) == 1
  tab.click("Worse than 2019")
  expect tab.texts(css(".notes strong"))
    == ["Next task: {pump}.", "There's no safe time for 1 task."]
  expect headline(tab) == "Leave by 5:20 PM today" and tab.count(css(".darkness")) == 0
}

test "the advice warns of a task that's overtaken, on every screen, until it's stopped" {
  tab = open_tab("/")
  go_to(tab, "Plan")
  tab.click("Start: {cattle}")
  tab.click("Start: {pump}")
  expect warnings(tab).is_empty()
  go_to(tab, "Forecast")
  tab.click("Worse than 2019")
  for screen in ["Forecast", "Memories", "Family", "Plan"] {
    go_to(tab, screen)
    expect warnings(tab) == [
      "Warn Rahima ({cattle}). This won't end in time. They have to be on safe ground by 10:30 AM today. {when_back}",
    ]
  }

  tab.click("Stop: {cattle}")
  expect warnings(tab).is_empty()
  tab.click(order_switch)
  expect warnings(tab) == ["Warn Karim and Sumon ({pump}). {stop_now} {when_back}"]
}

test "a crew in the field is still warned after its task or the list of helpers is edited" {
  tab = open_tab("/")
  go_to(tab, "Plan")
  tab.click("Start: {pump}")
  go_to(tab, "Family")
  tab.click("Change: {pump}")
  tab.type("Helpers needed at once", "3")
  tab.click("Save")
  tab.click(order_switch)
  stop = "({pump}). {stop_now} {when_back}"
  expect warnings(tab) == ["Warn Karim and Sumon {stop}"]
  tab.click("Remove Karim")
  expect warnings(tab) == ["Warn Sumon {stop}"]
}

test "a family that can stay is still warned about a crew that's late in the field" {
  // The field is cut after 30 hours.
  tab = open_tab("/")
  tab.click("Rising river")
  go_to(tab, "Plan")
  tab.click("Start: {cattle}")
  tab.close()
  wait(30h - 10m)
  later = open_tab("/")
  expect warnings(later).is_empty()
  wait(10m)
  expect headline(later) == "You can stay for now"
  expect warnings(later) == ["Warn Rahima ({cattle}). {stop_now} {when_back}"]
}

test "a crew that's still out when a forecast ends isn't forgotten by the next one" {
  // The field is cut a little over two hours before this forecast ends.
  tab = open_tab("/")
  enter_forecast(tab, ["19", "19", "19", "19.66"])
  tab.close()
  wait(67h)
  later = open_tab("/")
  go_to(later, "Plan")
  later.click("Start: {cattle}")
  wait(5h + 15m)
  enter_forecast(later, ["19.7", "19.7", "19.7", "19.7"])
  expect warnings(later) == ["Warn Rahima ({cattle}). {stop_now} {when_back}"]
}

test "with the clock behind, the advice still gives the date when the path could flood" {
  tab = open_tab("/")
  tab.click("Worse than 2019")
  put_clock_behind(tab, march_21)
  expect reason(tab).starts_with("Your path could go under from 7:00 PM Mar 21.")
}

test "a phone whose clock has been reset doesn't promise time that may have gone" {
  tab = open_tab("/")
  tab.click(each("Worse than 2019", "Ordinary rains"))
  put_clock_behind(tab, march_21)
  expect headline(tab) == "No safe time can be given yet" and tab.count(css(".countdown")) == 0
  expect reason(tab).contains("This device's clock is earlier than the forecast")
  tab.click(order_switch)
  expect headline(tab) == "Leave now"
  tab.click(order_switch)
  enter_forecast(tab, big_flood)
  expect headline(tab) == "Leave by 7:35 PM today"
}

test "every screen fits a small phone" {
  tab = open_tab("/")
  tab.resize(340, 700)
  for screen in ["Forecast", "Plan", "Memories", "Family"] {
    go_to(tab, screen)
    expect not tab.overflows_horizontally(css("html"))
  }
}

test "no run of clicks and typing breaks the page" {
  set_time_limit(120s)
  tab = open_tab("/")
  go_to(tab, each("Forecast", "Plan", "Memories", "Family"))
  tab.run_random_steps(30)
}

test "two tabs that work on the plan at once both have their say" {
  (first, second) = (open_tab("/"), open_tab("/"))
  go_to(first, "Plan")
  go_to(second, "Family")
  first.click("Start: {pump}")
  second.click("Remove Rahima")
  expect first.texts(css(".errands .who")) == ["Under way since 9:00 AM · Karim and Sumon"]
  expect first.texts(css(".agenda .who"))[0] == "10:00 AM to 12:00 PM · Karim"
  second.click("Remove Karim")
  expect first.texts(css(".errands .who")) == ["Under way since 9:00 AM · Sumon"]
  expect headline(first) == "Leave now"
}

test "the same advice is given in Bangla, which takes Bengali digits too" {
  tab = open_tab("/")
  tab.click("বাংলা")
  expect headline(tab) == "আজ ৭:৩৫ PM-এর মধ্যে রওনা দিন"
  tab.type("আগামীকাল ৯:০০ AM", "২০.৪৪")
  tab.press("enter")
  tab.click("English")
  expect headline(tab) == "Leave by 4:35 PM today"
}

test "what's lacking, and the notes on a task, are given in Bangla too" {
  tab = open_tab("/")
  set_walk(tab, "46")
  tab.click("বাংলা")
  go_to(tab, "পরিকল্পনা")
  expect tab.texts(css(".step-note")) == [
    "উঠান আগামীকাল ৮:৩০ AM থেকে ডুবতে পারে। এটি উঁচুতে তুলে রাখুন, অথবা সঙ্গে নিন।",
    "হেঁটে যাওয়া-আসায় ১ ঘণ্টা ৩২ মিনিট লাগে, এই যাত্রার জন্য তার চেয়ে কম সময় ধরা হয়েছে।",
  ]
  expect tab.texts(css(".agenda button"))[..2] == ["শুরু", "হয়েছে"]
  go_to(tab, "পরিবার")
  for name in ["Karim", "Sumon"] { tab.click("বাদ দিন: {name}") }
  expect reason(tab).contains("কাজে ২ জন লাগে, আর আপনার পরিবারে ভরসা করার মতো আছেন ১ জন।")
}
