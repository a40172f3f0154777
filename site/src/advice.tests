// What the advice at the top of the page says, with memories missing and as its forecast ages.
import test_tabs { css, open_tab, wait }
import ./helpers { cattle, enter_forecast, forget, go_to, headline, outlooks, pump, reason }

with test_tabs

test "the first screen says when the example family should leave, and why" {
  // The path floods after 37 cm, which is 12h 20m. The walk is 40m, and an hour is kept spare.
  tab = open_tab("/")
  expect headline(tab) == "Leave by 7:35 PM today"
  expect reason(tab).starts_with("Your path could go under from 9:15 PM today. This allows 40 min")
  expect tab.texts(css(".countdown")) == ["10 h 35 min from now"]
}

test "the advice names the next task, and warns of what's left out and of the dark" {
  tab = open_tab("/")
  expect tab.texts(css(".notes strong")) == ["Next task: {cattle}."]
  expect tab.count(css(".darkness")) == 1
  tab.click("Worse than 2019")
  expect tab.texts(css(".notes strong"))
    == ["Next task: {pump}.", "There's no safe time for 1 task."]
  expect headline(tab) == "Leave by 5:20 PM today" and tab.count(css(".darkness")) == 0
}

test "the advice says that the floor should stay dry only when it should" {
  // The yard floods at 20.19 m, and the floor at 20.59 m.
  tab = open_tab("/")
  expect not reason(tab).contains("The floor should stay dry")
  enter_forecast(tab, ["19.5", "20", "20.59", "20"])
  expect reason(tab).contains("The floor should stay dry")
}

test "a floor that nobody remembers doesn't keep the advice from saying when the path could flood" {
  tab = open_tab("/")
  forget(tab, "floor")
  wait(10h)
  expect headline(tab) == "No safe time can be given yet"
  expect reason(tab).starts_with("Your path could go under from 9:15 PM today. Under Memories,")
}

test "whatever is missing, the advice names the first place that's known to flood" {
  // The example has the path under first, and then the yard.
  (unknown, threat) = each(
    ("path", "Your yard could go under from 8:30 AM tomorrow."),
    ("yard", "Your path could go under from 9:15 PM today."),
    ("yard floor", "Your path could go under from 9:15 PM today."),
    ("path yard", "Your floor could go under from 4:30 AM Wednesday."),
    ("path yard floor", "Under Memories,"),
  )

  tab = open_tab("/")
  for place in unknown.split(' ') { forget(tab, place) }
  expect reason(tab).starts_with(threat)
}

test "a calm forecast is flagged as it ages, and stops saying to stay when it runs out" {
  tab = open_tab("/")
  tab.click("Ordinary rains")
  expect tab.count(css(".caution")) == 0
  tab.close()
  wait(25h)
  next_day = open_tab("/")
  expect next_day.has_text(css(".caution"), "more than a day old")
  next_day.close()
  wait(48h)
  too_late = open_tab("/")
  expect headline(too_late) == "This forecast has run out"
  expect outlooks(too_late) == List.filled(4, "Needs a new forecast")
}

test "the advice to stay ends while there's still time to walk out" {
  // The river is at the path's edge when this forecast ends, at 9:00 AM on Thursday.
  first = open_tab("/")
  enter_forecast(first, ["19", "19.3", "19.6", "19.85"])
  expect reason(first).ends_with("Get a new forecast by 7:20 AM Thursday.")
  first.close()
  wait(70h + 15m)
  tab = open_tab("/")
  go_to(tab, "Plan")
  expect headline(tab) == "You can stay for now" and tab.count(css(".no-plan")) == 0
  wait(5m)
  expect headline(tab) == "This forecast is about to run out" and tab.count(css(".no-plan")) == 1
  expect reason(tab)
    == "It ends at 9:00 AM today. Enter a new one to know whether it's safe to stay."
  wait(100m)
  expect headline(tab) == "This forecast is about to run out"
  wait(5m)
  expect headline(tab) == "This forecast has run out"
  expect reason(tab)
    == "It ended at 9:00 AM today. Enter a new one to know whether it's safe to stay."
}
