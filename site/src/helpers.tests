// The tests' clock starts at 9:00 AM UTC on Monday, March 1, 2027. The example family's lowest
// grounds are 19.60 m (field), 19.85 m (path), 20.19 m (yard) and 20.59 m (floor). Its forecast
// starts at 19.48 m, and rises 3 cm an hour for a day and 2 cm an hour for the next.
import json { Json }
import test_tabs { BrowserTab, css, open_tab, role, wait }
import ./rules/forecast { Forecast, minutes_a_day }

pub const grandmother = "Take Grandmother to the shelter"
pub const cattle = "Lead the cattle to the embankment"
pub const seed = "Carry the seed rice out"
pub const papers = "Bag the land papers and medicine"
pub const goats = "Move the goats and hens"
pub const pump = "Bring in the water pump"
pub const bedding = "Lift the bedding to the loft"
pub const straw = "Raise the straw stack"
pub const order_switch = "We've been ordered to evacuate"
pub const daylight_switch = "Keep to daylight"
pub const when_back = "Press Done or Stop under Plan only when they're back."
pub const take_them = "Take everyone, and only what Plan lists under “Take with you”."
pub const dont_wade = "Don't wade through moving water. Go by boat, or call 999 for rescue."
pub const only_the_walk = "That leaves time only for the walk."
pub const only_people = "Take everyone, and leave the rest."
pub const path_too_soon = "Your path could go under before you reach the shelter"
pub const path_under = "Your path may be under water already. {dont_wade}"
pub const dont_go = "Its route may be under water already. Don't go."
pub const stop_now = "Tell them to stop, and to get to safe ground now."
pub const take_a_light = "Some or all of this trip is in the dark. Take a light."
pub const only_in_dark = "It fits only in the dark."

pub const field_too_soon =
  "The field could go under before you reach the shelter, so this can't go with you."

pub const one_short = "“{grandmother}” needs 2 helpers, and your family can count on 1. You can add a neighbor under Family."

pub fn headline(tab: BrowserTab) -> Text { tab.texts(css(".banner h2")).join("") }

pub fn reason(tab: BrowserTab) -> Text { tab.texts(css(".banner .why")).join("") }

// A drawing's coordinate, to the nearest whole number.
pub fn number_in(tab: BrowserTab, target: Str, attribute: Str) -> Int {
  text = tab.attribute(target, attribute) else panic("there's no such attribute")
  (text.to_float() else panic("it isn't a number")).round().to_int() else panic("it's too large")
}

pub fn go_to(tab: BrowserTab, screen: Str) { tab.click(role(:tab, screen)) }

// Answers for one place, on the Memories screen.
pub fn answer(tab: BrowserTab, year: Str, place: Str, mark: Str) {
  tab.click(css(".floods strong", text: year))
  tab.click(css(".question.at-{place} input[value={mark}]"))
}

// Answers "Not sure" for a place in each flood that the example family remembers, from any screen.
pub fn forget(tab: BrowserTab, place: Str) {
  go_to(tab, "Memories")
  for year in ["1998", "2017", "2019", "2022"] { answer(tab, year, place, "unsure") }
}

// Fills in the levels in the dialog for a new forecast, and sends it.
pub fn enter_levels(tab: BrowserTab, levels: [Str]) {
  for day, label in ["Level then", "After 1 day", "After 2 days", "After 3 days"] {
    tab.type(label, levels[day])
  }

  tab.click("Use this forecast")
}

// The levels of the example family's forecast, and of a river that reaches nothing.
pub const big_flood = ["19.48", "20.2", "20.68", "20.8"]
pub const slow_rise = ["19", "19.2", "19.5", "19.9"]
pub const low_river = ["18", "18", "18", "18"]

// Enters a real forecast, from any screen. Unless it's given a time, which a tab outside UTC needs,
// it was measured this minute.
pub fn enter_forecast(tab: BrowserTab, levels: [Str], measured_at: Str? = none) {
  this_minute = "{Clock.now()}".first_bytes(16)
  go_to(tab, "Forecast")
  tab.click("Enter a new forecast")
  tab.type("Measured at", measured_at else this_minute)
  enter_levels(tab, levels)
}

// Sets "Dawn" or "Dusk", from any screen.
pub fn set_hour(tab: BrowserTab, field: Str, time: Str) {
  go_to(tab, "Family")
  tab.type(field, time)
  tab.press("enter")
}

// Sets the minutes that the walk to the shelter takes, from any screen.
pub fn set_walk(tab: BrowserTab, minutes: Str) {
  go_to(tab, "Family")
  tab.type("Minutes to walk there, at the slowest person's pace", minutes)
  tab.press("enter")
}

// A test's clock can't be set back, so this moves the saved forecast on by some days, which leaves
// the clock just as far behind it.
pub fn put_clock_behind(tab: BrowserTab, days: Int) {
  before = saved_text(tab)
  start = json.decode<SavedForecast>(before).forecast.start
  later = start + days * minutes_a_day
  after = before.replace("\"start\":{start}", "\"start\":{later}")
  expect json.decode<SavedForecast>(after).forecast.start == later
  tab.store(:unsent, "flood-adviser", after)
}

data SavedForecast is Json { forecast: Forecast }

pub fn saved_text(tab: BrowserTab) -> Text {
  tab.stored(:unsent, "flood-adviser") else panic("nothing was saved")
}

// Opens the plan at this hour on Monday, with "Keep to daylight" off and a forecast just measured.
pub fn open_at(hour: Int, levels: [Str], measured_at: Str? = none) -> BrowserTab {
  open_tab("/").close()
  wait(1h * (hour - 9))
  tab = open_tab("/")
  enter_forecast(tab, levels, measured_at: measured_at)
  go_to(tab, "Plan")
  tab
}

// Opens the plan again after this long, which is quicker than waiting with the page open.
pub fn reopen_after(tab: BrowserTab, time: Duration) -> BrowserTab {
  tab.close()
  wait(time)
  later = open_tab("/")
  go_to(later, "Plan")
  later
}

// Turns "Keep to daylight" on or off, and goes back to the plan.
pub fn flip_switch(tab: BrowserTab) {
  go_to(tab, "Family")
  tab.click(daylight_switch)
  go_to(tab, "Plan")
}

pub fn in_daylight_at(hour: Int, levels: [Str], measured_at: Str? = none) -> BrowserTab {
  tab = open_at(hour, levels, measured_at: measured_at)
  flip_switch(tab)
  tab
}

// Presses "Goes with us" for these tasks, and goes back to the plan.
pub fn tick(tab: BrowserTab, names: [Str]) {
  go_to(tab, "Family")
  for name in names { tab.click("Goes with us: {name}") }
  go_to(tab, "Plan")
}

// What the Forecast screen says of the field, the path, the yard and the floor.
pub fn outlooks(tab: BrowserTab) -> List<Text> {
  go_to(tab, "Forecast")
  tab.texts(css(".places strong"))
}

pub fn all_listed(tab: BrowserTab) -> List<Text> { tab.texts(css(".step strong")) }

pub fn listed(tab: BrowserTab, list: Str) -> List<Text> { tab.texts(css(".{list} .step strong")) }

// Each planned task, and when it is.
pub fn agenda(tab: BrowserTab) -> List<Text> {
  (names, times) = (listed(tab, "agenda"), tab.texts(css(".agenda .who")))
  List.filled_by(names.size, i => "{names[i]}: {times[i].cut_text(" · ").0}")
}

pub fn message(tab: BrowserTab) -> Text {
  tab.click("Copy as a message")
  tab.copied() else panic("nothing was copied")
}

// Opens the plan at 9:00 AM, under one of the example forecasts.
pub fn open_plan(example: Str = "Big flood") -> BrowserTab {
  tab = open_tab("/")
  tab.click(example)
  go_to(tab, "Plan")
  tab
}

// Opens the plan at 3:00 PM, with the seed and the goats ticked "Goes with us".
pub fn loaded_at_3_pm(levels: [Str]) -> BrowserTab {
  tab = open_at(15, levels)
  tick(tab, [seed, goats])
  tab
}

// The tasks that are ticked "Goes with us".
pub fn ticked(tab: BrowserTab) -> List<Text> {
  go_to(tab, "Family")
  tab.texts(css(".chore:has(.along-tick) strong"))
    .filter(name => tab.is_checked("Goes with us: {name}"))
}

pub fn open_own_home() -> BrowserTab {
  tab = open_tab("/")
  tab.click("Start with your own home")
  tab
}
