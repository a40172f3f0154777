// The tests' clock starts at 9:00 AM UTC on Monday, March 1, 2027. The example family's lowest
// grounds are 19.60 m (field), 19.85 m (path), 20.19 m (yard) and 20.59 m (floor). Its forecast
// starts at 19.48 m, and rises 3 cm an hour for a day and 2 cm an hour for the next.
import test_tabs { BrowserTab, css, role }

pub const order_switch = "We've been ordered to evacuate"
pub const daylight_switch = "Keep to daylight"
pub const when_back = "Press Done or Stop under Plan only when they're back."
pub const one_short = "“Take Grandmother to the shelter” needs 2 helpers, and your family can count on 1. You can add a neighbor under Family."

pub fn headline(tab: BrowserTab) -> Text { tab.texts(css(".banner h2")).join("") }

pub fn reason(tab: BrowserTab) -> Text { tab.texts(css(".banner .why")).join("") }

// A drawing's coordinate, to the nearest whole number.
pub fn number_in(tab: BrowserTab, target: Str, attribute: Str) -> Int {
  text = tab.attribute(target, attribute) else panic("there's no such attribute")
  (text.to_float() else panic("it isn't a number")).round().to_int() else panic("it's too large")
}

pub fn go_to(tab: BrowserTab, screen: Str) { tab.click(role(:tab, screen)) }

// Answers for one place, on the Memories screen.
pub fn answer(tab: BrowserTab, year: Str, place: Str, mark: Str) {
  tab.click(css(".floods strong", text: year))
  tab.click(css(".question.at-{place} input[value={mark}]"))
}

// Fills in the levels in the dialog for a new forecast, and sends it.
pub fn enter_levels(tab: BrowserTab, levels: [Str]) {
  for day, label in ["Level then", "After 1 day", "After 2 days", "After 3 days"] {
    tab.type(label, levels[day])
  }

  tab.click("Use this forecast")
}

// The levels of the example family's forecast, and of a river that reaches nothing.
pub const big_flood = ["19.48", "20.2", "20.68", "20.8"]
pub const slow_rise = ["19", "19.2", "19.5", "19.9"]
pub const low_river = ["18", "18", "18", "18"]

// Enters a real forecast, from any screen. Unless it's given a time, which a tab outside UTC needs,
// it was measured this minute.
pub fn enter_forecast(tab: BrowserTab, levels: [Str], measured_at: Str? = none) {
  this_minute = "{Clock.now()}".first_bytes(16)
  go_to(tab, "Forecast")
  tab.click("Enter a new forecast")
  tab.type("Measured at", measured_at else this_minute)
  enter_levels(tab, levels)
}

// Sets "Dawn" or "Dusk", from any screen.
pub fn set_hour(tab: BrowserTab, field: Str, time: Str) {
  go_to(tab, "Family")
  tab.type(field, time)
  tab.press("enter")
}
