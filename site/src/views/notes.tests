// The notes under a task, on the screen and in the copied message.
import test_tabs { BrowserTab, css, open_tab }
import ../helpers {
  agenda, big_flood, cattle, enter_forecast, field_too_soon, go_to, grandmother, headline,
  in_daylight_at, listed, message, only_in_dark, pump, set_walk, take_a_light, tick,
}

with test_tabs

// The notes under the first task of a list.
fn first_notes(tab: BrowserTab, list: Str) -> List<Text> {
  tab.texts(css(".{list} .step:first-child :is(small, .step-note)"))
}

test "a task's notes keep their order, and the message has only the one about the light" {
  short_trip = "This trip is shorter than the 1 h 40 min walk there and back."
  tab = in_daylight_at(21, big_flood, measured_at: "2027-03-01T19:00")
  set_walk(tab, "50")
  tick(tab, [cattle])
  expect headline(tab) == "Leave by 5:25 AM tomorrow"
  expect agenda(tab)[0] == "{grandmother}: 9:00 PM to 10:30 PM"
  expect first_notes(tab, "agenda") == ["Finish before you leave.", take_a_light, short_trip]
  expect listed(tab, "left-out")[0] == cattle
  expect first_notes(tab, "left-out") == [only_in_dark, field_too_soon]

  notes: List<Text> = [take_a_light, short_trip, only_in_dark, field_too_soon]
  expect message(tab).lines().filter(line => notes.has(line)) == [take_a_light]
  tab.click("Start: {grandmother}")
  expect listed(tab, "errands") == [grandmother] and first_notes(tab, "errands") == [short_trip]
  expect not message(tab).lines().any(line => notes.has(line))
}

test "the pump's step says when the yard could flood, while it's planned, under way and done" {
  note = "The yard could go under from 8:30 AM tomorrow. Put this up high, or take it along."
  tab = open_tab("/")
  enter_forecast(tab, big_flood)
  go_to(tab, "Plan")
  expect tab.texts(css(".agenda .who"))[1] == "9:00 AM to 10:00 AM · Karim and Sumon"
  expect tab.texts(css(".step:nth-child(2) .step-note")) == [note]
    and tab.count(css(".step-note")) == 1
  tab.click("Start: {pump}")
  expect tab.texts(css(".errands .step-note")) == [note]
  tab.click("Done: {pump}")
  expect tab.texts(css(".finished .step-note")) == [note]
}

test "the pump has no note if the yard should stay dry, or if it isn't going there" {
  tab = open_tab("/")
  enter_forecast(tab, ["19.25", "19.55", "19.75", "19.7"])
  go_to(tab, "Plan")
  expect listed(tab, "agenda").has(pump) and tab.count(css(".step-note")) == 0
  enter_forecast(tab, ["19.7", "20.2", "20.68", "20.8"])
  go_to(tab, "Plan")
  expect listed(tab, "left-out").has(pump) and tab.count(css(".step-note")) == 0
}

test "the copied message says when the pump's yard could flood, before and after it's moved" {
  note = "The yard could go under from 8:30 AM Mar 2. Put this up high, or take it along."
  tab = open_tab("/")
  enter_forecast(tab, big_flood)
  go_to(tab, "Plan")
  expect message(tab).contains("{pump} (Karim and Sumon)\n{note}\n")
  tab.click("Done: {pump}")
  expect message(tab).contains("\nDone: {pump}\n{note}\n")
}

test "a person's trip that's shorter than the walk there and back gets a note, and the same plan" {
  // The seed rice takes the same route in 75 minutes, but it isn't a person.
  note = "This trip is shorter than the 1 h 32 min walk there and back."
  tab = open_tab("/")
  enter_forecast(tab, big_flood)
  set_walk(tab, "45")
  expect tab.count(css(".step-note")) == 0
  set_walk(tab, "46")
  expect tab.texts(css(".chore .step-note")) == [note]
    and tab.texts(css(".chore"))[0].contains(note)
  go_to(tab, "Plan")
  expect tab.texts(css(".agenda .step:nth-child(3) :is(strong, .who, .step-note)"))
    == [grandmother, "10:00 AM to 11:30 AM · Karim and Sumon", note]
  expect headline(tab) == "Leave by 7:29 PM today"
}
