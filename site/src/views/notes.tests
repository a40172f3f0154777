// The notes under a task, on the screen and in the copied message.
import test_tabs { BrowserTab, css }
import ../helpers {
  agenda, big_flood, cattle, field_too_soon, grandmother, headline, in_daylight_at, listed, message,
  only_in_dark, set_walk, take_a_light, tick,
}

with test_tabs

// The notes under the first task of a list.
fn first_notes(tab: BrowserTab, list: Str) -> List<Text> {
  tab.texts(css(".{list} .step:first-child :is(small, .step-note)"))
}

test "a task's notes keep their order, and the message has only the one about the light" {
  short_trip = "This trip is shorter than the 1 h 40 min walk there and back."
  tab = in_daylight_at(21, big_flood, measured_at: "2027-03-01T19:00")
  set_walk(tab, "50")
  tick(tab, [cattle])
  expect headline(tab) == "Leave by 5:25 AM tomorrow"
  expect agenda(tab)[0] == "{grandmother}: 9:00 PM to 10:30 PM"
  expect first_notes(tab, "agenda") == ["Finish before you leave.", take_a_light, short_trip]
  expect listed(tab, "left-out")[0] == cattle
  expect first_notes(tab, "left-out") == [only_in_dark, field_too_soon]

  notes: List<Text> = [take_a_light, short_trip, only_in_dark, field_too_soon]
  expect message(tab).lines().filter(line => notes.has(line)) == [take_a_light]
  tab.click("Start: {grandmother}")
  expect listed(tab, "errands") == [grandmother] and first_notes(tab, "errands") == [short_trip]
  expect not message(tab).lines().any(line => notes.has(line))
}
