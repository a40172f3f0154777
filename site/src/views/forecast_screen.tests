import test_tabs { css, open_tab, role, wait }
import ../helpers { big_flood, enter_forecast, enter_levels, headline, outlooks, reason }

with test_tabs

test "each place shows the earliest and the latest that it could go under" {
  tab = open_tab("/")
  expect outlooks(tab)
    == ["1:00 PM today", "9:15 PM today", "8:30 AM tomorrow", "4:30 AM Wednesday"]

  // The highest grounds are 19.66, 20.06, 20.36 and 20.83 m, and the river peaks at 20.80 m.
  expect tab.texts(css(".places small")) == [
    "Perhaps not until 3:00 PM today",
    "Perhaps not until 4:15 AM tomorrow",
    "Perhaps not until 5:00 PM tomorrow",
    "Or it may stay dry",
  ]
}

test "a river that reaches only the field lets the family stay" {
  tab = open_tab("/")
  tab.click("Rising river")
  expect outlooks(tab)
    == ["3:00 PM tomorrow", "Should stay dry", "Should stay dry", "Should stay dry"]
  expect headline(tab) == "You can stay for now"
  expect reason(tab).ends_with(
    "until the forecast ends, at 9:00 AM Thursday. Get a new forecast by 7:20 AM Thursday."
  )
}

test "correcting a level upward brings the departure forward" {
  // At 4 cm an hour, the path's 37 cm take 9h 15m.
  tab = open_tab("/")
  tab.type("9:00 AM tomorrow", "20.44")
  tab.press("enter")
  expect headline(tab) == "Leave by 4:35 PM today"
}

test "a higher forecast that's measured a little later doesn't put off the departure" {
  // The river rises 1 cm in 20 minutes, so both have it on the path at 9:20 PM.
  tab = open_tab("/")
  enter_forecast(tab, big_flood)
  expect headline(tab) == "Leave by 7:35 PM today"
  wait(20m)
  tab.click("Enter a new forecast")
  tab.type("Measured at", "2027-03-01T09:20")
  enter_levels(tab, ["19.49", "20.21", "20.9", "21.2"])
  expect headline(tab) == "Leave by 7:35 PM today"
}

test "a level that's blank, mistyped or off the gauge changes nothing" {
  tab = open_tab("/")
  tab.type("9:00 AM tomorrow", each("", "2.02", "202", "high"))
  tab.press("enter")
  expect headline(tab) == "Leave by 7:35 PM today"
}

test "a forecast counts from when it was measured, and a reload doesn't move it" {
  tab = open_tab("/")
  tab.click("Enter a new forecast")
  tab.type("Measured at", "2027-03-01T06:00")
  enter_levels(tab, ["19.61", "19.85", "20.09", "20"])
  expect outlooks(tab)
    == ["May be under water now", "6:00 AM tomorrow", "Should stay dry", "Should stay dry"]
  expect reason(tab).ends_with("The floor should stay dry, but anyone who stays could be cut off.")
  wait(3h)
  tab.reload()
  expect headline(tab) == "Leave by 4:20 AM tomorrow"
}

test "a morning bulletin that's entered at 3 PM doesn't pass for a reading made then" {
  set_time_limit(120s)
  tab = open_tab("/")
  tab.click("Ordinary rains")
  wait(6h)
  tab.click("Enter a new forecast")
  expect tab.value("Measured at") == "" and tab.is_focused("Measured at")
  enter_levels(tab, big_flood)
  expect tab.is_visible("Use this forecast") and headline(tab) == "You can stay for now"
  tab.type("Measured at", "2027-03-01T06:00")
  tab.click("Use this forecast")
  expect headline(tab) == "Leave by 4:35 PM today"
  tab.click("Enter a new forecast")
  expect tab.value("Measured at") == ""
}

test "no part of a forecast is taken that wasn't typed for it, however the form was last closed" {
  fields: List<(Text, Text)> = [
    ("Measured at", "2027-03-01T06:00"), ("Level then", "18"), ("After 1 day", "18"),
    ("After 2 days", "18"), ("After 3 days", "18"),
  ]

  tab = open_tab("/")
  enter_forecast(tab, big_flood)
  tab.click("Enter a new forecast")
  for (label, text) in fields { tab.type(label, text) }
  if each(true, false) { tab.click("Cancel") } else { tab.press("escape") }

  tab.click("Enter a new forecast")
  expect tab.count(css("dialog input")) == fields.size
  (skipped, missing) = fields[each(0..5)]
  for (label, text) in fields.filter(field => field.0 != skipped) { tab.type(label, text) }
  tab.click("Use this forecast")
  expect headline(tab) == "Leave by 7:35 PM today"
  tab.type(skipped, missing)
  tab.click("Use this forecast")
  expect headline(tab) == "You can stay for now"
}

test "a new forecast is refused if it's half filled, from the future or long past" {
  tab = open_tab("/")
  enter_forecast(tab, ["19", "19", "", "19"])
  tab.type("Measured at", "2027-03-01T18:00")
  enter_levels(tab, ["19", "19", "19", "19"])
  expect tab.has_text(role(:alert), "That time hasn't come yet.")
  tab.type("Measured at", "1927-03-01T06:00")
  tab.click("Use this forecast")
  expect tab.has_text(role(:alert), "That forecast has run out already.")
  tab.click("Cancel")
  expect headline(tab) == "Leave by 7:35 PM today"
}
