// The worked example in README.md, step by step.
import test_tabs { css, open_tab, wait }
import ./helpers {
  answer, enter_forecast, go_to, goats, grandmother, headline, listed, open_own_home, reason,
}

with test_tabs

// Each case has how long after 9:00 AM the example is followed, the last full hour, when the path
// could go under, the time to leave and when Grandmother's trip starts.
test "the example in README.md runs as shown, at any time of day" {
  (after, measured_at, flooding, departure, start) = each(
    (0m, "2027-03-01T09:00", "9:00 PM today", "7:30 PM today", "9:00 AM"),
    (6h + 20m, "2027-03-01T15:00", "3:00 AM tomorrow", "1:30 AM tomorrow", "3:20 PM"),
    (9h + 56m, "2027-03-01T18:00", "6:00 AM tomorrow", "4:30 AM tomorrow", "7:00 PM"),
    (14h + 59m, "2027-03-01T23:00", "11:00 AM tomorrow", "9:30 AM tomorrow", "12:00 AM"),
    (18h + 7m, "2027-03-02T03:00", "3:00 PM today", "1:30 PM today", "3:10 AM"),
  )

  open_tab("/").close()
  wait(after)
  tab = open_own_home()
  answer(tab, "2017", "path", "waist")
  answer(tab, "2017", "yard", "knee")
  answer(tab, "2017", "floor", "dry")
  expect tab.texts(css(".evidence.at-path p"))
    == ["Goes under when the gauge is between 19.74 m and 20.19 m."]

  go_to(tab, "Family")
  tab.type("Helper's name", "Karim")
  tab.click("Add")
  for usual in [grandmother, goats] {
    tab.click(usual)
    tab.click("Save")
  }

  enter_forecast(tab, ["19.50", "19.98", "20.10", "20.00"], measured_at: measured_at)
  expect headline(tab) == "Leave by {departure}"
  expect reason(tab)
    == "Your path could go under from {flooding}. This allows 30 min for the walk to the shelter, and an hour to spare. The floor should stay dry, but anyone who stays could be cut off."

  go_to(tab, "Plan")
  expect listed(tab, "agenda") == [grandmother, goats]
  [first, second] = tab.texts(css(".agenda .who")) else panic("there aren't two steps")
  expect first.starts_with(start) and first.ends_with("· Me and Karim") and second.ends_with("· Me")
  if after == 6h + 20m {
    expect [first, second] == ["3:20 PM to 4:50 PM · Me and Karim", "4:50 PM to 6:00 PM · Me"]
  }
}
