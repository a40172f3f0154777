import test_tabs { BrowserTab, css, open_tab, wait }
import ./helpers { big_flood, enter_forecast, go_to, headline }

with test_tabs

const papers = "Bag the land papers and medicine"

// Opens the page this long after 9:00 AM, with the big flood measured at 3:00 PM.
fn open_after(time: Duration) -> BrowserTab {
  open_tab("/").close()
  wait(time)
  tab = open_tab("/")
  enter_forecast(tab, big_flood, measured_at: "2027-03-01T15:00")
  tab
}

test "a departure after midnight is tomorrow's until midnight" {
  tab = open_after(14h + 57m)
  expect headline(tab) == "Leave by 1:35 AM tomorrow"
  wait(4m)
  expect headline(tab) == "Leave by 1:35 AM today"
}

test "a task that was started yesterday says so" {
  tab = open_after(14h)
  go_to(tab, "Plan")
  tab.click("Start: {papers}")
  wait(57m)
  expect tab.texts(css(".errands .who")) == ["Under way since 11:00 PM · Sumon"]
  wait(4m)
  expect tab.texts(css(".errands .who")) == ["Under way since 11:00 PM yesterday · Sumon"]
}
