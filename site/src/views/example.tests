import test_tabs { BrowserTab, css, open_tab, role }
import ../helpers { answer, go_to, headline, order_switch }

with test_tabs

fn open_own_home() -> BrowserTab {
  tab = open_tab("/")
  tab.click("Start with your own home")
  tab
}

test "a family goes from a blank page to a plan of its own" {
  tab = open_own_home()
  expect headline(tab) == "No safe time can be given yet"

  // The lowest grounds are 19.74 m for the path, 20.19 m for the yard and 20.84 m for the floor.
  answer(tab, "2017", "path", "waist")
  answer(tab, "2017", "yard", "knee")
  answer(tab, "2017", "floor", "dry")
  expect tab.has_text(css(".example"), "The forecast is still an example.")
  go_to(tab, "Forecast")
  tab.click("Enter a new forecast")
  for (label, level) in [
    ("Level then", "19.5"), ("After 1 day", "19.98"), ("After 2 days", "20.1"),
    ("After 3 days", "20"),
  ] {
    tab.type(label, level)
  }

  tab.click("Use this forecast")
  expect tab.count(css(".example")) == 0 and headline(tab) == "Leave by 7:30 PM today"
  go_to(tab, "Family")
  tab.click("Move the goats and hens")
  tab.click("Save")
  tab.reload()
  go_to(tab, "Plan")
  expect tab.texts(css(".agenda .who")) == ["9:00 AM to 10:10 AM · Me"]
}

test "erasing a family's answers asks first, and doesn't lift an order" {
  tab = open_own_home()
  tab.click(order_switch)
  tab.click("Erase my answers and show the example")
  tab.click("Cancel")
  expect not tab.is_visible("Start with your own home")
  tab.click("Erase my answers and show the example")
  tab.click("Erase")
  expect tab.is_visible("Start with your own home") and headline(tab) == "Leave now"
}

test "saved data that can't be read is owned up to" {
  tab = open_own_home()
  tab.store(:local, "flood-adviser", "nonsense")
  tab.reload()
  expect tab.has_text(role(:alert), "couldn't be read")
    and tab.is_visible("Start with your own home")
}
