import test_tabs { BrowserTab, css, open_tab }
import ../helpers {
  enter_forecast, go_to, grandmother, headline, one_short, order_switch, pump, reason, set_walk,
  straw,
}

with test_tabs

fn open_family() -> BrowserTab {
  tab = open_tab("/")
  go_to(tab, "Family")
  tab
}

test "a longer walk brings the departure forward, and nonsense doesn't" {
  tab = open_family()
  set_walk(tab, "100")
  expect headline(tab) == "Leave by 6:35 PM today"
  set_walk(tab, each("", "-5", "far"))
  expect headline(tab) == "Leave by 6:35 PM today"
}

test "with one helper, Grandmother can't be taken ahead, until a neighbor joins" {
  tab = open_family()
  tab.click("Remove Karim")
  tab.click("Remove Sumon")
  expect headline(tab) == "Leave now" and reason(tab).contains("ask your neighbors")
  tab.type("Helper's name", " rahima ")
  expect tab.is_disabled("Add") and tab.is_visible("Someone has that name already.")
  tab.type("Helper's name", "Jamal")
  tab.press("enter")
  expect tab.texts(css(".helpers li")) == ["Rahima", "Jamal"]
  expect headline(tab) == "Leave by 7:35 PM today"
}

test "a family that's a helper short is told so, days ahead and beside a trial" {
  tab = open_family()
  tab.click("Remove Karim")
  tab.click("Remove Sumon")
  enter_forecast(tab, ["19", "19.2", "19.5", "19.9"])
  expect headline(tab) == "Leave now" and reason(tab).ends_with("to help. {one_short}")
  tab.click("Ordinary rains")
  expect tab.texts(css(".trial .needed")) == [one_short] and not reason(tab).contains("count on")
  tab.click("Go back to the real forecast")
  tab.click(order_switch)
  expect not reason(tab).contains("count on")
  tab.click(order_switch)
  go_to(tab, "Family")
  tab.type("Helper's name", "Jamal")
  tab.press("enter")
  expect headline(tab) == "Leave by 4:20 AM Thursday"
}

test "a new task is planned, and can be changed and removed" {
  tab = open_family()
  tab.click("Add a task")
  expect tab.is_disabled("Save")
  tab.type("What has to be done?", "Fetch the nets")
  tab.type("Where?", "Field to yard")
  tab.type("Minutes, there and back", "35")
  tab.click("Save")
  expect tab.texts(css(".chore small")).last() == "Field to yard · 35 min · 1 helper"
  tab.click("Change: Fetch the nets")
  tab.type("Helpers needed at once", "4")
  tab.click("Save")
  go_to(tab, "Plan")
  expect tab.texts(css(".left-out small")) == ["It needs 4 helpers, and you have fewer."]
  go_to(tab, "Family")
  tab.click("Change: Fetch the nets")
  tab.click("Remove")
  expect tab.count(css(".chore")) == 8
}

test "a form that's invalid or abandoned changes nothing" {
  tab = open_family()
  before = tab.texts(css(".chore"))
  tab.click("Change: {straw}")
  tab.type("Minutes, there and back", "0")
  tab.click("Save")
  tab.click("Cancel")
  expect tab.texts(css(".chore")) == before
  tab.click("Change: {straw}")
  expect tab.value("Minutes, there and back") == "90"
}

test "a person is always taken from the house to the shelter" {
  tab = open_family()
  tab.click("Change: {straw}")
  tab.type("What is being moved?", "A person who needs help")
  tab.click("Save")
  expect tab.texts(css(".chore small")).last() == "House to shelter · 1 h 30 min · 1 helper"
}

test "moving a task up the list moves it up the plan" {
  tab = open_family()
  tab.resize(1280, 1200)
  tab.drag(css(".chore strong", text: pump), css(".chore strong", text: grandmother))
  expect tab.texts(css(".notes strong")) == ["Next task: {pump}."]
}
