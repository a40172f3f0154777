import test_tabs { css, open_tab, wait }
import ../helpers { bedding, cattle, dont_go, forget, go_to, grandmother, listed, open_plan, pump }

with test_tabs

test "the plan says what to move, when, and who does it" {
  tab = open_plan()
  expect listed(tab, "agenda")[..3] == [cattle, pump, grandmother]
  expect tab.texts(css(".agenda .who")) == [
    "9:00 AM to 11:00 AM · Rahima",
    "9:00 AM to 10:00 AM · Karim and Sumon",
    "10:00 AM to 11:30 AM · Karim and Sumon",
    "11:00 AM to 11:15 AM · Rahima",
    "11:30 AM to 12:45 PM · Rahima and Karim",
    "11:30 AM to 12:40 PM · Sumon",
    "12:40 PM to 1:25 PM · Sumon",
    "12:45 PM to 2:15 PM · Rahima",
  ]
  expect tab.texts(css(".agenda small"))[1..3]
    == ["Finish before the field could go under, at 1:00 PM today.", "Finish before you leave."]
  expect tab.texts(css(".departure")) == ["Everyone leaves for the shelter by 7:35 PM today"]
}

test "what there's no time for is listed with the reason" {
  tab = open_plan("Worse than 2019")
  expect listed(tab, "left-out") == [cattle]
  expect tab.texts(css(".left-out small"))
    == ["It takes 2 h, and no time was found for that before 10:30 AM today."]
  wait(90m)
  expect tab.texts(css(".left-out small")) == [dont_go, dont_go]
}

test "nobody is sent to a field that nobody remembers" {
  tab = open_tab("/")
  forget(tab, "field")
  go_to(tab, "Plan")
  expect listed(tab, "left-out") == [cattle, pump]
  expect tab.has_text(css(".left-out"), "Nothing is remembered of the field")
}

test "in ordinary rains there's nothing to move" {
  tab = open_plan("Ordinary rains")
  expect listed(tab, "agenda").is_empty() and listed(tab, "can-wait").size == 8
  expect tab.count(css(".departure")) == 0
}

test "a started task keeps its helper busy, through a reload, until it's done" {
  tab = open_plan("Rising river")
  tab.click("Start: {cattle}")
  wait(30m)
  tab.reload()
  go_to(tab, "Plan")
  expect tab.texts(css(".errands .who")) == ["Under way since 9:00 AM · Rahima"]
  expect tab.texts(css(".agenda .who")) == ["9:30 AM to 10:30 AM · Karim and Sumon"]
  tab.click("Done: {cattle}")
  expect listed(tab, "finished") == [cattle]
  expect tab.texts(css(".agenda .who")) == ["9:30 AM to 10:30 AM · Rahima and Karim"]
  tab.click("Not done: {cattle}")
  expect listed(tab, "agenda").has(cattle)
}

test "only a task whose turn has come can be started, and it can be stopped again" {
  tab = open_plan()
  expect tab.count(css(".agenda .primary")) == 2
  tab.click("Start: {cattle}")
  tab.click("Stop: {cattle}")
  expect listed(tab, "errands").is_empty() and listed(tab, "agenda")[0] == cattle
}

test "a double click on Done doesn't also finish the task that moves up" {
  // The window is tall enough that nothing scrolls, and the timeline keeps its height.
  tab = open_tab("/")
  tab.resize(1280, 1800)
  go_to(tab, "Plan")
  pressed = tab.bounding_box("Done: {bedding}")
  tab.double_click("Done: {bedding}")
  expect listed(tab, "finished") == [bedding]
  expect tab.bounding_boxes(css(".agenda button")).any(button => button.overlaps(pressed))
}

test "a task that's started later counts from then, and never from minutes that have gone" {
  tab = open_plan("Rising river")
  wait(41m)
  tab.click("Start: {cattle}")
  expect tab.texts(css(".errands .who")) == ["Under way since 9:45 AM · Rahima"]
}
