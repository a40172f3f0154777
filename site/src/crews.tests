// Crews that are out on a task: who is warned, and who can still be counted on.
import test_tabs { BrowserTab, css, open_blank_tab, open_tab, wait }
import ./helpers {
  big_flood, cattle, enter_forecast, go_to, grandmother, headline, listed, one_short, open_at,
  open_plan, order_switch, pump, reason, reopen_after, seed, stop_now, when_back,
}

with test_tabs

fn warnings(tab: BrowserTab) -> List<Text> { tab.texts(css(".banner .overtaken")) }

test "the advice warns of a task that's overtaken, on every screen, until it's stopped" {
  tab = open_tab("/")
  go_to(tab, "Plan")
  tab.click("Start: {cattle}")
  tab.click("Start: {pump}")
  expect warnings(tab).is_empty()
  go_to(tab, "Forecast")
  tab.click("Worse than 2019")
  for screen in ["Forecast", "Memories", "Family", "Plan"] {
    go_to(tab, screen)
    expect warnings(tab) == [
      "Warn Rahima ({cattle}). This won't end in time. They have to be on safe ground by 10:30 AM today. {when_back}",
    ]
  }

  tab.click("Stop: {cattle}")
  expect warnings(tab).is_empty()
  tab.click(order_switch)
  expect warnings(tab) == ["Warn Karim and Sumon ({pump}). {stop_now} {when_back}"]
}

test "a helper is warned when a new forecast overtakes their task" {
  tab = open_plan()
  tab.click("Start: {cattle}")
  expect tab.count(css(".recall")) == 0
  go_to(tab, "Forecast")
  tab.click("Worse than 2019")
  go_to(tab, "Plan")
  expect tab.texts(css(".recall"))
    == ["This won't end in time. They have to be on safe ground by 10:30 AM today."]
}

test "a crew in the field is still warned after its task or the list of helpers is edited" {
  tab = open_tab("/")
  go_to(tab, "Plan")
  tab.click("Start: {pump}")
  go_to(tab, "Family")
  tab.click("Change: {pump}")
  tab.type("Helpers needed at once", "3")
  tab.click("Save")
  tab.click(order_switch)
  stop = "({pump}). {stop_now} {when_back}"
  expect warnings(tab) == ["Warn Karim and Sumon {stop}"]
  tab.click("Remove Karim")
  expect warnings(tab) == ["Warn Sumon {stop}"]
}

test "a family that can stay is still warned about a crew that's late in the field" {
  // The field is cut after 30 hours.
  tab = open_tab("/")
  tab.click("Rising river")
  go_to(tab, "Plan")
  tab.click("Start: {cattle}")
  tab.close()
  wait(30h - 10m)
  later = open_tab("/")
  expect warnings(later).is_empty()
  wait(10m)
  expect headline(later) == "You can stay for now"
  expect warnings(later) == ["Warn Rahima ({cattle}). {stop_now} {when_back}"]
}

test "a crew that's still out when a forecast ends isn't forgotten by the next one" {
  // The field is cut a little over two hours before this forecast ends.
  tab = open_tab("/")
  enter_forecast(tab, ["19", "19", "19", "19.66"])
  tab.close()
  wait(67h)
  later = open_tab("/")
  go_to(later, "Plan")
  later.click("Start: {cattle}")
  wait(5h + 15m)
  enter_forecast(later, ["19.7", "19.7", "19.7", "19.7"])
  expect warnings(later) == ["Warn Rahima ({cattle}). {stop_now} {when_back}"]
}

test "those who are taking Grandmother aren't brought back into the flood" {
  tab = open_plan()
  tab.click("Done: {pump}")
  tab.click("Start: {grandmother}")
  expect tab.count(css(".recall")) == 0
  tab.click(order_switch)
  expect tab.texts(css(".recall")) == ["Tell them to stay at the shelter, and not to come back."]
}

// It's 9:00 AM, and Rahima set out for the cattle at 6:00 AM. The field could go under from 8:00.
fn with_rahima_stranded(without: [Str]) -> BrowserTab {
  tab = open_blank_tab()
  tab.set_time_zone("America/Sao_Paulo")  // The tests start at 6:00 AM there.
  tab.visit("/")
  go_to(tab, "Family")
  for name in without { tab.click("Remove {name}") }
  enter_forecast(tab, big_flood, measured_at: "2027-03-01T04:00")
  go_to(tab, "Plan")
  tab.click("Start: {cattle}")
  wait(3h)
  tab
}

test "a helper who is stranded in the field isn't planned for" {
  tab = with_rahima_stranded([])
  expect headline(tab) == "Leave by 2:35 PM today"
  expect tab.texts(css(".recall")) == [stop_now]
  expect tab.texts(css(".when-back")) == [when_back]
  expect tab.texts(css(".banner .overtaken")) == ["Warn Rahima ({cattle}). {stop_now} {when_back}"]
  expect listed(tab, "agenda")[0] == grandmother
  expect tab.texts(css(".agenda .who"))[0] == "9:00 AM to 10:30 AM · Karim and Sumon"
  expect not tab.texts(css(".agenda .who")).any(who => who.contains("Rahima"))
}

test "a stranded helper doesn't count toward taking Grandmother ahead, until she's back" {
  tab = with_rahima_stranded(["Sumon"])
  expect headline(tab) == "Leave now" and reason(tab).ends_with(one_short)
  tab.click(each("Done: {cattle}", "Stop: {cattle}"))
  expect headline(tab) == "Leave by 2:35 PM today"
  expect listed(tab, "agenda")[0] == grandmother
  expect tab.texts(css(".agenda .who"))[0] == "9:00 AM to 10:30 AM · Rahima and Karim"
}

test "a stranded helper is planned for again when a lower forecast lifts her warning" {
  tab = with_rahima_stranded(["Sumon"])
  enter_forecast(tab, ["19", "19.2", "19.5", "19.9"], measured_at: "2027-03-01T09:00")
  go_to(tab, "Plan")
  expect headline(tab) == "Leave by 4:20 AM Thursday" and tab.count(css(".recall")) == 0
  expect tab.texts(css(".agenda .who"))[0] == "9:05 AM to 10:05 AM · Rahima and Karim"
}

test "a task that needs the stranded helper is left out for lack of helpers" {
  tab = with_rahima_stranded(["Sumon"])
  tab.click("Done: {grandmother}")
  expect listed(tab, "left-out") == [seed, pump]
  expect tab.texts(css(".left-out small"))[0] == "It needs 2 helpers, and you have fewer."
}

test "a crew that's on time is counted on until the clock reaches its task's end" {
  // The field could go under at 7:00 PM, just as the pump is due to be in.
  first = reopen_after(open_at(15, big_flood), 3h)
  first.click("Start: {pump}")
  tab = reopen_after(first, 55m)
  for _ in 56..=59 {
    wait(1m)
    expect headline(tab) == "Leave by 1:35 AM tomorrow" and listed(tab, "agenda").has(grandmother)
    expect tab.count(css(".overtaken, .recall")) == 0

    // Its next task can't be started until it's back.
    expect tab.texts(css(".agenda .step:has(.primary) .who")).all(who => who.ends_with("· Sumon"))
  }

  wait(1m)
  expect headline(tab) == "Leave now" and reason(tab).ends_with(one_short)
  expect tab.texts(css(".recall")) == [stop_now]
  tab.click("Done: {pump}")
  expect headline(tab) == "Leave by 1:35 AM tomorrow" and tab.count(css(".overtaken")) == 0
}

test "an order warns a crew even in its task's last minutes" {
  first = reopen_after(open_at(15, big_flood), 3h)
  first.click("Start: {pump}")
  tab = reopen_after(first, 58m)
  tab.click(order_switch)
  expect tab.texts(css(".recall")) == [stop_now]
}
