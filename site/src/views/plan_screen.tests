import test_tabs { BrowserTab, css, open_blank_tab, open_tab, wait }
import ../helpers {
  bedding, big_flood, cattle, dont_go, enter_forecast, forget, go_to, grandmother, headline, listed,
  low_river, one_short, open_at, order_switch, pump, reason, reopen_after, seed, stop_now,
  when_back,
}

with test_tabs

fn open_plan(example: Str = "Big flood") -> BrowserTab {
  tab = open_tab("/")
  tab.click(example)
  go_to(tab, "Plan")
  tab
}

test "the plan says what to move, when, and who does it" {
  tab = open_plan()
  expect listed(tab, "agenda")[..3] == [cattle, pump, grandmother]
  expect tab.texts(css(".agenda .who")) == [
    "9:00 AM to 11:00 AM · Rahima",
    "9:00 AM to 10:00 AM · Karim and Sumon",
    "10:00 AM to 11:30 AM · Karim and Sumon",
    "11:00 AM to 11:15 AM · Rahima",
    "11:30 AM to 12:45 PM · Rahima and Karim",
    "11:30 AM to 12:40 PM · Sumon",
    "12:40 PM to 1:25 PM · Sumon",
    "12:45 PM to 2:15 PM · Rahima",
  ]
  expect tab.texts(css(".agenda small"))[1..3]
    == ["Finish before the field could go under, at 1:00 PM today.", "Finish before you leave."]
  expect tab.texts(css(".departure")) == ["Everyone leaves for the shelter by 7:35 PM today"]
}

test "what there's no time for is listed with the reason" {
  tab = open_plan("Worse than 2019")
  expect listed(tab, "left-out") == [cattle]
  expect tab.texts(css(".left-out small"))
    == ["It takes 2 h, and no time was found for that before 10:30 AM today."]
  wait(90m)
  expect tab.texts(css(".left-out small")) == [dont_go, dont_go]
}

test "nobody is sent to a field that nobody remembers" {
  tab = open_tab("/")
  forget(tab, "field")
  go_to(tab, "Plan")
  expect listed(tab, "left-out") == [cattle, pump]
  expect tab.has_text(css(".left-out"), "Nothing is remembered of the field")
}

test "in ordinary rains there's nothing to move" {
  tab = open_plan("Ordinary rains")
  expect listed(tab, "agenda").is_empty() and listed(tab, "can-wait").size == 8
  expect tab.count(css(".departure")) == 0
}

test "a started task keeps its helper busy, through a reload, until it's done" {
  tab = open_plan("Rising river")
  tab.click("Start: {cattle}")
  wait(30m)
  tab.reload()
  go_to(tab, "Plan")
  expect tab.texts(css(".errands .who")) == ["Under way since 9:00 AM · Rahima"]
  expect tab.texts(css(".agenda .who")) == ["9:30 AM to 10:30 AM · Karim and Sumon"]
  tab.click("Done: {cattle}")
  expect listed(tab, "finished") == [cattle]
  expect tab.texts(css(".agenda .who")) == ["9:30 AM to 10:30 AM · Rahima and Karim"]
  tab.click("Not done: {cattle}")
  expect listed(tab, "agenda").has(cattle)
}

test "only a task whose turn has come can be started, and it can be stopped again" {
  tab = open_plan()
  expect tab.count(css(".agenda .primary")) == 2
  tab.click("Start: {cattle}")
  tab.click("Stop: {cattle}")
  expect listed(tab, "errands").is_empty() and listed(tab, "agenda")[0] == cattle
}

test "a helper is warned when a new forecast overtakes their task" {
  tab = open_plan()
  tab.click("Start: {cattle}")
  expect tab.count(css(".recall")) == 0
  go_to(tab, "Forecast")
  tab.click("Worse than 2019")
  go_to(tab, "Plan")
  expect tab.texts(css(".recall"))
    == ["This won't end in time. They have to be on safe ground by 10:30 AM today."]
}

test "an order replaces the plan with who to take and who to warn" {
  tab = open_plan()
  tab.click("Start: {cattle}")
  tab.click(order_switch)
  expect listed(tab, "agenda").is_empty()
  expect listed(tab, "people") == [grandmother]
  expect tab.texts(css(".recall")) == [stop_now]
}

test "what was done in an earlier flood has to be done again" {
  tab = open_plan()
  tab.click("Done: {cattle}")
  tab.close()
  wait(24h)
  next_day = open_plan()
  expect listed(next_day, "finished") == [cattle]
  next_day.close()
  wait(24h * 30)
  expect listed(open_plan(), "agenda")[0] == cattle
}

// Opens the plan two days later, with a new forecast. That's before the last one has run out.
fn two_days_on(tab: BrowserTab, levels: [Str]) -> BrowserTab {
  tab.close()
  wait(48h)
  later = open_tab("/")
  enter_forecast(later, levels)
  go_to(later, "Plan")
  later
}

test "Grandmother is planned for in a second flood, though the forecasts never had a gap" {
  var tab = open_tab("/")
  enter_forecast(tab, big_flood)
  go_to(tab, "Plan")
  tab.click("Done: {pump}")
  tab.click(each("Done: {grandmother}", "Start: {grandmother}"))
  tab = two_days_on(tab, ["20.68", "20.8", "20", "19"])
  expect listed(tab, "finished").has(pump) and listed(tab, "people").is_empty()
  for _ in 0..3 { tab = two_days_on(tab, low_river) }
  tab = two_days_on(tab, big_flood)
  expect listed(tab, "agenda").has(grandmother) and listed(tab, "agenda").size == 8
}

test "what was ticked off under an example isn't left out of the first real plan" {
  tab = open_plan()
  tab.click("Done: {grandmother}")
  enter_forecast(tab, big_flood)
  go_to(tab, "Plan")
  expect listed(tab, "agenda").has(grandmother)
}

test "a trial after the real forecast has run out doesn't wipe what's been done" {
  tab = open_tab("/")
  enter_forecast(tab, big_flood)
  go_to(tab, "Plan")
  tab.click("Done: {grandmother}")
  tab.close()
  wait(73h)
  later = open_tab("/")
  later.click("Rising river")
  later.click("Go back to the real forecast")
  go_to(later, "Plan")
  expect listed(later, "finished") == [grandmother]
}

test "a double click on Done doesn't also finish the task that moves up" {
  // The window is tall enough that nothing scrolls, and the timeline keeps its height.
  tab = open_tab("/")
  tab.resize(1280, 1800)
  go_to(tab, "Plan")
  pressed = tab.bounding_box("Done: {bedding}")
  tab.double_click("Done: {bedding}")
  expect listed(tab, "finished") == [bedding]
  expect tab.bounding_boxes(css(".agenda button")).any(button => button.overlaps(pressed))
}

test "those who are taking Grandmother aren't brought back into the flood" {
  tab = open_plan()
  tab.click("Done: {pump}")
  tab.click("Start: {grandmother}")
  expect tab.count(css(".recall")) == 0
  tab.click(order_switch)
  expect tab.texts(css(".recall")) == ["Tell them to stay at the shelter, and not to come back."]
}

test "a task that's started later counts from then, and never from minutes that have gone" {
  tab = open_plan("Rising river")
  wait(41m)
  tab.click("Start: {cattle}")
  expect tab.texts(css(".errands .who")) == ["Under way since 9:45 AM · Rahima"]
}

// It's 9:00 AM, and Rahima set out for the cattle at 6:00 AM. The field could go under from 8:00.
fn with_rahima_stranded(without: [Str]) -> BrowserTab {
  tab = open_blank_tab()
  tab.set_time_zone("America/Sao_Paulo")  // The tests start at 6:00 AM there.
  tab.visit("/")
  go_to(tab, "Family")
  for name in without { tab.click("Remove {name}") }
  enter_forecast(tab, big_flood, measured_at: "2027-03-01T04:00")
  go_to(tab, "Plan")
  tab.click("Start: {cattle}")
  wait(3h)
  tab
}

test "a helper who is stranded in the field isn't planned for" {
  tab = with_rahima_stranded([])
  expect headline(tab) == "Leave by 2:35 PM today"
  expect tab.texts(css(".recall")) == [stop_now]
  expect tab.texts(css(".when-back")) == [when_back]
  expect tab.texts(css(".banner .overtaken")) == ["Warn Rahima ({cattle}). {stop_now} {when_back}"]
  expect listed(tab, "agenda")[0] == grandmother
  expect tab.texts(css(".agenda .who"))[0] == "9:00 AM to 10:30 AM · Karim and Sumon"
  expect not tab.texts(css(".agenda .who")).any(who => who.contains("Rahima"))
}

test "a stranded helper doesn't count toward taking Grandmother ahead, until she's back" {
  tab = with_rahima_stranded(["Sumon"])
  expect headline(tab) == "Leave now" and reason(tab).ends_with(one_short)
  tab.click(each("Done: {cattle}", "Stop: {cattle}"))
  expect headline(tab) == "Leave by 2:35 PM today"
  expect listed(tab, "agenda")[0] == grandmother
  expect tab.texts(css(".agenda .who"))[0] == "9:00 AM to 10:30 AM · Rahima and Karim"
}

test "a stranded helper is planned for again when a lower forecast lifts her warning" {
  tab = with_rahima_stranded(["Sumon"])
  enter_forecast(tab, ["19", "19.2", "19.5", "19.9"], measured_at: "2027-03-01T09:00")
  go_to(tab, "Plan")
  expect headline(tab) == "Leave by 4:20 AM Thursday" and tab.count(css(".recall")) == 0
  expect tab.texts(css(".agenda .who"))[0] == "9:05 AM to 10:05 AM · Rahima and Karim"
}

test "a task that needs the stranded helper is left out for lack of helpers" {
  tab = with_rahima_stranded(["Sumon"])
  tab.click("Done: {grandmother}")
  expect listed(tab, "left-out") == [seed, pump]
  expect tab.texts(css(".left-out small"))[0] == "It needs 2 helpers, and you have fewer."
}

test "the pump's step says when the yard could flood, while it's planned, under way and done" {
  note = "The yard could go under from 8:30 AM tomorrow. Put this up high, or take it along."
  tab = open_tab("/")
  enter_forecast(tab, big_flood)
  go_to(tab, "Plan")
  expect tab.texts(css(".agenda .who"))[1] == "9:00 AM to 10:00 AM · Karim and Sumon"
  expect tab.texts(css(".step:nth-child(2) .step-note")) == [note]
    and tab.count(css(".step-note")) == 1
  tab.click("Start: {pump}")
  expect tab.texts(css(".errands .step-note")) == [note]
  tab.click("Done: {pump}")
  expect tab.texts(css(".finished .step-note")) == [note]
}

test "the pump has no note if the yard should stay dry, or if it isn't going there" {
  tab = open_tab("/")
  enter_forecast(tab, ["19.25", "19.55", "19.75", "19.7"])
  go_to(tab, "Plan")
  expect listed(tab, "agenda").has(pump) and tab.count(css(".step-note")) == 0
  enter_forecast(tab, ["19.7", "20.2", "20.68", "20.8"])
  go_to(tab, "Plan")
  expect listed(tab, "left-out").has(pump) and tab.count(css(".step-note")) == 0
}

test "a crew that's on time is counted on until the clock reaches its task's end" {
  // The field could go under at 7:00 PM, just as the pump is due to be in.
  first = reopen_after(open_at(15, big_flood), 3h)
  first.click("Start: {pump}")
  tab = reopen_after(first, 55m)
  for _ in 56..=59 {
    wait(1m)
    expect headline(tab) == "Leave by 1:35 AM tomorrow" and listed(tab, "agenda").has(grandmother)
    expect tab.count(css(".overtaken, .recall")) == 0

    // Its next task can't be started until it's back.
    expect tab.texts(css(".agenda .step:has(.primary) .who")).all(who => who.ends_with("· Sumon"))
  }

  wait(1m)
  expect headline(tab) == "Leave now" and reason(tab).ends_with(one_short)
  expect tab.texts(css(".recall")) == [stop_now]
  tab.click("Done: {pump}")
  expect headline(tab) == "Leave by 1:35 AM tomorrow" and tab.count(css(".overtaken")) == 0
}

test "an order warns a crew even in its task's last minutes" {
  first = reopen_after(open_at(15, big_flood), 3h)
  first.click("Start: {pump}")
  tab = reopen_after(first, 58m)
  tab.click(order_switch)
  expect tab.texts(css(".recall")) == [stop_now]
}
