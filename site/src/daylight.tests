// The page with "Keep to daylight" on. The example family's walk is 40 minutes.
import test_tabs { BrowserTab, css, open_blank_tab, open_tab, wait }
import ./helpers {
  agenda, bedding, big_flood, cattle, daylight_switch, dont_go, enter_forecast, flip_switch, go_to,
  goats, grandmother, headline, in_daylight_at, listed, message, only_in_dark, open_at,
  order_switch, papers, pump, reason, seed, set_hour, slow_rise, straw, take_a_light, when_back,
}

with test_tabs

const no_time_by_day = "Keeping to daylight leaves no time for it."
const otherwise = "This is earlier, to keep to daylight. With that off, you would leave by"
const no_daylight = "No daylight is left before you have to leave, so take a light."

fn reasons(tab: BrowserTab) -> List<Text> { tab.texts(css(".left-out small")) }

fn in_the_dark(tab: BrowserTab) -> List<Text> { tab.texts(css(".step:has(.in-the-dark) strong")) }

test "the button by the note about the dark brings the departure forward to daylight" {
  tab = open_at(15, big_flood)
  expect headline(tab) == "Leave by 1:35 AM tomorrow" and listed(tab, "agenda").size == 8
  expect not reason(tab).contains("daylight")
  tab.click("Turn on “Keep to daylight”")
  if each(false, true) { tab.reload() }
  go_to(tab, "Family")
  expect tab.is_checked(daylight_switch) and tab.count(css(".darkness")) == 0
  expect headline(tab) == "Leave by 6:20 PM today"
  expect reason(tab).ends_with("an hour to spare. {otherwise} 1:35 AM tomorrow.")
  go_to(tab, "Plan")
  expect tab.texts(css(".departure")) == ["Everyone leaves for the shelter by 6:20 PM today"]
  expect listed(tab, "agenda").sorted() == [papers, seed, cattle, goats, grandmother]
  expect listed(tab, "left-out") == [pump, bedding, straw]
  expect reasons(tab) == List<Text>.filled(3, no_time_by_day)
  tab.click(order_switch)
  expect headline(tab) == "Leave now" and listed(tab, "agenda").is_empty()
  expect reason(tab).ends_with("Call 999 if you need rescue.")
}

test "as the light goes, the family leaves together, then at once, and then by the water's time" {
  set_time_limit(120s)
  tab = in_daylight_at(15, big_flood)
  wait(1h + 50m)
  expect tab.texts(css(".agenda .who"))[0] == "4:50 PM to 6:20 PM · Rahima and Karim"
  expect listed(tab, "agenda")[0] == grandmother
  wait(5m)
  expect headline(tab) == "Leave now"
  expect reason(tab).ends_with("ask your neighbors to help. {otherwise} 1:35 AM tomorrow.")
  tab.click("Done: {grandmother}")
  wait(1h + 20m)
  expect headline(tab) == "Leave by 6:20 PM today"
  for minutes in [5, 35] {
    wait(1m * minutes)
    expect headline(tab) == "Leave now"
    expect reason(tab).ends_with(
      "This is the last of the light. Take everyone, and leave the rest. {otherwise} 1:35 AM tomorrow."
    )
  }

  wait(5m)
  expect headline(tab) == "Leave by 1:35 AM tomorrow" and tab.count(css(".darkness")) == 0
  expect reason(tab).ends_with("an hour to spare. {no_daylight}")
  expect listed(tab, "agenda") == [papers, bedding, straw]
  expect listed(tab, "left-out") == [cattle, seed, goats, pump]
  expect reasons(tab) == [dont_go, only_in_dark, only_in_dark, dont_go]
  wait(6h + 35m)
  expect headline(tab) == "Leave now" and reason(tab).ends_with("leave the rest. {no_daylight}")
}

test "the time to leave follows the family's own dawn and dusk" {
  tab = open_at(9, slow_rise)
  expect headline(tab) == "Leave by 4:20 AM Thursday"
  flip_switch(tab)
  expect headline(tab) == "Leave by 6:20 PM Wednesday"
  set_hour(tab, "Dawn", "04:20")
  expect headline(tab) == "Leave by 4:20 AM Thursday"
  expect not tab.has_text(css(".banner"), "dark") and not tab.has_text(css(".banner"), "light")
  set_hour(tab, "Dawn", "04:25")
  set_hour(tab, "Dusk", "18:00")
  expect headline(tab) == "Leave by 5:20 PM Wednesday"
  set_hour(tab, "Dusk", "20:05")
  expect headline(tab) == "Leave by 5:20 PM Wednesday" and tab.value("Dusk") == "18:00"
}

test "daylight goes by the device's clock, even if that changes before the water comes" {
  // New York's clocks go forward on Sunday, March 14. The water allows until 67 h 20 min from now.
  (zone, measured_at) =
    each(("America/New_York", "2027-03-12T04:00"), ("Asia/Kathmandu", "2027-03-12T09:00"))

  open_tab("/").close()
  wait(24h * 11)
  tab = open_blank_tab()
  tab.set_time_zone(zone)
  tab.visit("/")
  enter_forecast(tab, slow_rise, measured_at: measured_at)
  flip_switch(tab)
  expect headline(tab) == "Leave by 6:20 PM Sunday"
}

test "a crew is warned if it won't be back when the family leaves by daylight" {
  tab = open_at(15, big_flood)
  tab.click("Done: {grandmother}")
  wait(1h + 45m)
  tab.click("Start: {cattle}")
  wait(15m)
  expect tab.count(css(".overtaken")) == 0
  flip_switch(tab)
  expect tab.texts(css(".overtaken")) == [
    "Warn Rahima ({cattle}). This won't end in time. They have to be on safe ground by 6:20 PM today. {when_back}",
  ]
  crews = tab.texts(css(".agenda .who"))
  expect not crews.is_empty() and not crews.any(who => who.contains("Rahima"))
}

test "darkness alone doesn't call off a task that's under way" {
  set_time_limit(120s)
  tab = open_at(15, slow_rise)
  tab.click("Done: {grandmother}")
  wait(3h)
  tab.click("Start: {cattle}")
  wait(90m)
  flip_switch(tab)
  expect listed(tab, "errands") == [cattle] and tab.count(css(".overtaken, .recall")) == 0
}

test "the real advice beside a trial says when it's earlier for daylight" {
  tab = in_daylight_at(15, big_flood)
  go_to(tab, "Forecast")
  tab.click("Ordinary rains")
  expect headline(tab) == "You can stay for now" and not reason(tab).contains("daylight")
  expect tab.texts(css(".trial .real, .trial .needed"))
    == ["Going by the real forecast: Leave by 6:20 PM today", "{otherwise} 1:35 AM tomorrow."]
}

test "at night, work at home is planned at once, and trips wait for dawn" {
  tab = in_daylight_at(21, slow_rise)
  expect headline(tab) == "Leave by 4:20 PM Thursday" and not reason(tab).contains("daylight")
  expect agenda(tab) == [
    "{papers}: 9:00 PM to 9:15 PM",
    "{bedding}: 9:00 PM to 9:45 PM",
    "{straw}: 9:00 PM to 10:30 PM",
    "{cattle}: 5:00 AM tomorrow to 7:00 AM tomorrow",
    "{pump}: 5:00 AM tomorrow to 6:00 AM tomorrow",
    "{grandmother}: 6:00 AM tomorrow to 7:30 AM tomorrow",
    "{seed}: 7:30 AM tomorrow to 8:45 AM tomorrow",
    "{goats}: 7:30 AM tomorrow to 8:40 AM tomorrow",
  ]
  expect tab.texts(css(".notes strong")) == ["Next task: {papers}."]
  expect in_the_dark(tab).is_empty() and not message(tab).contains(take_a_light)
}

test "a family that's staying waits for dawn too, and is told when to start" {
  set_time_limit(120s)
  tab = in_daylight_at(21, ["19.25", "19.55", "19.75", "19.7"])
  expect headline(tab) == "You can stay for now"
  expect agenda(tab) == [
    "{cattle}: 5:00 AM tomorrow to 7:00 AM tomorrow",
    "{pump}: 5:00 AM tomorrow to 6:00 AM tomorrow",
  ]
  expect tab.count(css(".agenda .primary")) == 0
  expect tab.texts(css(".notes strong")) == ["Next task: {cattle}, at 5:00 AM tomorrow."]
  wait(8h)
  expect tab.count(css(".agenda .primary")) == 2
  expect tab.texts(css(".notes strong")) == ["Next task: {cattle}."]
}

test "Grandmother goes in the dark, with a light, when daylight is too short for her trip" {
  tab = open_at(21, big_flood, measured_at: "2027-03-01T19:00")
  expect in_the_dark(tab).is_empty() and not message(tab).contains(take_a_light)
  flip_switch(tab)
  expect headline(tab) == "Leave by 5:35 AM tomorrow"
  expect agenda(tab)[0] == "{grandmother}: 9:00 PM to 10:30 PM"
  expect in_the_dark(tab) == [grandmother] and tab.texts(css(".in-the-dark")) == [take_a_light]
  expect message(tab).contains("{grandmother} (Rahima and Karim)\n{take_a_light}\n")
  expect listed(tab, "left-out") == [cattle, seed, goats, pump]
  expect reasons(tab) == List<Text>.filled(4, only_in_dark)
}

test "a trip that fits only in the dark has a button that ticks it, and Grandmother stays by day" {
  tab = in_daylight_at(21, big_flood)
  expect headline(tab) == "Leave by 7:35 AM tomorrow"
  by_day = [
    "{grandmother}: 5:00 AM tomorrow to 6:30 AM tomorrow",
    "{goats}: 5:00 AM tomorrow to 6:10 AM tomorrow",
  ]
  expect listed(tab, "agenda")[..3] == [papers, bedding, straw] and agenda(tab)[3..] == by_day
  expect listed(tab, "left-out") == [cattle, seed, pump]
  expect reasons(tab) == List<Text>.filled(3, only_in_dark)
  tab.click("Can be done in the dark: {cattle}")
  expect agenda(tab)[0] == "{cattle}: 9:00 PM to 11:00 PM" and agenda(tab)[4..] == by_day
  expect in_the_dark(tab) == [cattle] and listed(tab, "left-out") == [seed, pump]
  expect message(tab).contains("{cattle} (Rahima)\n{take_a_light}\n")
  go_to(tab, "Family")
  expect tab.is_checked("Can be done in the dark: {cattle}")
}

test "only a belonging's trip has a tick, which lasts through an edit and a reload" {
  tab = open_at(21, big_flood)
  go_to(tab, "Family")
  expect tab.count(css(".dark-tick")) == 0
  tab.click(daylight_switch)
  expect tab.texts(css(".chore:has(.dark-tick) strong")) == [cattle, seed, goats, pump]
  tick = "Can be done in the dark: {seed}"
  expect not tab.is_checked(tick)
  tab.click(tick)
  tab.click("Change: {seed}")
  tab.type("Minutes, there and back", "80")
  tab.click("Save")
  tab.reload()
  go_to(tab, "Plan")
  expect in_the_dark(tab) == [seed]
  go_to(tab, "Family")
  tab.click(tick)
  go_to(tab, "Plan")
  expect in_the_dark(tab).is_empty()
}

test "what's said about daylight is said in Bangla too" {
  set_time_limit(120s)
  tab = in_daylight_at(15, big_flood)
  tab.click("বাংলা")
  go_to(tab, "পরিকল্পনা")
  expect reason(tab).ends_with("সেটি বন্ধ থাকলে আগামীকাল ১:৩৫ AM-এর মধ্যে রওনা দিতে হতো।")
  expect reasons(tab) == List.filled(3, "দিনের আলোয় চললে এটির সময় থাকে না।")
  wait(4h)
  expect reason(tab).ends_with("তাই সঙ্গে বাতি নিন।")
  expect reasons(tab)[1] == "এটি শুধু অন্ধকারে করার সময় আছে।"
  expect tab.texts(css(".in-the-dark")) == ["এই যাত্রার কিছুটা বা পুরোটা অন্ধকারে পড়বে। সঙ্গে বাতি নিন।"]
}

test "no run of clicks and typing breaks a page that keeps to daylight" {
  set_time_limit(120s)
  tab = in_daylight_at(21, big_flood)
  go_to(tab, each("Plan", "Family"))
  tab.run_random_steps(20)
}
