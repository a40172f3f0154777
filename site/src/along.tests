// The page with belongings that are ticked "Goes with us". The example family's walk is 40 minutes.
import test_tabs { css, wait }
import ./helpers {
  agenda, all_listed, answer, bedding, big_flood, cattle, dont_go, enter_forecast, field_too_soon,
  flip_switch, forget, go_to, goats, grandmother, headline, in_daylight_at, listed, low_river,
  message, open_at, order_switch, papers, pump, reason, reopen_after, seed, straw, take_them, tick,
  ticked,
}

with test_tabs

const field_flood = ["19.25", "19.55", "19.75", "19.7"]
const no_hour_to_spare = "The field could go under less than an hour after you reach the shelter, so this can't go with you."

test "only a belonging that's bound for the shelter has the tick, which starts off" {
  tab = in_daylight_at(15, big_flood)
  expect ticked(tab).is_empty()
  expect tab.texts(css(".chore:has(.along-tick) strong")) == [cattle, seed, goats]
}

test "the tick lasts through an edit, a reload and the next flood, until it's pressed again" {
  set_time_limit(120s)
  tab = in_daylight_at(15, big_flood)
  tick(tab, [seed, goats])
  go_to(tab, "Family")
  tab.click("Change: {seed}")
  tab.type("Minutes, there and back", "80")
  tab.click("Save")
  tab.reload()
  enter_forecast(tab, low_river)
  enter_forecast(tab, big_flood)
  expect ticked(tab) == [seed, goats]
  tick(tab, [seed])
  expect ticked(tab) == [goats]
}

test "what goes with the family leaves time for the rest, and the time to leave stands" {
  tab = in_daylight_at(15, big_flood)
  expect headline(tab) == "Leave by 6:20 PM today" and not tab.is_visible("Take with you")
  expect listed(tab, "left-out") == [pump, bedding, straw]
  tick(tab, [seed])
  expect listed(tab, "left-out") == [straw] and listed(tab, "along") == [seed]
  tick(tab, [goats])
  if each(false, true) { tab.reload() }
  go_to(tab, "Plan")
  expect headline(tab) == "Leave by 6:20 PM today" and listed(tab, "left-out").is_empty()
  expect listed(tab, "agenda").sorted() == [papers, pump, cattle, bedding, straw, grandmother]
  expect tab.texts(css(".departure + .along h3")) == ["Take with you"]
  expect listed(tab, "along") == [seed, goats]
  expect message(tab).lines().filter(line => line.contains(seed) or line.contains(goats)).size == 2
  expect message(tab)
    .contains("Everyone leaves by 6:20 PM Mar 1.\nTake with you: {seed}\nTake with you: {goats}\n")
  flip_switch(tab)
  expect headline(tab) == "Leave by 1:35 AM tomorrow" and listed(tab, "along") == [seed, goats]
}

test "the printed plan names what goes with the family, in the family's order" {
  tab = in_daylight_at(15, big_flood)
  tick(tab, [goats, seed])
  tab.set_printing(true)
  expect tab.is_visible("Take with you") and listed(tab, "along") == [seed, goats]
}

test "the tick changes nothing for a family that's staying" {
  tab = in_daylight_at(15, field_flood)
  before = tab.screen()
  tick(tab, [cattle, seed, goats])
  expect headline(tab) == "You can stay for now" and not tab.is_visible("Take with you")
  expect listed(tab, "can-wait") == [grandmother, seed, papers, goats, bedding, straw]
  expect tab.screen() == before
}

test "what goes with the family needs no daylight, and isn't counted as left out" {
  tab = in_daylight_at(21, big_flood)
  expect tab.texts(css(".notes strong"))[1] == "There's no safe time for 3 tasks."
  tick(tab, [seed])
  expect headline(tab) == "Leave by 7:35 AM tomorrow" and listed(tab, "along") == [seed]
  expect tab.texts(css(".notes strong"))[1] == "There's no safe time for 2 tasks."
  expect agenda(tab)[3..] == [
    "{grandmother}: 5:00 AM tomorrow to 6:30 AM tomorrow",
    "{goats}: 5:00 AM tomorrow to 6:10 AM tomorrow",
  ]
}

test "a ticked task goes with the family only while it's waiting" {
  // With the cattle and the papers out of the way, the plan gives Sumon the goats at once.
  tab = in_daylight_at(15, big_flood)
  for name in [cattle, papers] {
    tab.click("Done: {name}")
    wait(1s)
  }

  tab.click("Start: {goats}")
  before = tab.screen()
  tick(tab, [goats])
  expect tab.texts(css(".errands .who")) == ["Under way since 3:00 PM · Sumon"]
  expect tab.texts(css(".agenda .who")).first_where(who => who.contains("Sumon")) is some(next)
    and next.starts_with("4:10 PM")
  expect tab.screen() == before
  tab.click("Stop: {goats}")
  expect listed(tab, "along") == [goats] and listed(tab, "errands").is_empty()
  tab.click("Done: {goats}")
  expect listed(tab, "along").is_empty() and listed(tab, "finished") == [cattle, papers, goats]
  tab.click("Not done: {goats}")
  expect listed(tab, "along") == [goats] and listed(tab, "finished") == [cattle, papers]
}

test "a ticked task that's changed to one within the house is planned as any other is" {
  tab = in_daylight_at(15, big_flood)
  tick(tab, [seed])
  go_to(tab, "Family")
  tab.click("Change: {seed}")
  tab.type("Where?", "In the house")
  tab.click("Save")
  expect tab.texts(css(".chore:has(.along-tick) strong")) == [cattle, goats]
  go_to(tab, "Plan")
  expect listed(tab, "agenda").has(seed) and not tab.is_visible("Take with you")
}

test "a family that has to leave now still takes what goes with it, after its people" {
  set_time_limit(120s)
  tab = in_daylight_at(15, big_flood)
  tick(tab, [seed, goats])
  wait(1h + 55m)
  expect headline(tab) == "Leave now" and all_listed(tab) == [grandmother, seed, goats]
  expect tab.texts(css(".asides h2")) == ["People to take with you", "Take with you"]
  expect not reason(tab).contains("the rest")
  tab.click("Done: {grandmother}")
  wait(1h + 25m)
  expect headline(tab) == "Leave now" and listed(tab, "along") == [seed, goats]
  expect reason(tab).contains("This is the last of the light. {take_them}")
  expect not reason(tab).contains("the rest")
  wait(40m)
  expect headline(tab) == "Leave by 1:35 AM tomorrow"
  expect listed(tab, "agenda") == [papers, bedding, straw] and listed(tab, "along") == [seed, goats]
  wait(6h + 35m)
  expect headline(tab) == "Leave now" and listed(tab, "along") == [seed, goats]
  expect reason(tab).contains("That leaves time only for the walk. {take_them}")
  expect not reason(tab).contains("the rest")

  // Once nothing is left to take along, the advice is as it was.
  for name in [goats, seed] {
    tab.click("Done: {name}")
    wait(1s)
  }

  expect reason(tab).contains("only for the walk. Take everyone, and leave the rest.")
}

test "with an order, or a path that may be under water, only people are listed" {
  tab = in_daylight_at(15, big_flood)
  tick(tab, [seed, goats])
  tab.click(order_switch)
  expect headline(tab) == "Leave now" and all_listed(tab) == [grandmother]
  expect reason(tab).contains("and leave the rest.")
  tab.click(order_switch)
  enter_forecast(tab, ["19.9", "20.2", "20.68", "20.8"])
  go_to(tab, "Plan")
  expect reason(tab).starts_with("Your path may be under water already.")
  expect all_listed(tab) == [grandmother]
}

test "when no safe time can be given, only people are listed" {
  tab = in_daylight_at(15, big_flood)
  tick(tab, [seed, goats])
  forget(tab, "floor")
  go_to(tab, "Plan")
  expect headline(tab) == "No safe time can be given yet" and all_listed(tab) == [grandmother]
}

test "the cattle go with the family only if the field is dry until after it reaches the shelter" {
  // The field could go under at 8:00 PM, just an hour after a family that leaves at 6:20 PM
  // arrives.
  tab = in_daylight_at(16, big_flood)
  tick(tab, [cattle, seed])
  expect listed(tab, "along") == [cattle, seed] and tab.count(css(".cut-off")) == 0
  flip_switch(tab)
  expect headline(tab) == "Leave by 2:35 AM tomorrow" and listed(tab, "along") == [seed]
  expect agenda(tab)[0] == "{cattle}: 4:00 PM to 6:00 PM"
  expect tab.texts(css(".agenda .cut-off")) == [field_too_soon]
  go_to(tab, "Family")
  expect tab.texts(css(".chore:has(.cut-off) strong")) == [cattle]
  go_to(tab, "Plan")
  wait(4h)
  expect listed(tab, "left-out") == [cattle, pump] and listed(tab, "along") == [seed]
  expect tab.texts(css(".left-out small"))[0] == dont_go
}

test "the cattle keep their trip if the field could go under within an hour of the family's arrival" {
  // The family would arrive at 7:00 PM, and the field could go under then, or at 7:45.
  (minutes, measured_at) = each((0, "2027-03-01T15:00"), (45, "2027-03-01T15:45"))
  tab = reopen_after(in_daylight_at(15, big_flood), 1m * minutes)
  enter_forecast(tab, big_flood, measured_at: measured_at)
  go_to(tab, "Plan")
  if minutes > 0 { tab.click("Done: {grandmother}") }
  unticked = agenda(tab)
  tick(tab, [cattle])
  expect headline(tab) == "Leave by 6:20 PM today" and not tab.is_visible("Take with you")
  expect agenda(tab) == unticked and listed(tab, "agenda").has(cattle)
  expect minutes > 0 or listed(tab, "agenda").sorted() == [papers, seed, cattle, goats, grandmother]
  expect tab.texts(css(".agenda .cut-off")) == [no_hour_to_spare]
}

test "cattle that go along have an hour to spare, and say when the field could go under" {
  tab = in_daylight_at(16, big_flood)
  tick(tab, [cattle, seed])
  tab.click("Done: {grandmother}")
  note = "The field could go under from 8:00 PM"
  expect headline(tab) == "Leave by 6:20 PM today" and listed(tab, "along") == [cattle, seed]
  expect tab.texts(css(".along .step-note")) == ["{note} today."]
  expect message(tab).contains("Take with you: {cattle}\n{note} Mar 1.\nTake with you: {seed}\nIf")
  var later = reopen_after(tab, 2h)
  for _ in 0..2 {
    later = reopen_after(later, 25m)
    expect headline(later) == "Leave now" and listed(later, "along") == [cattle, seed]
    expect later.texts(css(".along .step-note")) == ["{note} today."]
  }
}

test "cattle in a field that should stay dry go along with no note" {
  tab = open_at(15, big_flood)
  forget(tab, "field")
  answer(tab, "2019", "field", "dry")
  tick(tab, [cattle])
  expect headline(tab) == "Leave by 1:35 AM tomorrow" and listed(tab, "along") == [cattle]
  expect tab.count(css(".along .step-note")) == 0
  expect message(tab)
    .ends_with("\nTake with you: {cattle}\nIf there's an official order, leave at once.")
}

test "a family that's leaving now isn't sent to a field that's about to flood" {
  set_time_limit(120s)
  tab = in_daylight_at(15, big_flood)
  tick(tab, [cattle])
  tab.click("Done: {grandmother}")
  wait(3h + 20m)
  expect headline(tab) == "Leave now" and listed(tab, "along") == [cattle]
  wait(5m)
  expect listed(tab, "along").is_empty() and listed(tab, "left-out") == [cattle]
  expect tab.texts(css(".cut-off")) == [field_too_soon] and not reason(tab).contains(take_them)
}

test "what's said about going with the family is said in Bangla too" {
  set_time_limit(120s)
  tab = in_daylight_at(15, big_flood)
  tick(tab, [cattle, seed])
  tab.click("বাংলা")
  go_to(tab, "পরিবার")
  expect tab.is_checked("আমাদের সঙ্গে যাবে: {seed}")
  expect tab.texts(css(".along-tick")) == List.filled(3, "আমাদের সঙ্গে যাবে")
  go_to(tab, "পরিকল্পনা")
  expect tab.texts(css(".along h3")) == ["সঙ্গে নিন"]
  expect tab.has_text(css(".cut-off"), "পৌঁছানোর এক ঘণ্টার মধ্যেই জমি ডুবতে পারে")
  tab.click("মেসেজের জন্য কপি করুন")
  expect tab.copied() is some(text) and text.contains("\nসঙ্গে নিন: {seed}\n")
  wait(3h + 20m)
  expect tab.texts(css(".along .step-note")) == ["জমি আজ ৭:০০ PM থেকে ডুবতে পারে।"]
  wait(5m)
  expect reason(tab).contains("‘সঙ্গে নিন’ তালিকায় যা আছে তা নিন।")
  expect tab.texts(css(".cut-off"))
    == ["আপনারা আশ্রয়কেন্দ্রে পৌঁছানোর আগেই জমি ডুবতে পারে, তাই এটি সঙ্গে নেওয়া যাবে না।"]
}
