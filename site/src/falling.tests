// The page when the river falls, or falls and rises again. The example family's field could go
// under above 19.60 m, and its path above 19.85 m.
import test_tabs { BrowserTab, css, wait }
import ./helpers {
  cattle, dont_go, dont_wade, go_to, headline, listed, open_at, order_switch, outlooks, path_under,
  pump, reason, reopen_after,
}

with test_tabs

const falling = ["19.9", "19.4", "19", "18.6"]
const stays_dry = "Should stay dry"

fn to_check(tab: BrowserTab) -> List<Text> {
  go_to(tab, "Forecast")
  tab.texts(css(".places li:has(.drained) h3"))
}

test "once the water has gone the family can stay, and is told to check that it has drained" {
  monday = reopen_after(open_at(9, falling), 2h)
  expect headline(monday) == "Leave now" and reason(monday) == path_under
  expect to_check(monday).is_empty()
  tuesday = reopen_after(monday, 22h)
  expect headline(tuesday) == "You can stay for now"
  expect outlooks(tuesday) == List<Text>.filled(4, stays_dry)
  expect to_check(tuesday) == ["Low field", "Path"]
  expect tuesday.texts(css(".at-path .drained"))
    == ["It may have been under water. Check that it has drained."]
  tuesday.click(order_switch)
  expect not reason(tuesday).contains(dont_wade)
  tuesday.click(order_switch)
  friday = reopen_after(tuesday, 72h)
  expect headline(friday) == "This forecast has run out"
  expect outlooks(friday) == List.filled(4, "Needs a new forecast")
}

test "water has gone from the very minute when the river is off a place" {
  tab = reopen_after(open_at(9, falling), 2h + 23m)
  expect headline(tab) == "Leave now" and reason(tab) == path_under
  wait(1m)
  expect headline(tab) == "You can stay for now" and listed(tab, "left-out") == [cattle, pump]
  expect tab.texts(css(".left-out small")) == [dont_go, dont_go]
  expect to_check(tab) == ["Path"] and outlooks(tab)[0] == "May be under water now"
}

test "water that's there when the forecast ends still counts afterwards" {
  friday = reopen_after(open_at(9, ["19", "19.3", "19.6", "19.95"]), 96h)
  expect headline(friday) == "Leave now" and reason(friday) == path_under
  expect to_check(friday).is_empty()
}

test "a field that has drained is planned for until it floods again" {
  tab = open_at(15, ["19.65", "19.3", "19.4", "19.8"], measured_at: "2027-02-28T15:00")
  expect headline(tab) == "You can stay for now" and listed(tab, "agenda") == [cattle, pump]
  expect outlooks(tab) == ["3:00 AM Wednesday", stays_dry, stays_dry, stays_dry]
  expect tab.texts(css(".places small")) == ["Perhaps not until 6:30 AM Wednesday"]
  expect to_check(tab) == ["Low field"]
}

test "between two crests, the family is given a time to leave before the second" {
  tab = open_at(15, ["19.9", "19.5", "19.9", "20.3"], measured_at: "2027-02-28T15:00")
  expect headline(tab) == "Leave by 10:20 AM tomorrow" and listed(tab, "agenda").size == 8
  expect outlooks(tab)[..2] == ["9:00 PM today", "12:00 PM tomorrow"]
  expect to_check(tab) == ["Low field", "Path"]

  // The field's highest ground, 19.66 m, was under water on Sunday too.
  expect tab.texts(css(".places .at-field small")) == ["Perhaps not until 12:30 AM tomorrow"]
}

test "a place says to check that it has drained in Bangla too" {
  tab = reopen_after(open_at(9, falling), 24h)
  tab.click("বাংলা")
  expect tab.texts(css(".at-path .drained")) == ["এটি হয়তো ডুবেছিল। পানি নেমেছে কি না দেখে নিন।"]
}
