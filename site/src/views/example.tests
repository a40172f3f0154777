import test_tabs { BrowserTab, css, open_tab, wait }
import ../helpers {
  answer, big_flood, cattle, dont_wade, enter_forecast, go_to, goats, headline, message, open_at,
  open_own_home, order_switch, path_under, reason, reopen_after, stop_now, when_back,
}
import ../rules/sample { Scenario }

with test_tabs

test "a family goes from a blank page to a plan of its own" {
  tab = open_own_home()
  expect headline(tab) == "No safe time can be given yet"

  // The lowest grounds are 19.74 m for the path, 20.19 m for the yard and 20.84 m for the floor.
  answer(tab, "2017", "path", "waist")
  answer(tab, "2017", "yard", "knee")
  answer(tab, "2017", "floor", "dry")
  expect tab.has_text(css(".example"), "The forecast is still an example.")
  enter_forecast(tab, ["19.5", "19.98", "20.1", "20"])
  expect tab.texts(css(".example"))
    == ["This advice follows the forecast that you entered for 9:00 AM today."]
  expect headline(tab) == "Leave by 7:30 PM today"
  go_to(tab, "Family")
  tab.click(goats)
  tab.click("Save")
  tab.reload()
  go_to(tab, "Plan")
  expect tab.texts(css(".agenda .who")) == ["9:00 AM to 10:10 AM · Me"]
  tab.click("Copy as a message")
  expect tab.copied() is some(message)
    and message.lines()[1].starts_with("9:00 AM Mar 1: Move the goats")
}

test "erasing a family's answers asks first, and doesn't lift an order" {
  tab = open_own_home()
  tab.click(order_switch)
  tab.click("Erase my answers and show the example")
  tab.click("Cancel")
  expect not tab.is_visible("Start with your own home")
  tab.click("Erase my answers and show the example")
  tab.click("Erase")
  expect tab.is_visible("Start with your own home") and headline(tab) == "Leave now"
}

test "a real forecast outlasts the family, but the example family's message is still an example" {
  tab = open_at(15, big_flood)
  tab.click("Start with your own home")
  enter_forecast(tab, ["19.55", "20.27", "20.75", "21.25"])
  tab.click("Erase my answers and show the example")
  tab.click("Erase")
  expect headline(tab) == "Leave by 11:20 PM today"
  expect tab.is_visible("At the gauge") and tab.count(css(".made-up")) == 0
  go_to(tab, "Plan")
  expect message(tab).lines()[1] == "This is only an example. Don't act on it."
}

test "trying other levels is flagged, and doesn't lose the real forecast" {
  tab = open_tab("/")
  enter_forecast(tab, ["19.61", "19.85", "20.09", "20"])
  tab.click("Ordinary rains")
  tab.type("9:00 AM tomorrow", "18")
  tab.press("enter")
  tab.reload()
  expect headline(tab) == "You can stay for now"
    and tab.has_text(css(".trial"), "don't act on this")
  tab.click(order_switch)
  expect tab.has_text(css(".trial"), "are a trial") and not tab.screen().contains("don't act")
  tab.click(order_switch)
  tab.click("Go back to the real forecast")
  expect headline(tab) == "Leave by 7:20 AM tomorrow" and tab.count(css(".trial")) == 0
}

test "a calm trial that's left on doesn't hide that it's time to go, or a crew in the water" {
  tab = open_tab("/")
  enter_forecast(tab, big_flood)
  go_to(tab, "Plan")
  tab.click("Start: {cattle}")
  go_to(tab, "Forecast")
  tab.click("Ordinary rains")
  tab.close()
  wait(13h)
  later = open_tab("/")
  expect later.texts(css(".trial .real")) == ["Going by the real forecast: Leave now"]
  expect later.texts(css(".trial .overtaken")) == ["Warn Rahima ({cattle}). {stop_now} {when_back}"]
}

test "beside a trial, the real forecast still says when a new one is needed" {
  tab = open_tab("/")
  enter_forecast(tab, ["19", "19", "19", "19"], measured_at: "2027-02-26T10:45")
  tab.click("Rising river")
  expect tab.texts(css(".trial .needed")) == ["Get a new forecast by 9:05 AM today."]
  wait(5m)
  expect tab.texts(css(".trial .real"))
    == ["Going by the real forecast: This forecast is about to run out"]
  expect tab.texts(css(".trial .needed"))
    == ["It ends at 10:45 AM today. Enter a new one to know whether it's safe to stay."]
}

// It's 6:00 AM on Tuesday, and the big flood has been on the path since 3:15.
fn with_path_flooded() -> BrowserTab {
  tab = reopen_after(open_at(15, big_flood), 15h)
  go_to(tab, "Forecast")
  tab
}

test "with an order, a trial is still called one, and the real forecast's warning is given" {
  tab = with_path_flooded()
  for control in each(["Ordinary rains", order_switch], [order_switch, "Ordinary rains"]) {
    tab.click(control)
  }

  if each(false, true) { tab.reload() }
  expect headline(tab) == "Leave now"
  expect reason(tab).starts_with("An official evacuation order overrides any plan.")
  expect reason(tab).ends_with(path_under)
  expect tab.texts(css(".trial p"))
    == ["These levels are a trial, and not the real forecast. The order to leave still stands."]
  expect tab.texts(css(".made-up")) == ["Trial levels", "Trial levels"]
  tab.click("Go back to the real forecast")
  expect tab.texts(css(".places .at-path strong")) == ["May be under water now"]
  expect reason(tab).ends_with(path_under) and tab.count(css(".trial, .made-up")) == 0
}

test "beside a trial, the real forecast warns of moving water" {
  tab = with_path_flooded()
  tab.click("Ordinary rains")
  expect tab.texts(css(".trial .real, .trial .needed")).join(" ")
    == "Going by the real forecast: Leave now {path_under}"
}

test "with an order, a family that has entered no forecast is told that the levels are an example" {
  tab = if each(false, true) { open_own_home() } else { open_tab("/") }
  go_to(tab, "Forecast")
  tab.click(order_switch)
  expect tab.texts(css(".trial p"))
    == ["The forecast's levels are only an example. The order to leave still stands."]
  expect tab.texts(css(".made-up")) == ["Example levels", "Example levels"]
}

test "made-up levels are called so in Bangla too" {
  tab = with_path_flooded()
  tab.click("Ordinary rains")
  tab.click(order_switch)
  tab.click("বাংলা")
  expect tab.has_text(css(".trial"), "আসল পূর্বাভাস নয়। সরে যাওয়ার নির্দেশ বহাল আছে।")
  expect tab.texts(css(".made-up")) == List.filled(2, "পরীক্ষামূলক উচ্চতা")
  expect reason(tab).contains("আপনার পথ হয়তো এর মধ্যেই ডুবে গেছে। স্রোতের পানিতে হাঁটবেন না।")
}

type Level = Int where 1900 <= it <= 2100
type Hours = Int where 0 <= it <= 80
type Trial = example(Scenario) | level(Level)

table button_for(scenario: Scenario) -> Str {
  :ordinary => "Ordinary rains"
  :rising   => "Rising river"
  :big      => "Big flood"
  :severe   => "Worse than 2019"
}

fn in_meters(level: Level) -> Text { "{level / 100}.{(level % 100).zero_pad(2)}" }

test "no trial hides what the real forecast says" (real: [Level; 4], trial: Trial, hours: Hours) {
  tab = open_tab("/")
  go_to(tab, "Plan")
  tab.click("Start: {cattle}")
  levels = real.map(level => in_meters(level))
  enter_forecast(tab, levels.map(level => level[..]))
  match trial {
    :example(scenario) => tab.click(button_for(scenario))
    :level(level) => {
      tab.type("9:00 AM tomorrow", in_meters(level))
      tab.press("enter")
    }
  }

  tab.close()
  wait(1h * hours)
  later = open_tab("/")
  if not later.is_visible("Go back to the real forecast") { return }
  (advice, warnings) = (later.texts(css(".trial .real")), later.texts(css(".trial .overtaken")))
  later.click("Go back to the real forecast")
  expect advice == ["Going by the real forecast: {headline(later)}"]
  expect warnings == later.texts(css(".banner .overtaken"))
}

test "made-up levels are always called so, and only the real ones warn of water under an order" (
  real: [Level; 4]?,
  trial: Scenario?,
  hours: Hours,
  is_ordered: Bool,
) {
  set_time_limit(120s)
  var tab = open_tab("/")
  if real is some(levels) {
    written = levels.map(level => in_meters(level))
    enter_forecast(tab, written.map(level => level[..]))
  }

  tab = reopen_after(tab, 1h * hours)
  must_warn = real is not none and reason(tab).contains(dont_wade)
  go_to(tab, "Forecast")
  if trial is some(scenario) { tab.click(button_for(scenario)) }
  if is_ordered { tab.click(order_switch) }

  is_real = real is some(levels) and (trial is none or (hours == 0 and trial?.levels == levels))
  is_trial = real is not none and not is_real
  for screen in ["Forecast", "Plan"] {
    go_to(tab, screen)
    notice = tab.texts(css(".trial")).join("")
    expect notice.contains("an example") == (real is none)
    expect (notice.contains("a trial") or notice.contains("trying out")) == is_trial
    expect tab.is_visible("Go back to the real forecast") == is_trial
    if is_ordered {
      expect headline(tab) == "Leave now" and reason(tab).contains(dont_wade) == must_warn
      expect not ["on't act", "rely on", "can stay"].any(doubt => tab.screen().contains(doubt))
    } else if is_trial {
      expect notice.contains(dont_wade) == must_warn
    }
  }
}

test "answers that were written over the example's aren't erased without asking" {
  tab = open_tab("/")
  go_to(tab, "Memories")
  answer(tab, "2004", "path", "ankle")
  tab.click("Start with your own home")
  tab.click("Cancel")
  expect headline(tab) == "Leave by 10:20 PM today"
}
