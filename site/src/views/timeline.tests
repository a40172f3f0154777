import test_tabs { BrowserTab, css, open_tab, wait }
import ../helpers {
  big_flood, cattle, daylight_switch, enter_forecast, go_to, pump, set_hour, slow_rise,
}

with test_tabs

// The minutes from 9:00 AM at which each of these starts and ends, going by the hour lines. They're
// rounded to five, since a pixel is most of a minute.
fn spans(tab: BrowserTab, selector: Str) -> List<(Int, Int)> {
  hours = tab.bounding_boxes(css(".hour"))
  (origin, two_hours) = (hours[0].x, hours[1].x - hours[0].x)
  tab.bounding_boxes(css(selector)).map(box => {
    (minutes_at((box.x - origin) / two_hours), minutes_at((box.x + box.width - origin) / two_hours))
  })
}

// The first hour line is at 10:00 AM, and they're two hours apart.
fn minutes_at(lines: F64) -> Int { 60 + (lines * 24.0).round().to_int_clamped(-999, 999) * 5 }

test "each helper's bars, the water and the departure are drawn at their times" {
  tab = open_tab("/")
  tab.resize(1280, 900)
  go_to(tab, "Plan")
  expect tab.texts(css(".hour"))[..2] == ["10:00 AM", "12:00 PM"]
  expect spans(tab, ".lane:nth-child(3) .bar") == [(0, 120), (120, 135), (150, 225), (225, 315)]
  expect spans(tab, ".lane:nth-child(7) .bar") == [(0, 60), (60, 150), (150, 220), (220, 265)]
  expect spans(tab, ".limit").map(span => span.0) == [240, 735, 635]
  tab.click("Start: {pump}")
  expect spans(tab, ".under-way") == [(0, 60), (0, 60)]
}

test "the night is shaded from the family's own dusk" {
  tab = open_tab("/")
  tab.resize(1280, 900)
  set_hour(tab, "Dusk", "17:20")
  go_to(tab, "Plan")
  expect spans(tab, ".timeline .night") == [(500, 795)]
}

// A phone that shows the plan at this hour on Monday, keeping to daylight.
fn phone_at(hour: Int, levels: [Str]) -> BrowserTab {
  open_tab("/").close()
  wait(1h * (hour - 9))
  tab = open_tab("/")
  tab.resize(375, 800)
  enter_forecast(tab, levels)
  go_to(tab, "Family")
  tab.click(daylight_switch)
  go_to(tab, "Plan")
  tab
}

test "a phone shows the time to leave and each bar's number, with none covered or off the screen" {
  (hour, levels, leave, numbers) = each(
    (15, big_flood, "Leave by 6:20 PM", "1 3 5 1 3 2 4"),
    (21, big_flood, "Leave by 7:35 AM tomorrow", "1 4 2 4 3 5"),
    (21, slow_rise, "Leave by 4:20 PM Thursday", "1 4 7 2 5 6 7 3 5 6 8"),
  )

  tab = phone_at(hour, levels)
  expect tab.texts(css(".leave")) == [leave]
  expect tab.texts(css(".bar .step-number")).join(" ") == numbers
  expect not tab.overflows_horizontally(css("html"))
  labels = tab.bounding_boxes(css(".bar .step-number, .limit > span"))
  bars = tab.bounding_boxes(css(".bar"))
  for i, label in labels {
    expect label.width > 15.0 and label.x >= 0.0 and label.x + label.width <= 375.0
    expect not labels[..i].any(other => other.overlaps(label))
    expect bars.count(bar => bar.overlaps(label)) <= 1
  }
}

test "a bar's number is that of its step in the list and in the legend, even once it's under way" {
  tab = phone_at(15, big_flood)
  tab.click("Start: {cattle}")
  steps = tab.texts(css(".step:has(.step-number) strong"))
  expect steps.size == 5 and steps[0] == cattle
  expect tab.texts(css(".step .step-number")) == ["1", "2", "3", "4", "5"]
  for i, name in steps {
    numbers = tab.texts(css(".bar[data-tip=\"{name}\"] .step-number"))
    expect not numbers.is_empty() and numbers.all(number => number == "{i + 1}")
    expect tab.texts(css(".legend li"))[i].ends_with(name)
  }
}
