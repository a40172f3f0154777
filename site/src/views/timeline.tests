import test_tabs { BrowserTab, css, open_tab }
import ../helpers { go_to, set_hour }

with test_tabs

// The minutes from 9:00 AM at which each of these starts and ends, going by the hour lines. They're
// rounded to five, since a pixel is most of a minute.
fn spans(tab: BrowserTab, selector: Str) -> List<(Int, Int)> {
  hours = tab.bounding_boxes(css(".hour"))
  (origin, two_hours) = (hours[0].x, hours[1].x - hours[0].x)
  tab.bounding_boxes(css(selector)).map(box => {
    (minutes_at((box.x - origin) / two_hours), minutes_at((box.x + box.width - origin) / two_hours))
  })
}

// The first hour line is at 10:00 AM, and they're two hours apart.
fn minutes_at(lines: F64) -> Int { 60 + (lines * 24.0).round().to_int_clamped(-999, 999) * 5 }

test "each helper's bars, the water and the departure are drawn at their times" {
  tab = open_tab("/")
  tab.resize(1280, 900)
  go_to(tab, "Plan")
  expect tab.texts(css(".hour"))[..2] == ["10:00 AM", "12:00 PM"]
  expect spans(tab, ".lane:nth-child(3) .bar") == [(0, 120), (120, 135), (150, 225), (225, 315)]
  expect spans(tab, ".lane:nth-child(7) .bar") == [(0, 60), (60, 150), (150, 220), (220, 265)]
  expect spans(tab, ".limit").map(span => span.0) == [240, 735, 635]
  tab.click("Start: Bring in the water pump")
  expect spans(tab, ".under-way") == [(0, 60), (0, 60)]
}

test "the night is shaded from the family's own dusk" {
  tab = open_tab("/")
  tab.resize(1280, 900)
  set_hour(tab, "Dusk", "17:20")
  go_to(tab, "Plan")
  expect spans(tab, ".timeline .night") == [(500, 795)]
}
