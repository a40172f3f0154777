import test_tabs { BrowserTab, css, open_tab }
import ../helpers { answer, go_to, headline, number_in }

with test_tabs

// The chart runs from 18.80 m at y = 226 to 21.40 m at y = 10, and over 72 hours from x = 56
// to 348.
test "a place's dot is at its lowest ground, at the time when the river gets there" {
  tab = open_tab("/")
  dot = css(".river .at-path circle")
  expect number_in(tab, dot, "cx") == 106 and number_in(tab, dot, "cy") == 139
  expect number_in(tab, css(`[data-day="1"] .knob`), "cy") == 110
  tab.click("Rising river")
  expect tab.count(dot) == 0 and tab.count(css(".river .at-field circle")) == 1
}

// Moves a finger or the mouse from tomorrow's point to the top of the chart.
fn drag_to_top(tab: BrowserTab, is_touch: Bool) {
  knob = css(`[data-day="1"] .knob`)
  tab.resize(1280, 1000)
  if is_touch {
    tab.finger_down(knob, 5.0, 5.0)
    tab.finger_move(css(".river"), 150.0, 1.0)
  } else {
    tab.hover(knob)
    tab.pointer_down()
    tab.point_at(css(".river"), 150.0, 1.0)
  }
}

test "dragging a point changes the forecast and the advice, until it's let go" {
  tab = open_tab("/")
  drag_to_top(tab, is_touch: false)
  tab.pointer_up()
  tab.point_at(css(".river"), 150.0, 200.0)

  // At 8 cm an hour, the path's 37 cm take 4h 37m.
  expect tab.value("9:00 AM tomorrow") == "21.40"
  expect headline(tab) == "Leave by 11:50 AM today"
}

test "a drag that's interrupted puts the level back" {
  tab = open_tab("/")
  drag_to_top(tab, is_touch: true)
  expect tab.value("9:00 AM tomorrow") == "21.40"
  tab.cancel_touch()
  expect tab.value("9:00 AM tomorrow") == "20.20"
}

test "two places at the same level both have a label that can be read" {
  tab = open_tab("/")
  tab.click("Start with your own home")
  answer(tab, "2017", "path", "knee")
  answer(tab, "2017", "yard", "knee")
  go_to(tab, "Forecast")
  expect number_in(tab, css(".river .at-path text"), "y") == 115
  expect number_in(tab, css(".river .at-yard text"), "y") == 128
}
