import test_tabs { BrowserTab, css, open_tab, wait }
import ../helpers { number_in }

with test_tabs

fn depths(tab: BrowserTab) -> List<Text> { tab.texts(css(".depths dd")) }

test "the scene starts at the peak, with the most water that the memories allow" {
  tab = open_tab("/")
  expect tab.texts(css(".moment")) == ["At its highest, 9:00 AM Thursday"]
  expect depths(tab) == ["20.80 m", "up to 120 cm", "up to 95 cm", "up to 61 cm", "up to 21 cm"]
  tab.click("Rising river")
  expect tab.texts(css(".moment")) == ["At its highest, 9:00 AM Wednesday"]
  expect depths(tab) == ["19.75 m", "up to 15 cm", "dry", "dry", "dry"]
}

test "the slider shows another moment, by day or by night" {
  tab = open_tab("/")
  expect tab.count(css(".scene.night")) == 0
  tab.type("Time", "900")
  expect tab.texts(css(".moment")) == ["12:00 AM tomorrow"] and tab.count(css(".scene.night")) == 1
  expect depths(tab) == ["19.93 m", "up to 33 cm", "up to 8 cm", "dry", "dry"]
}

test "the water and the ground are drawn to one scale" {
  // The scene's 340 units run from 23.29 m down to 18.80 m, and its lines are 3 below the ground.
  tab = open_tab("/")
  expect number_in(tab, css(".terrace.at-path line"), "y1") == 263
  expect number_in(tab, css(".terrace.at-floor line"), "y1") == 207
  expect tab.attribute(css(".flood"), "transform") is some(it)
    and it.starts_with("translate(0 188.5")
}

test "playing runs through the forecast and stops, and the slider interrupts it" {
  tab = open_tab("/")
  tab.click("Watch the water rise")
  wait(20s)
  expect tab.texts(css(".moment")) == ["9:00 AM Thursday"]
  tab.click("Watch the water rise")
  wait(1s)
  expect tab.is_visible("Pause") and depths(tab)[4] == "dry"
  tab.type("Time", "60")
  wait(5s)
  expect tab.texts(css(".moment")) == ["10:00 AM today"] and not tab.is_visible("Pause")
}
