import test_tabs { BrowserTab, css, open_tab, role }
import ../helpers { go_to, headline, set_hour }

with test_tabs

fn hours(tab: BrowserTab) -> List<Text> { [tab.value("Dawn"), tab.value("Dusk")] }

test "dawn and dusk start at five and seven, and are saved from one end of their ranges to the other" {
  (dawn, dusk) = each(("04:00", "20:00"), ("08:00", "16:00"))
  tab = open_tab("/")
  go_to(tab, "Family")
  expect hours(tab) == ["05:00", "19:00"]
  set_hour(tab, "Dawn", dawn)
  set_hour(tab, "Dusk", dusk)
  tab.reload()
  go_to(tab, "Family")
  expect hours(tab) == [dawn, dusk]
}

test "any other time is refused with the range, and the last one stands" {
  (field, time, refusal) = each(
    ("Dawn", "03:59", "Give a time from 4:00 to 8:00 AM for dawn."),
    ("Dawn", "08:01", "Give a time from 4:00 to 8:00 AM for dawn."),
    ("Dusk", "15:59", "Give a time from 4:00 to 8:00 PM for dusk."),
    ("Dusk", "20:05", "Give a time from 4:00 to 8:00 PM for dusk."),
  )

  tab = open_tab("/")
  set_hour(tab, "Dusk", "18:00")
  tab.type(field, time)
  if each(true, false) { tab.press("enter") } else { tab.click("Helper's name") }
  expect tab.texts(role(:alert)) == [refusal] and hours(tab) == ["05:00", "18:00"]
  set_hour(tab, "Dusk", "18:30")
  expect tab.count(role(:alert)) == 0
}

test "a time that's refused doesn't leave behind one that was passed in typing it" {
  tab = open_tab("/")
  go_to(tab, "Family")
  tab.resize(1280, 1200)
  _ = tab.bounding_box("Dusk")  // Only Chromium has a real time field.
  tab.focus("Dusk")
  for key in ["0", "8", "0", "5", "enter"] { tab.press(key) }
  expect tab.count(role(:alert)) == 1 and hours(tab) == ["05:00", "19:00"]
}

test "the picture and the note about the dark go by the family's hours" {
  // The slider counts minutes from 9:00 AM.
  tab = open_tab("/")
  expect headline(tab) == "Leave by 7:35 PM today" and tab.count(css(".darkness")) == 1
  set_hour(tab, "Dusk", "19:45")
  set_hour(tab, "Dawn", "06:15")
  expect headline(tab) == "Leave by 7:35 PM today" and tab.count(css(".darkness")) == 0
  go_to(tab, "Forecast")
  for (minutes, nights) in [("630", 0), ("645", 1), ("1260", 1), ("1275", 0)] {
    tab.type("Time", minutes)
    expect tab.count(css(".scene.night")) == nights
  }
}
