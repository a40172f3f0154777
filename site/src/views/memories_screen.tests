import test_tabs { BrowserTab, css, open_tab }
import ../helpers { answer, go_to, headline, reason }

with test_tabs

fn open_memories() -> BrowserTab {
  tab = open_tab("/")
  go_to(tab, "Memories")
  tab
}

fn finding(tab: BrowserTab, place: Str) -> Text {
  tab.texts(css(".evidence.at-{place} p")).join("")
}

fn chosen_marks(tab: BrowserTab) -> List<Text> { tab.texts(css(".marks label:has(:checked)")) }

test "each flood shows its own peak and its own answers" {
  tab = open_memories()
  expect tab.texts(css(".peak")) == ["In 2019, the gauge peaked at 21.16 m."]
  expect chosen_marks(tab) == ["Over head", "Chest", "Waist", "Knee"]
  tab.click(css(".floods strong", text: "2022"))
  expect chosen_marks(tab) == ["Ankle", "Stayed dry", "Not sure", "Not sure"]
  expect tab.texts(css(".floods small"))[3..] == ["4 answers", "no answers", "2 answers"]
}

test "a memory that narrows the range moves the departure, and is kept" {
  // Ankle-deep at 20.18 m puts the path at 19.93 m or above, which is 15 hours' rise away.
  tab = open_memories()
  expect finding(tab, "path") == "Goes under when the gauge is between 19.85 m and 20.06 m."
  answer(tab, "2004", "path", "ankle")
  expect finding(tab, "path") == "Goes under when the gauge is between 19.93 m and 20.06 m."
  tab.reload()
  expect headline(tab) == "Leave by 10:20 PM today"
}

test "the solid line is drawn at the level that the plan uses" {
  // 19.60 m is 160 cm along a track of 350.
  tab = open_memories()
  expect tab.attribute(css(".at-field .range"), "style") is some(it) and it.contains("left: 45.7")
}

test "memories that disagree are pointed out, and the most cautious one counts" {
  // Knee-deep at 20.37 m allows 19.72 m, and waist-deep at 20.18 m allows 19.08 m.
  tab = open_memories()
  answer(tab, "2004", "path", "waist")
  expect finding(tab, "path").ends_with("the plan uses the most cautious one: 19.08 m.")
  expect headline(tab) == "Leave now"
}

test "a floor that nobody has seen flooded is trusted only so far, and one forgotten not at all" {
  tab = open_memories()
  answer(tab, "2019", "floor", "unsure")
  answer(tab, "2017", "floor", "unsure")
  expect finding(tab, "floor").starts_with("Dry up to 20.37 m.")
  answer(tab, "1998", "floor", "unsure")
  expect headline(tab) == "No safe time can be given yet" and reason(tab).contains("on your floor")
  go_to(tab, "Forecast")
  expect tab.texts(css(".places .at-floor strong")) == ["No memories yet"]
  expect tab.texts(css(".depths dd"))[4] == "unknown"
}

test "a memory's bar and its picture span the depths that the answer could mean" {
  // Knee-deep is 25 to 65 cm, so at 21.16 m the floor is from 20.51 to 20.91 m.
  tab = open_memories()
  bar = tab.attribute(css(".at-floor .memory:nth-child(3) i"), "style") else ""
  expect bar.contains("left: 71.7") and bar.contains("right: 16.8")
  expect tab.attribute(css(".at-floor .water:nth-of-type(1)"), "style") == "translate: 0px -25px;"
  expect tab.attribute(css(".at-floor .water:nth-of-type(2)"), "style") == "translate: 0px -65px;"
}
