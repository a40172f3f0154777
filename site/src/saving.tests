// Opening what an earlier version saved, and what can't be read.
import test_tabs { css, open_tab, role }
import ./helpers {
  answer, big_flood, headline, in_daylight_at, open_own_home, order_switch, saved_text, seed, tick,
  ticked,
}

with test_tabs

test "saved data that can't be read is owned up to" {
  tab = open_own_home()
  tab.store(:unsent, "flood-adviser", "nonsense")
  tab.reload()
  expect tab.has_text(role(:alert), "couldn't be read")
    and tab.is_visible("Start with your own home")
}

test "what an earlier version saved is kept through a change, and is gone once it's erased" {
  tab = open_own_home()
  answer(tab, "2017", "path", "waist")
  tab.store(:local, "flood-adviser", tab.stored(:unsent, "flood-adviser"))
  tab.store(:unsent, "flood-adviser", none)
  tab.reload()
  tab.click(order_switch)
  tab.reload()
  expect headline(tab) == "Leave now" and tab.texts(css(".places strong"))[1] == "5:30 PM today"
  tab.click("Erase my answers and show the example")
  tab.click("Erase")
  expect tab.stored(:local, "flood-adviser") is none and headline(tab) == "Leave now"
}

test "an earlier version's data that can't be read is owned up to as well" {
  tab = open_tab("/")
  tab.store(:local, "flood-adviser", "nonsense")
  tab.reload()
  expect tab.has_text(role(:alert), "couldn't be read")
  tab.click("Ordinary rains")
  expect tab.count(role(:alert)) == 0
}

test "a family that was saved before there was a switch has it off" {
  tab = in_daylight_at(15, big_flood)
  settings = `"daylight":{"is_kept":true,"dawn":300,"dusk":1140},`
  saved = saved_text(tab)
  expect saved.contains(settings)
  tab.store(:unsent, "flood-adviser", saved.replace(settings, ""))
  tab.reload()
  expect headline(tab) == "Leave by 1:35 AM tomorrow" and tab.count(css(".alert")) == 0
}

test "a family that was saved before there was a tick has it off" {
  tab = in_daylight_at(15, big_flood)
  tick(tab, [seed])
  saved = saved_text(tab)
  earlier = saved.replace(`,"goes_with_us":true`, "").replace(`,"goes_with_us":false`, "")
  expect earlier != saved and not earlier.contains("goes_with_us")
  tab.store(:unsent, "flood-adviser", earlier)
  tab.reload()
  expect ticked(tab).is_empty() and tab.count(css(".alert")) == 0
  expect headline(tab) == "Leave by 6:20 PM today"
}
