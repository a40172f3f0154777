// The page as a whole: offline, on a phone, in two tabs and in Bangla.
import test_tabs { css, open_tab }
import ./helpers { go_to, headline, order_switch, pump, reason, set_walk }

with test_tabs

test "the page opens without a network, and still takes an order" {
  tab = open_tab("/")
  tab.click("Worse than 2019")
  tab.set_network(:offline)
  tab.reload()
  expect headline(tab) == "Leave by 5:20 PM today"
  tab.click(order_switch)
  expect headline(tab) == "Leave now"
}

test "every screen fits a small phone" {
  tab = open_tab("/")
  tab.resize(340, 700)
  for screen in ["Forecast", "Plan", "Memories", "Family"] {
    go_to(tab, screen)
    expect not tab.overflows_horizontally(css("html"))
  }
}

test "no run of clicks and typing breaks the page" {
  set_time_limit(120s)
  tab = open_tab("/")
  go_to(tab, each("Forecast", "Plan", "Memories", "Family"))
  tab.run_random_steps(30)
}

test "two tabs that work on the plan at once both have their say" {
  (first, second) = (open_tab("/"), open_tab("/"))
  go_to(first, "Plan")
  go_to(second, "Family")
  first.click("Start: {pump}")
  second.click("Remove Rahima")
  expect first.texts(css(".errands .who")) == ["Under way since 9:00 AM · Karim and Sumon"]
  expect first.texts(css(".agenda .who"))[0] == "10:00 AM to 12:00 PM · Karim"
  second.click("Remove Karim")
  expect first.texts(css(".errands .who")) == ["Under way since 9:00 AM · Sumon"]
  expect headline(first) == "Leave now"
}

test "the same advice is given in Bangla, which takes Bengali digits too" {
  tab = open_tab("/")
  tab.click("বাংলা")
  expect headline(tab) == "আজ ৭:৩৫ PM-এর মধ্যে রওনা দিন"
  tab.type("আগামীকাল ৯:০০ AM", "২০.৪৪")
  tab.press("enter")
  tab.click("English")
  expect headline(tab) == "Leave by 4:35 PM today"
}

test "what's lacking, and the notes on a task, are given in Bangla too" {
  tab = open_tab("/")
  set_walk(tab, "46")
  tab.click("বাংলা")
  go_to(tab, "পরিকল্পনা")
  expect tab.texts(css(".step-note")) == [
    "উঠান আগামীকাল ৮:৩০ AM থেকে ডুবতে পারে। এটি উঁচুতে তুলে রাখুন, অথবা সঙ্গে নিন।",
    "হেঁটে যাওয়া-আসায় ১ ঘণ্টা ৩২ মিনিট লাগে, এই যাত্রার জন্য তার চেয়ে কম সময় ধরা হয়েছে।",
  ]
  expect tab.texts(css(".agenda button"))[..2] == ["শুরু", "হয়েছে"]
  go_to(tab, "পরিবার")
  for name in ["Karim", "Sumon"] { tab.click("বাদ দিন: {name}") }
  expect reason(tab).contains("কাজে ২ জন লাগে, আর আপনার পরিবারে ভরসা করার মতো আছেন ১ জন।")
}
