import test_tabs { open_tab }
import ../helpers { bedding, cattle, go_to, pump, straw }

with test_tabs

test "the copied message has the whole plan, with dates" {
  tab = open_tab("/")
  tab.click("Worse than 2019")
  go_to(tab, "Plan")
  tab.click("Start: {pump}")
  tab.click("Done: {straw}")
  tab.click("Done: {bedding}")
  tab.click("Copy as a message")
  expect tab.copied() == """
    Flood plan, made at 9:00 AM Mar 1
    This is only an example. Don't act on it.
    9:00 AM Mar 1: Bring in the water pump (Rahima and Karim)
    The yard could go under from 6:15 AM Mar 2. Put this up high, or take it along.
    9:00 AM Mar 1: Bag the land papers and medicine (Sumon)
    9:15 AM Mar 1: Move the goats and hens (Sumon)
    10:00 AM Mar 1: Take Grandmother to the shelter (Rahima and Karim)
    11:30 AM Mar 1: Carry the seed rice out (Rahima and Karim)
    No safe time: Lead the cattle to the embankment
    Everyone leaves by 5:20 PM Mar 1.
    If there's an official order, leave at once.
    """
}

test "the copied message warns a crew whose task has been overtaken" {
  tab = open_tab("/")
  go_to(tab, "Plan")
  tab.click("Start: {cattle}")
  go_to(tab, "Forecast")
  tab.click("Worse than 2019")
  go_to(tab, "Plan")
  tab.click("Copy as a message")
  expect (tab.copied() else "").lines()[2..4] == [
    "9:00 AM Mar 1: {cattle} (Rahima)",
    "This won't end in time. They have to be on safe ground by 10:30 AM Mar 1.",
  ]
}

test "a printout says what day its 'today' is" {
  tab = open_tab("/")
  expect not tab.is_visible("Printed at 9:00 AM Mar 1")
  tab.set_printing(true)
  expect tab.is_visible("Printed at 9:00 AM Mar 1")
}
