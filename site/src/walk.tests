// What the page says of the walk to the shelter when the water is close. The example family's walk
// is 40 minutes.
import test_tabs { wait }
import ./helpers {
  all_listed, answer, big_flood, dont_wade, enter_forecast, forget, go_to, goats, grandmother,
  headline, loaded_at_3_pm, only_people, only_the_walk, open_at, path_too_soon, reason,
  reopen_after, seed, take_them,
}

with test_tabs

test "there's time for the walk only until the path could go under before it ends" {
  tab = reopen_after(loaded_at_3_pm(big_flood), 11h + 35m)
  expect headline(tab) == "Leave now" and all_listed(tab) == [grandmother, seed, goats]
  expect reason(tab) == "Your path could go under from 3:15 AM today. {only_the_walk} {take_them}"
  for minutes in [1, 4, 30] {
    wait(1m * minutes)
    expect headline(tab) == "Leave now" and all_listed(tab) == [grandmother]
    expect reason(tab) == "{path_too_soon}, from 3:15 AM today. {dont_wade} {only_people}"
  }
}

test "a new forecast can leave no time for the walk from the start" {
  tab = loaded_at_3_pm(["19.84", "20.2", "20.68", "20.8"])
  expect headline(tab) == "Leave now" and all_listed(tab) == [grandmother]
  expect reason(tab) == "{path_too_soon}, from 3:30 PM today. {dont_wade} {only_people}"
}

test "a place counts as under water from the time that a plan starts from" {
  // Knee-deep in 2022 puts the yard as low as 19.20 m, which the river passes at 3:20 PM.
  yard_too_soon = "Your yard could go under before you reach the shelter, from 3:15 PM today."
  tab = open_at(15, ["19.19", "19.91", "20.4", "20.5"])
  go_to(tab, "Memories")
  answer(tab, "2022", "yard", "knee")
  for minutes in [0, 10] {
    wait(1m * minutes)
    expect headline(tab) == "Leave now"
    expect reason(tab) == "{yard_too_soon} {dont_wade} {only_people}"
  }

  wait(1m)
  expect headline(tab) == "Leave now"
  expect reason(tab) == "Your yard may be under water already. {dont_wade}"
}

test "with the floor unknown, the family is warned of water only if that's within the hour" {
  tab = loaded_at_3_pm(["19.8", "20.52", "20.68", "20.8"])
  forget(tab, "floor")
  go_to(tab, "Plan")
  expect headline(tab) == "Leave now" and all_listed(tab) == [grandmother]
  expect reason(tab)
    == "Your path could go under from 4:30 PM today. Nothing is remembered of your floor, so it could go under before you reach the shelter. {dont_wade} {only_people}"
  enter_forecast(tab, ["19.79", "20.51", "20.68", "20.8"])
  go_to(tab, "Plan")
  expect headline(tab) == "No safe time can be given yet" and all_listed(tab) == [grandmother]
  expect reason(tab).starts_with("Your path could go under from 5:00 PM today. Under Memories,")
  expect not reason(tab).contains(dont_wade)
}

test "a path that nobody remembers promises no time for the walk" {
  tab = loaded_at_3_pm(["20.14", "21", "21", "21"])
  forget(tab, "path")
  go_to(tab, "Plan")
  expect headline(tab) == "Leave now" and all_listed(tab) == [grandmother]
  expect reason(tab)
    == "Your yard could go under from 4:15 PM today. Nothing is remembered of your path, so it could go under before you reach the shelter. {dont_wade} {only_people}"
}

test "the warning about the walk is given in Bangla too" {
  tab = loaded_at_3_pm(["19.84", "20.2", "20.68", "20.8"])
  tab.click("বাংলা")
  expect reason(tab).starts_with(
    "আশ্রয়কেন্দ্রে পৌঁছানোর আগেই, আজ ৩:৩০ PM থেকে, আপনার পথ ডুবতে পারে। স্রোতের পানিতে হাঁটবেন না।"
  )
}
