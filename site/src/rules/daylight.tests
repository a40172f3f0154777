// Compares the rules with a slow, plain reading of what it means to keep to daylight. Minute 0 is a
// midnight, and the model goes by the time of day and never by the list of nights.
import ./advice { advice_for, departure_otherwise }
import ./along { load_for }
import ./chore { Chore, Route }
import ./cutoffs { Cutoffs }
import ./forecast { Forecast }
import ./helpers { day, sample_family }
import ./household { Walk }
import ./plan { Plan, lost_to_daylight, needs_light, plan_for }
import ./situation { Situation }

type Step = Int where 0 <= it < 288
type Rise = Int where 0 <= it <= 60
type Length = Int where 1 <= it <= 24
type Crew = Int where 1 <= it <= 2

type Setting { dawn: Dawn, dusk: Dusk, step: Step, rise: Rise }

type Job {
  is_person: Bool,
  route: Route,
  length: Length,
  hands: Crew,
  can_be_dark: Bool,
  goes_with_us: Bool = false,
}

type Few = List<Job> where it.size <= 4
type Many = List<Job> where it.size <= 9

// Two helpers, and a river that takes from about 3 to 23 hours to cut their path.
fn situation_for(setting: Setting, jobs: [Job]) -> Situation {
  var household = sample_family(helpers: ["Amina", "Babul"])
  household.daylight = Daylight { is_kept: true, dawn: setting.dawn, dusk: setting.dusk }
  household.chores = []
  for job in jobs {
    household.save_chore(Chore {
      id: 0,
      name: "",
      kind: if job.is_person { :person } else { :goods },
      route: if job.is_person { :house_to_shelter } else { job.route },
      minutes: job.length * 10,
      hands: job.hands,
      can_be_dark: job.can_be_dark,
      goes_with_us: job.goes_with_us and not job.is_person,
    })
  }

  clock = day + setting.step * 5
  level = 1915 + setting.rise
  forecast = Forecast { start: clock, levels: [level, level + 72, level + 120, level + 132] }
  nights = List.filled_by(6, i => Night {
    dusk: i * day + setting.dusk,
    dawn: (i + 1) * day + setting.dawn,
  })

  Situation(household, forecast, clock, false, nights)
}

fn is_light(hours: Daylight, start: Int, minutes: Int) -> Bool {
  hours.dawn <= start % day and start % day + minutes <= hours.dusk
}

fn planned(plan: Plan) -> List<Int> { plan.schedule.slots.map(slot => slot.chore.id) }

test "the time to leave is the last minute that puts the walk in daylight" (
  setting: Setting,
  walk: Walk,
) {
  var situation = situation_for(setting, [])
  situation.household.walk_minutes = walk
  (hours, clock) = (situation.household.daylight, situation.clock)
  water = Cutoffs(situation.household, situation.forecast, clock).water_departure()
    else panic("it floods")
  var latest = water
  while not is_light(hours, latest, walk) { latest -= 1 }

  is_gone = latest <= clock and not is_light(hours, clock, 1)
  expected = max(if is_gone { water } else { latest }, clock)
  expect advice_for(situation).departure(clock) == expected
  expect situation.is_out_of_daylight() == is_gone
  expect departure_otherwise(situation) == if expected < water { some(water) } else { none }
}

// Whether two helpers can end these chores in time. It tries each next with each crew, and waits a
// minute at a time for light.
fn can_be_done(chores: [Chore], free: [Int], situation: Situation, people_by_day: Bool) -> Bool {
  if chores.is_empty() { return true }
  crews: List<List<Int>> = [[0], [1], [0, 1]]
  times = situation.cutoffs()
  for chore in chores {
    is_at_home = chore.route == :in_house or chore.route == :in_yard
    waits = if chore.kind == :person {
      people_by_day
    } else {
      not is_at_home and not chore.can_be_dark
    }

    for crew in crews.filter(it => it.size == chore.hands) {
      var start = crew.map(helper => free[helper]).max() else 0
      while waits and not is_light(situation.household.daylight, start, chore.minutes) {
        start += 1
      }

      end = start + chore.minutes
      if times.deadline(chore.route) is some(due) and end > due { continue }
      next = List.filled_by(2, helper => if crew.has(helper) { end } else { free[helper] })
      others = chores.filter(it => it.id != chore.id)
      if can_be_done(others, next, situation, people_by_day) { return true }
    }
  }

  false
}

// Whether a belonging is ticked, is bound for the shelter, and has a route that's dry
// until an hour after the family gets there.
fn goes_along(chore: Chore, situation: Situation) -> Bool {
  :leave_by(time) = advice_for(situation) else return false
  if not chore.goes_with_us or not chore.route.name.ends_with("to_shelter") { return false }
  cut = situation.cutoffs().of_route(chore.route) else return true
  time + situation.household.walk_minutes + 60 <= cut
}

test "people go by day if they all can, and belongings get what time is left" (
  setting: Setting,
  jobs: Few,
) {
  situation = situation_for(setting, jobs)
  (people, free) = (situation.people(), [situation.clock, situation.clock])
  is_time_up = situation.cutoffs().last_departure() is some(last) and last <= situation.clock
  plan = plan_for(situation) else {
    expect is_time_up or not can_be_done(people, free, situation, false)
    return
  }

  people_by_day = can_be_done(people, free, situation, true)
  var kept = people, along = List<Chore>(), left_out = List<Chore>()
  for chore in situation.household.chores.filter(it => it.kind != :person) {
    if goes_along(chore, situation) {
      along.push(chore)
    } else if can_be_done(kept + [chore], free, situation, people_by_day) {
      kept.push(chore)
    } else {
      left_out.push(chore)
    }
  }

  expect load_for(situation).along == along and plan.left_out == left_out
  expect planned(plan).sorted() == kept.map(chore => chore.id).sorted()
  for slot in plan.schedule.slots {
    is_trip = slot.chore.route != :in_house and slot.chore.route != :in_yard
    in_dark = is_trip and not is_light(situation.household.daylight, slot.start, slot.chore.minutes)
    expect needs_light(situation, slot) == in_dark
    if in_dark {
      expect if slot.chore.kind == :person { not people_by_day } else { slot.chore.can_be_dark }
    }
  }
}

test "what's said of a task that's left out comes true with its tick, or with the switch off" (
  setting: Setting,
  jobs: Many,
) {
  situation = situation_for(setting, jobs)
  plan = plan_for(situation) else return
  var off = copy situation
  off.household.daylight.is_kept = false
  otherwise = plan_for(off) else panic("the switch gave the family more time")
  lost = lost_to_daylight(situation, plan)
  for chore in situation.household.chores {
    var ticked = copy situation
    ticked.household.allow_dark(chore.id, true)
    is_left_out = plan.left_out.has(chore)
    expect plan.only_in_dark.has(chore)
      == (is_left_out and plan_for(ticked) is some(other) and planned(other).has(chore.id))
    expect lost.has(chore) == (is_left_out and planned(otherwise).has(chore.id))
  }
}

test "with the switch off, the hours and the ticks change nothing" (setting: Setting, jobs: Many) {
  var situation = situation_for(setting, jobs)
  situation.household.daylight.is_kept = false
  var plain = Situation { ..situation, nights: [] }
  for edit chore in plain.household.chores { chore.can_be_dark = false }
  expect advice_for(situation) == advice_for(plain)
  expect starts(situation) == starts(plain)
}

fn starts(situation: Situation) -> List<(Int, Int)>? {
  plan_for(situation).map(plan => plan.schedule.slots.map(slot => (slot.chore.id, slot.start)))
}

const usual_hours_at_9_pm = Setting { dawn: 5 * 60, dusk: 19 * 60, step: 21 * 12, rise: 33 }

fn trip(length: Length, is_person: Bool) -> Job {
  Job { is_person, route: :house_to_shelter, length, hands: 2, can_be_dark: false }
}

test "a person isn't moved into the dark to save a belonging" {
  // There are 155 minutes from dawn until the family leaves.
  situation = situation_for(usual_hours_at_9_pm, [trip(9, false), trip(9, true)])
  expect starts(situation) == [(situation.household.chores[1].id, 2 * day + 5 * 60)]
}

test "a trip that's longer than the day goes only if it may be dark" {
  var situation = situation_for(Setting { ..usual_hours_at_9_pm, dawn: 8 * 60, dusk: 16 * 60 }, [])
  situation.forecast.levels = [1900, 1920, 1950, 1990]
  long = Chore { id: 0, name: "", kind: :goods, route: :yard_to_shelter, minutes: 481, hands: 1 }
  situation.household.save_chore(long)
  situation.household.save_chore(Chore { ..long, kind: :person, route: :house_to_shelter })
  plan = plan_for(situation) else panic("there's no plan")
  expect plan.only_in_dark == [situation.household.chores[0]]
  expect starts(situation) == [(situation.household.chores[1].id, situation.clock)]
}

test "a clock that's behind doesn't claim to see the last of the light" {
  var situation = situation_for(Setting { ..usual_hours_at_9_pm, step: 18 * 12 + 6, rise: 40 }, [])
  expect advice_for(situation) == :leave_now(:last_light)
  situation.is_clock_behind = true
  expect advice_for(situation) == :leave_now(:no_safe_time(:clock_behind))
}
