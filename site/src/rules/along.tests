// Compares the example family, with and without its ticks, at any point in a flood.
import ./daylight { Night }
import ./helpers { day, names, sample_family }
import ./plan { plan_for }
import ./sample { Scenario }

type Step = Int where 0 <= it < 288
type Progress = waiting | under_way | done
type Trip { is_ticked: Bool, progress: Progress }

// `trips` are the cattle's, the seed's and the goats'.
type Setting { scenario: Scenario, step: Step, keeps_to_daylight: Bool, trips: [Trip; 3] }

// The forecast is measured at 3 PM, and each trip that's under way began a quarter of an hour ago.
fn situation_for(setting: Setting) -> Situation {
  var household = sample_family(helpers: ["Amina", "Babul", "Chan", "Dipa"])
  household.daylight.is_kept = setting.keeps_to_daylight
  clock = 15 * 60 + setting.step * 5
  for i, chore in household.chores.filter(it => it.can_go_with_us()) {
    household.set_goes_with_us(chore.id, setting.trips[i].is_ticked)
    free = household.helpers.filter(helper => helper.duty is none).map(helper => helper.id)
    match setting.trips[i].progress {
      :waiting => {}
      :under_way => household.start(chore.id, free[..chore.hands], clock - 15)
      :done => household.set_done(chore.id, true)
    }
  }

  nights = List.filled_by(5, i => Night { dusk: i * day + 19 * 60, dawn: (i + 1) * day + 5 * 60 })
  Situation(household, setting.scenario.forecast(15 * 60), clock, false, nights)
}

// All of a plan but what goes along.
fn the_rest(situation: Situation) -> (List<(Text, Int, List<Int>)>, List<List<Text>>)? {
  plan = try plan_for(situation)
  steps = plan.schedule.slots.map(slot => (slot.chore.name, slot.start, slot.crew))
  (steps, [names(plan.left_out), names(plan.only_in_dark), names(plan.can_wait)])
}

test "the others are planned as if what goes along weren't there, and nothing were ticked" (
  setting: Setting,
) {
  situation = situation_for(setting)
  var plain = copy situation
  for edit chore in plain.household.chores { chore.goes_with_us = false }
  expect advice_for(plain) == advice_for(situation)
  for chore in load_for(situation).along { plain.household.remove_chore(chore.id) }
  expect the_rest(situation) == the_rest(plain)
}

fn all_ticked(step: Step) -> Situation {
  trips = [Trip { is_ticked: true, progress: :waiting }; 3]
  situation_for(Setting { scenario: :big, step, keeps_to_daylight: true, trips })
}

test "a field that nobody remembers is never trusted, and one that stays dry always is" {
  var situation = all_ticked(0)
  situation.household.memories.retain(memory => memory.place != :field)
  expect names(load_for(situation).cut_off) == ["cattle"]
  situation.household.remember(:of_2019, :field, :dry)
  expect names(load_for(situation).along) == ["cattle", "seed", "goats"]
}

test "with the clock behind, nothing is taken along, since the water may have come by now" {
  var situation = Situation { ..all_ticked(0), is_clock_behind: true }
  expect advice_for(situation) == :leave_now(:no_safe_time(:clock_behind))
    and load_for(situation) == Load {}
  situation.household.helpers.truncate(1)
  expect advice_for(situation) == :leave_now(:people_first) and load_for(situation) == Load {}
}

// A river that starts lower has the field go under later, on either side of the hour.
test "what's listed by a time to leave is still listed if the family is up to an hour late" {
  var situation = all_ticked(0)
  situation.household.chores.retain(chore => chore.kind != :person)
  situation.forecast.levels[0] -= each(0..12)
  :leave_by(time) = advice_for(situation) else panic("there's no time to leave")
  promised = load_for(situation).along
  for late in 0..=60 by 5 {
    later = Situation { ..situation, clock: time + late }
    if advice_for(later) is :leave_now(_) {
      expect promised.all(it => load_for(later).along.has(it))
    }
  }
}
