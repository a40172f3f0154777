import ./helpers { mark_done, sample_family, sample_situation, send_out }
import ./sample { Scenario }

// Amina is out on this chore, with Babul if it's the elder's trip. Nobody is left to take ahead.
fn out_on(chore: Str, since: Int, clock: Int, scenario: Scenario = :severe) -> Situation {
  var situation = sample_situation(scenario, clock: clock)
  if chore == "elder" {
    send_out(edit situation.household, chore, ["Amina", "Babul"], since)
  } else {
    mark_done(edit situation.household, "elder")
    send_out(edit situation.household, chore, ["Amina"], since)
  }

  situation
}

fn warnings(situation: Situation) -> List<Warning> { recalls(situation).map(it => it.warning) }

test "a crew is given the time when its route is cut, and is told to stop once that has come" {
  expect warnings(out_on("cattle", 0, 85)) == [:stop_by(90)]
  expect warnings(out_on("cattle", 0, 90)) == [:stop_now]
  expect warnings(out_on("cattle", 0, 90, scenario: :rising)).is_empty()
}

test "a chore may end just as the family leaves, but no later" {
  expect warnings(out_on("papers", 485, 485)).is_empty()
  expect warnings(out_on("papers", 490, 490)) == [:stop_by(500)]
  expect warnings(out_on("elder", 410, 420)).is_empty()
  expect warnings(out_on("elder", 415, 420)) == [:stay_at_shelter]
}

test "a chore that's overdue counts as still going on" {
  // The field is cut after 1,800 minutes.
  expect warnings(out_on("cattle", 0, 1795, scenario: :rising)).is_empty()
  expect warnings(out_on("cattle", 0, 1800, scenario: :rising)) == [:stop_now]
}

test "a chore that ends between two steps is in time until then, and its crew is free at the next" {
  // The field is cut after 1,800 minutes, and this chore ends after 1,798.
  expect warnings(out_on("cattle", 1678, 1797, scenario: :rising)).is_empty()
  expect out_on("cattle", 1678, 1797, scenario: :rising).free_from() == [1800, 1800, 1800]
  expect warnings(out_on("cattle", 1678, 1798, scenario: :rising)) == [:stop_now]
}

test "an order warns every crew, however calm the river" {
  var situation = out_on("elder", 0, 0, scenario: :ordinary)
  send_out(edit situation.household, "papers", ["Chan"], 0)
  expect warnings(situation).is_empty()
  situation.is_ordered = true
  expect warnings(situation) == [:stay_at_shelter, :stop_now]
}

test "a crew is counted on just while it has no warning, whichever of the three that is" {
  expect out_on("cattle", 0, 85).free_from() == [none, 85, 85]
  expect out_on("cattle", 0, 90).free_from() == [none, 90, 90]
  expect out_on("elder", 415, 420).free_from() == [none, none, 420]
  expect out_on("elder", 410, 420).free_from() == [500, 500, 420]
  expect out_on("cattle", 0, 90, scenario: :rising).free_from() == [120, 90, 90]
}

test "a crew that's called in only because the family is short of help still counts" {
  // Another helper would lift this warning, so the family is one short and not two.
  var situation = out_on("papers", 0, 0)
  situation.household.helpers.truncate(1)
  mark_done(edit situation.household, "elder", is_done: false)
  expect warnings(situation) == [:stop_now] and situation.helpers_to_count_on() == 1
  situation.household.add_helper("Neighbor")
  expect warnings(situation).is_empty() and advice_for(situation) == :leave_by(500)
}

type Step = Int where 0 <= it < 144
type Helpers = Int where 2 <= it <= 4

test "a family that keeps to its plan isn't warned or hurried in the last minutes of any task" (
  scenario: Scenario,
  step: Step,
  helpers: Helpers,
) {
  var household = sample_family(helpers: List.filled(helpers, "Helper"))
  var time = step * 5
  outlook = scenario.forecast(0)
  advice = advice_for(Situation(household, outlook, time, false, []))
  while plan_for(Situation(household, outlook, time, false, [])) is some(plan) {
    for slot in plan.schedule.slots.filter(it => it.start == time) {
      household.start(slot.chore.id, household.helpers_at(slot.crew).map(it => it.id), time)
    }

    errands = household.errands(time)
    end = errands.map(errand => errand.end).min() else return

    // The time to leave is itself a reason to warn every crew.
    if advice is :leave_by(departure) and departure <= end { return }
    for clock in end - 5..end {
      situation = Situation(household, outlook, clock, false, [])
      expect advice_for(situation) == advice and recalls(situation).is_empty()
    }

    for errand in errands.filter(it => it.end == end) { household.set_done(errand.chore.id, true) }
    time = end
  }
}
