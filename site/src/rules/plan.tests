import ./chore { Minutes, Route }
import ./helpers { helper_id, hour, names, sample_situation, send_out }
import ./sample { Scenario, UsualChore }

fn plan_of(situation: Situation) -> Plan { plan_for(situation) else panic("there's no plan") }

fn starts(plan: Plan) -> List<(Text, Int)> {
  plan.schedule.in_order().map(slot => (slot.chore.name, slot.start))
}

test "what's cut off first is moved first, and what can't be reached in time is left out" {
  plan = plan_of(sample_situation(:severe))
  expect starts(plan) == [
    ("pump", 0), ("papers", 0), ("goats", 15), ("elder", 60), ("bedding", 85), ("straw", 130),
    ("seed", 150),
  ]
  expect names(plan.left_out) == ["cattle"] and plan.can_wait.is_empty()
}

test "if only the field floods, the rest can wait" {
  plan = plan_of(sample_situation(:rising))
  expect starts(plan) == [("cattle", 0), ("pump", 0)]
  expect names(plan.can_wait) == ["elder", "seed", "papers", "goats", "bedding", "straw"]
}

test "when time is short, the family's own order decides what's given up" {
  var situation = sample_situation(:severe, clock: 6 * hour + 50)
  expect starts(plan_of(situation)) == [("elder", 410), ("papers", 410), ("goats", 425)]
  situation.household.chores.reverse()
  expect starts(plan_of(situation)) == [("elder", 410), ("straw", 410)]
}

test "a helper who is out on a chore isn't planned for until it ends" {
  var situation = sample_situation(:rising, clock: 10)
  send_out(edit situation.household, "cattle", ["Babul"], 0)
  situation.household.remove_helper(helper_id(situation.household, "Chan"))
  expect starts(plan_of(situation)) == [("pump", 120)]
}

test "an order leaves no plan" {
  expect plan_for(Situation { ..sample_situation(:severe), is_ordered: true }) is none
}

type Length = Int where 1 <= it <= 24
type Crew = Int where 1 <= it <= 3
type Jobs = List<(Route, Length, Crew)> where it.size <= 8

fn with_jobs(jobs: Jobs, helpers: Int) -> Situation {
  var situation = sample_situation(:severe)
  situation.household.helpers.truncate(helpers)
  situation.household.chores = []
  for (route, length, hands) in jobs {
    chore = Chore { id: 0, name: "", kind: :goods, route, minutes: length * 10, hands }
    situation.household.save_chore(chore)
  }

  situation
}

test "each chore is listed exactly once" (jobs: Jobs, helpers: Crew) {
  situation = with_jobs(jobs, helpers)
  plan = plan_of(situation)
  listed = chores_in(plan.schedule) + plan.left_out + plan.can_wait
  expect listed.sorted_by(chore => chore.id) == situation.household.chores
}

test "adding a chore at the end of the list pushes out no other" (jobs: Jobs, helpers: Crew) {
  if jobs.is_empty() { return }
  before = chores_in(plan_of(with_jobs(jobs[..jobs.size - 1], helpers)).schedule)
  after = chores_in(plan_of(with_jobs(jobs, helpers)).schedule)
  expect before.all(chore => after.has(chore))
}

// For one helper, it's enough to add up the minutes: the field's chores have 90, and all have 500.
test "a lone helper gives up a chore only when there's no time for it" (jobs: Jobs) {
  situation = with_jobs(jobs, 1)
  var in_field = 0, in_all = 0, expected = List<Chore>()
  for chore in situation.household.chores {
    field_minutes = if chore.route.places.has(:field) { Int(chore.minutes) } else { 0 }
    if chore.hands > 1 or in_field + field_minutes > 90 or in_all + chore.minutes > 500 {
      expected.push(chore)
    } else {
      in_field += field_minutes
      in_all += chore.minutes
    }
  }

  expect plan_of(situation).left_out == expected
}

// Whether up to three helpers can end these chores in time. It tries each chore next with each
// crew, and uses none of the real search.
fn can_be_done(chores: [Chore], free_from: [Int], departure: Int) -> Bool {
  if chores.is_empty() { return true }
  crews: List<List<Int>> = [[0], [1], [2], [0, 1], [0, 2], [1, 2], [0, 1, 2]]
  for chore in chores {
    for crew in crews.filter(it => it.size == chore.hands and it.all(at => at < free_from.size)) {
      end = (crew.map(helper => free_from[helper]).max() else 0) + chore.minutes
      if end > if chore.route.places.has(:field) { 90 } else { departure } { continue }
      free_next =
        List.filled_by(free_from.size, at => if crew.has(at) { end } else { free_from[at] })
      if can_be_done(chores.filter(it => it.id != chore.id), free_next, departure) { return true }
    }
  }

  false
}

type Short = Int where 1 <= it <= 9
type Few = List<(Route, Short, Crew)> where it.size <= 6

test "of up to six belongings, one is given up only if it can't be fitted in with those above it" (
  jobs: Few,
  helpers: Crew,
  spare: Short,
) {
  // A longer walk leaves from 180 to 260 minutes until the time to leave.
  var situation =
    with_jobs(jobs.map(((route, length, hands)) => (route, Length(length), hands)), helpers)
  departure = 170 + spare * 10
  situation.household.walk_minutes = 540 - departure
  var kept = List<Chore>(), given_up = List<Chore>()
  for chore in situation.household.chores {
    fits = can_be_done(kept + [chore], List.filled(helpers, 0), departure)
    if fits { kept.push(chore) } else { given_up.push(chore) }
  }

  expect plan_of(situation).left_out == given_up
}

test "a belonging isn't given up when it would fit in another order" {
  // Two helpers have 240 minutes each, which is just enough if one of them takes the long chore.
  var situation = with_jobs([(:in_house, 12, 1), (:in_house, 12, 1), (:in_house, 24, 1)], 2)
  situation.clock = 260
  expect plan_of(situation).left_out.is_empty()

  // The example family has time for its straw, which is the last of six chores that it can reach.
  expect names(plan_of(sample_situation(:big, clock: 7 * hour)).left_out) == ["cattle", "pump"]
}

test "many belongings are also tried with the longest first" {
  jobs: Jobs = List.filled(6, (:in_house, 4, 1))
  var situation = with_jobs(jobs + [(:in_house, 24, 1)], 2)
  situation.clock = 260
  expect plan_of(situation).left_out.is_empty()
}

test "trips that fit only in another order are planned in it, ahead of any belongings" {
  // There are two hours until the time to leave.
  var situation = sample_situation(:severe, clock: 380)
  situation.household.chores.retain(chore => chore.name == "straw")
  trips: List<(Text, Minutes)> = [("aunt", 60), ("baby", 60), ("elder", 120)]
  for (name, minutes) in trips {
    situation.household.save_chore(Chore { ..UsualChore.elder.chore(name), minutes, hands: 1 })
  }

  expect starts(plan_of(situation))
    == [("aunt", 380), ("elder", 380), ("straw", 380), ("baby", 440)]
  situation.household.helpers.truncate(2)
  expect starts(plan_of(situation)) == [("aunt", 380), ("elder", 380), ("baby", 440)]
  expect names(plan_of(situation).left_out) == ["straw"]
}

// The claims take the household as it's saved. These steps check that what's saved stays true to
// what the family did, as it follows the plan and changes its mind.
type Pick = Int where 0 <= it < 8

type Step =
  | follow_plan
  | finish(Pick)
  | reopen(Pick)
  | stop(Pick)
  | set_hands(Pick, Crew)
  | remove_chore(Pick)
  | add_chore(UsualChore)
  | remove_helper(Pick)
  | add_helper
  | pass(Length)
  | new_forecast(Scenario)

type Steps = List<Step> where it.size <= 20

// A plain record of the same day. `out` has each helper who is out, and their chore.
type Diary { out: List<(Int, Int)> = [], done: List<Int> = [] }

fn Diary.call_off(edit self, chore_id: Int) { @out.retain(((_, chore)) => chore != chore_id) }

fn pick<T: Copy>(items: [T], choice: Pick) -> T? { items.get(choice % max(items.size, 1)) }

fn take_step(edit situation: Situation, edit diary: Diary, step: Step) {
  edit household = situation.household
  match step {
    :follow_plan => follow_plan(edit situation, edit diary)
    :finish(choice) | :reopen(choice) => {
      chore = pick(household.chores, choice) else return
      household.set_done(chore.id, step is :finish(_))
      diary.call_off(chore.id)
      diary.done.retain(id => id != chore.id)
      if step is :finish(_) { diary.done.push(chore.id) }
    }
    :stop(choice) => {
      chore = pick(household.chores, choice) else return
      household.stop(chore.id)
      diary.call_off(chore.id)
    }
    :set_hands(choice, hands) => {
      chore = pick(household.chores, choice) else return
      household.save_chore(Chore { ..chore, hands, is_done: false })
    }
    :remove_chore(choice) => {
      chore = pick(household.chores, choice) else return
      household.remove_chore(chore.id)
      diary.call_off(chore.id)
    }
    :add_chore(usual) => household.save_chore(usual.chore(usual.name))
    :remove_helper(choice) => {
      helper = pick(household.helpers, choice) else return
      household.remove_helper(helper.id)
      diary.out.retain(((id, _)) => id != helper.id)
    }
    :add_helper => household.add_helper("Neighbor")
    :pass(length) => situation.clock += length * 5
    :new_forecast(scenario) => situation.forecast = scenario.forecast(situation.clock)
  }
}

// Starts each chore whose turn has come, as the Start buttons do.
fn follow_plan(edit situation: Situation, edit diary: Diary) {
  plan = plan_for(situation) else return
  for slot in plan.schedule.slots.filter(slot => slot.start == situation.clock) {
    crew = situation.household.helpers_at(slot.crew).map(helper => helper.id)
    expect crew.size == slot.chore.hands and not diary.out.any(((id, _)) => crew.has(id))
    situation.household.start(slot.chore.id, crew, situation.clock)
    for id in crew { diary.out.push((id, slot.chore.id)) }
  }
}

test "through a day's changes, who is out and what's waiting agree with a diary" (steps: Steps) {
  var situation = sample_situation(:big), diary = Diary {}
  for step in [Step.follow_plan] + steps {
    take_step(edit situation, edit diary, step)
    household = situation.household
    ids = household.chores.map(chore => chore.id) + household.helpers.map(helper => helper.id)
    expect Set.of(ids).size == ids.size

    out = situation.errands()
      .flat_map(errand => errand.crew.map(helper => (helper.id, errand.chore.id)))
    expect out.sorted() == diary.out.sorted()
    expect situation.free_from().count(time => time != situation.clock) == out.size

    taken = diary.done + diary.out.map(((_, chore_id)) => chore_id)
    expect household.waiting() == household.chores.filter(chore => not taken.has(chore.id))
  }
}
