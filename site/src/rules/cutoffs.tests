import ./helpers { hour, sample_family }
import ./sample { Scenario }

fn sample_cutoffs(scenario: Scenario) -> Cutoffs {
  Cutoffs(sample_family(helpers: []), scenario.forecast(0), 0)
}

test "each place is cut off when the river passes the lowest ground that its memories allow" {
  // Those are 19.60, 19.85, 20.19 and 20.59 m. The river starts at 19.55 m, and rises 3 cm an hour
  // for a day and then 2 cm an hour.
  cutoffs = sample_cutoffs(:severe)
  expect cutoffs.field == hour + 30
  expect cutoffs.path == 10 * hour
  expect cutoffs.yard == 21 * hour + 15
  expect cutoffs.floor == 40 * hour
}

test "the family leaves in time to walk to the shelter, with an hour to spare" {
  expect sample_cutoffs(:severe).last_departure() == 10 * hour - 40 - hour
}

test "a chore is due when its route is cut or the family leaves, whichever is first" {
  cutoffs = sample_cutoffs(:severe)
  expect cutoffs.deadline(:field_to_shelter) == cutoffs.field
  expect cutoffs.deadline(:in_house) == cutoffs.last_departure()
}

test "if only the field floods, nobody leaves and only its chores are due" {
  cutoffs = sample_cutoffs(:rising)
  expect cutoffs.last_departure() is none
  expect cutoffs.deadline(:field_to_yard) == 30 * hour
  expect cutoffs.deadline(:yard_to_shelter) is none
}

test "a yard that's lower than the path sets the departure" {
  cutoffs = Cutoffs { field: none, path: 900, yard: 500, floor: none, walk_minutes: 30 }
  expect cutoffs.weakest_place(way_out) == :yard
  expect cutoffs.last_departure() == 410
}

test "each route is cut by its own places and by no others" {
  rising = Cutoffs { field: 1, path: 2, yard: 3, floor: 4, walk_minutes: 30 }
  falling = Cutoffs { field: 4, path: 3, yard: 2, floor: 1, walk_minutes: 30 }
  expect Route.all.filter_map(route => rising.of_route(route)) == [2, 2, 1, 1, 3, 4]
  expect Route.all.filter_map(route => falling.of_route(route)) == [1, 2, 3, 2, 2, 1]
}

test "the water catches up only with what's moved from the field to a yard that floods" {
  cutoffs = Cutoffs { field: 1, path: 2, yard: 3, floor: 4, walk_minutes: 30 }
  expect Route.all.map(route => cutoffs.catches_up_with(route)) == [none, none, none, 3, none, none]
  expect Cutoffs { ..cutoffs, yard: none }.catches_up_with(:field_to_yard) is none
}
