import ./chore { Hands, Minutes }
import ./curfew { any_hour }

type Soon = Int where 0 <= it <= 120

fn job(minutes: Minutes, hands: Hands) -> Chore {
  Chore { id: 0, name: "", kind: :goods, route: :in_house, minutes, hands }
}

fn starts_and_crews(chores: [Chore], free_from: [Int?]) -> List<(Int, List<Int>)> {
  schedule = lay_out(chores, free_from, any_hour) else panic("there are too few helpers")
  schedule.slots.map(slot => (slot.start, slot.crew))
}

test "helpers work side by side, and take the next chore as they come free" {
  chores = [job(60, 1), job(20, 1), job(30, 1)]
  expect starts_and_crews(chores, [0, 0]) == [(0, [0]), (0, [1]), (20, [1])]
}

test "a chore for two waits until both are free, and a short one fills the gap" {
  chores = [job(60, 1), job(30, 2), job(61, 1), job(60, 1)]
  expect starts_and_crews(chores, [0, 0]) == [(0, [0]), (60, [0, 1]), (90, [0]), (0, [1])]
}

test "a helper who is away gets nothing until they're back" {
  expect starts_and_crews([job(10, 1), job(10, 2)], [45, 0]) == [(0, [1]), (45, [0, 1])]
}

test "a helper who never comes free gets nothing, and the others keep their positions" {
  expect starts_and_crews([job(10, 1), job(10, 2)], [none, 45, 0]) == [(0, [2]), (45, [1, 2])]
}

test "chores are refused only for lack of helpers" (
  jobs: List<(Minutes, Hands)>,
  free: List<Soon?>,
) {
  chores = jobs.map(((minutes, hands)) => job(minutes, hands))
  schedule = lay_out(chores, free.map(time => time.map(it => Int(it))), any_hour)
  expect (schedule is none) == chores.any(chore => chore.hands > free.filter_map(it => it).size)
}
