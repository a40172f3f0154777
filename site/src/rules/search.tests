import ./curfew { any_hour }

type Quarters = Int where 1 <= it <= 6
type Crew = Int where 1 <= it <= 3
type Jobs = List<(Quarters, Crew)> where it.size <= 5
type Away = Int where 0 <= it <= 3

fn chores_for(jobs: Jobs) -> List<Chore> {
  List.filled_by(jobs.size, id => {
    (quarters, hands) = jobs[id]
    Chore { id, name: "", kind: :person, route: :house_to_shelter, minutes: quarters * 15, hands }
  })
}

// The soonest that three helpers can end the chores. It tries each chore next with each crew, and
// uses none of the real code.
fn soonest_end(chores: [Chore], free_from: [Int]) -> Int {
  crews: List<List<Int>> = [[0], [1], [2], [0, 1], [0, 2], [1, 2], [0, 1, 2]]
  var ends = List<Int>()
  for chore in chores {
    for crew in crews.filter(crew => crew.size == chore.hands) {
      end = (crew.map(helper => free_from[helper]).max() else 0) + chore.minutes
      free_next =
        List.filled_by(3, helper => if crew.has(helper) { end } else { free_from[helper] })
      ends.push(max(end, soonest_end(chores.filter(other => other.id != chore.id), free_next)))
    }
  }

  ends.min() else 0
}

test "a deadline is met exactly when some way meets it" (jobs: Jobs, away: [Away; 3]) {
  if jobs.is_empty() { return }
  (chores, free_from) = (chores_for(jobs), away.map(quarters => quarters * 15))
  soonest = soonest_end(chores, free_from)
  expect finish_by(chores, free_from.map(time => some(time)), any_hour, _ => soonest) is not none
  expect finish_by(chores, free_from.map(time => some(time)), any_hour, _ => soonest - 1) is none
}

test "the chores keep their own order when it's in time" (jobs: Jobs) {
  chores = chores_for(jobs)
  expect finish_by(chores, [0, 0, 0], any_hour, _ => 450) == lay_out(chores, [0, 0, 0], any_hour)
}
