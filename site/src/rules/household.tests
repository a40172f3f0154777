import ./chore { Hands }
import ./helpers { chore_id, helper_id, mark_done, names, send_out }

fn job(name: Str, hands: Hands) -> Chore {
  Chore { id: 0, name, kind: :goods, route: :in_yard, minutes: 60, hands }
}

fn family() -> Household {
  var household = Household {}
  household.add_helper("Amina")
  household.add_helper("Babul")
  household.save_chore(job("Cow", 1))
  household.save_chore(job("Pump", 2))
  household
}

fn waiting_names(household: Household) -> List<Text> { names(household.waiting()) }

test "a new answer replaces the old one, and leaves the others" {
  var household = Household {}
  household.remember(:of_2017, :yard, :knee)
  household.remember(:of_2017, :path, :chest)
  household.remember(:of_2017, :yard, :ankle)
  expect household.mark(:of_2017, :yard) == :ankle and household.memories.size == 2
  household.remember(:of_2017, :yard, none)
  expect household.mark(:of_2017, :yard) is none and household.mark(:of_2017, :path) == :chest
}

test "a helper is busy from the start of a chore until it's marked done" {
  var household = family()
  send_out(edit household, "Cow", ["Babul"], 100)
  expect waiting_names(household) == ["Pump"]
  expect household.free_from(120, []) == [120, 160]
  expect household.free_from(300, []) == [300, 305]
  mark_done(edit household, "Cow")
  expect household.free_from(120, []) == [120, 120] and waiting_names(household) == ["Pump"]
}

test "a chore can't start twice, or with a helper who is busy" {
  var household = family()
  send_out(edit household, "Cow", ["Babul"], 100)
  before = copy household
  send_out(edit household, "Cow", ["Amina"], 110)
  send_out(edit household, "Pump", ["Amina", "Babul"], 110)
  expect household == before
}

test "removing one of a crew leaves the other out, and the chore waits once both have gone" {
  var household = family()
  send_out(edit household, "Pump", ["Amina", "Babul"], 100)
  household.remove_helper(helper_id(household, "Amina"))
  expect household.free_from(100, []) == [160] and waiting_names(household) == ["Cow"]
  household.remove_helper(helper_id(household, "Babul"))
  expect waiting_names(household) == ["Cow", "Pump"]
}

test "removing a chore frees its crew" {
  var household = family()
  send_out(edit household, "Pump", ["Amina", "Babul"], 100)
  household.remove_chore(chore_id(household, "Pump"))
  expect household.free_from(100, []) == [100, 100] and waiting_names(household) == ["Cow"]
}

test "an edited chore keeps its place, and stays done" {
  var household = family()
  mark_done(edit household, "Cow")
  household.save_chore(Chore { ..job("Calf", 1), id: chore_id(household, "Cow") })
  expect household.chores.map(chore => (chore.name, chore.is_done))
    == [("Calf", true), ("Pump", false)]
}

test "a chore loses 'Goes with us' when it becomes one that can't have it, and can't be given it" {
  var household = family()
  herd = Chore { ..job("Cow", 1), id: chore_id(household, "Cow"), route: :yard_to_shelter }
  household.save_chore(herd)
  household.set_goes_with_us(herd.id, true)
  expect household.chores.map(chore => chore.goes_with_us) == [true, false]
  changed = each(
    Chore { ..herd, kind: :person, route: :house_to_shelter },
    Chore { ..herd, route: :field_to_yard },
  )

  household.save_chore(changed)
  household.set_goes_with_us(herd.id, true)
  expect household.chores[0] == changed
}
