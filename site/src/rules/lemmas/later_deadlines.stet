// Compares a family that has early deadlines with the same one that has later ones, for the
// promises about a higher forecast and about daylight.
import ../cutoffs { Cutoffs }
import ../forecast { is_no_later }
import ../household { Errand }
import ../overtaken { Deadlines, deadlines_to_try, late_for }
import ../situation { Situation }

spec fn has_same_work(a: Situation, b: Situation) -> Bool {
  identical(a.household.helpers, b.household.helpers)
    and identical(a.household.chores, b.household.chores)
    and a.clock == b.clock
}

// A family that has time for its people would have it too with later deadlines. A field that could
// be under water by now overtakes everyone in it, whenever that began.
pub proof fn later_deadlines_leave_time(hard: Situation, easy: Situation) {
  require has_same_work(hard, easy)
  require is_no_later(hard.cutoffs().last_departure(), easy.cutoffs().last_departure())
  require is_no_later(hard.cutoffs().field, easy.cutoffs().field)
    or is_no_later(hard.cutoffs().field, hard.clock)

  claim if hard.cutoffs().last_departure() is some(early)
      and easy.cutoffs().last_departure() is some(late) {
    if hard.has_time_until(early) { easy.has_time_until(late) }
  }

  if hard.cutoffs().last_departure() is some(early)
      and easy.cutoffs().last_departure() is some(late)
      and hard.has_time_until(early) {
    spec field_due = min(easy.cutoffs().field else late, late)
    prove every due in deadlines_to_try(easy.overtaken(), easy.clock) {
      easy.trips_without(late_for(easy.overtaken(), due), late) is not none
    } by {
      spec both = Deadlines {
        in_field: max(due.in_field, field_due),
        elsewhere: max(due.elsewhere, late),
      }

      spec own = late_for(easy.overtaken(), due)
      prove every errand: Errand {
        own.has(errand) == (hard.overtaken().has(errand) and both.overtakes(errand))
      }

      spec tried = overtaken.stand_in(hard.overtaken(), hard.clock, both)
      spec theirs = late_for(hard.overtaken(), tried)
      prove easy.clock <= due.in_field and easy.clock <= due.elsewhere
      prove every errand: Errand { own.has(errand) == theirs.has(errand) }
      prove deadlines_to_try(hard.overtaken(), hard.clock).has(tried)
      same_crews_have_time(hard, easy, theirs, own, early, late)
    }
  }
}

// With the same crews left out, the same orders are tried, so a later departure only helps.
proof fn same_crews_have_time(
  hard: Situation,
  easy: Situation,
  theirs: [Errand],
  own: [Errand],
  early: Int,
  late: Int,
) {
  require has_same_work(hard, easy) and early <= late
  require every errand: Errand { own.has(errand) == theirs.has(errand) }

  claim if hard.trips_without(theirs, early) is not none {
    easy.trips_without(own, late) is not none
  }

  if easy.household.free_from(easy.clock, own) returns ours
      and hard.household.free_from(hard.clock, theirs) returns others {
    prove every i, time in ours { time == others[i] }
  }
}

// Keeping to daylight never puts two departures out of order.
pub proof fn daylight_keeps_the_order(hard: Situation, easy: Situation) {
  require identical(hard.household, easy.household) and hard.clock == easy.clock
  require hard.is_clock_behind == easy.is_clock_behind and identical(hard.nights, easy.nights)
  require is_no_later(
    Cutoffs(hard.household, hard.forecast, hard.clock).water_departure(),
    Cutoffs(easy.household, easy.forecast, easy.clock).water_departure(),
  )

  claim if hard.cutoffs() returns early and easy.cutoffs() returns late {
    is_no_later(early.last_departure(), late.last_departure())
  }
}
