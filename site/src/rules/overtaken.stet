// Which errands would still be overtaken under a lower forecast. The field is the only place that
// can be cut before the family leaves, so an errand has one of just two deadlines.
import ./household { Errand }

pub data Deadlines { in_field: Int, elsewhere: Int }

pub fn crosses_field(errand: Errand) -> Bool { errand.chore.route.places.has(:field) }

pub fn Deadlines.overtakes(self, errand: Errand) -> Bool {
  errand.end > if crosses_field(errand) { @in_field } else { @elsewhere }
}

pub fn late_for(errands: [Errand], due: Deadlines) -> List<Errand> {
  errands.filter(errand => due.overtakes(errand))
}

// Who is late changes only as a deadline passes an errand's end, so these stand for all the
// deadlines from now on.
pub fn deadlines_to_try(errands: [Errand], clock: Int) -> List<Deadlines> {
  claim every due: Deadlines {
    result.has(due)
      == (is_end(errands, true, clock, due.in_field)
        and is_end(errands, false, clock, due.elsewhere))
  }

  field_ends = [clock] + errands.filter(crosses_field).map(errand => errand.end)
  other_ends =
    [clock] + errands.filter(errand => not crosses_field(errand)).map(errand => errand.end)
  var all = List<Deadlines>()
  for i, in_field in field_ends {
    invariant every due: Deadlines {
      all.has(due) == (field_ends[..i].has(due.in_field) and other_ends.has(due.elsewhere))
    }

    all.append(other_ends.map(elsewhere => Deadlines { in_field, elsewhere }))
  }

  all
}

spec fn is_end(errands: [Errand], is_in_field: Bool, clock: Int, time: Int) -> Bool {
  time == clock
    or any errand in errands { crosses_field(errand) == is_in_field and errand.end == time }
}

spec fn last_end(errands: [Errand], is_in_field: Bool, clock: Int, time: Int) -> Int {
  claim is_end(errands, is_in_field, clock, result)
  claim every errand in errands {
    if clock <= time and crosses_field(errand) == is_in_field {
      (errand.end > result) == (errand.end > time)
    }
  }

  passed = errands.filter(errand => crosses_field(errand) == is_in_field and errand.end <= time)
  passed.map(errand => errand.end).max() else clock
}

// The deadlines among those tried that stand for these.
pub spec fn stand_in(errands: [Errand], clock: Int, due: Deadlines) -> Deadlines {
  Deadlines {
    in_field: last_end(errands, true, clock, due.in_field),
    elsewhere: last_end(errands, false, clock, due.elsewhere),
  }
}
