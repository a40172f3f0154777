// Which errands a forecast overtakes. The field is the only place that can be cut before the family
// leaves, so there are just two deadlines: one for the routes that cross it, and one for the rest.
import ./household { Errand }

fn crosses_field(errand: Errand) -> Bool { errand.chore.route.places.has(:field) }

pub fn late_for(errands: [Errand], in_field: Int, elsewhere: Int) -> List<Errand> {
  errands.filter(errand => errand.end > if crosses_field(errand) { in_field } else { elsewhere })
}

// Each set of these errands that some pair of deadlines, from now on, would overtake. The set only
// changes as a deadline passes an errand's end, so those are the times to try.
pub fn as_deadlines_ease(errands: [Errand], now: Int) -> List<List<Errand>> {
  claim every late in result {
    any in_field: Int { any elsewhere: Int { late == late_for(errands, in_field, elsewhere) } }
  }

  claim every in_field: Int {
    every elsewhere: Int {
      if now <= in_field and now <= elsewhere { result.has(late_for(errands, in_field, elsewhere)) }
    }
  }

  field_times = [now] + errands.filter(crosses_field).map(errand => errand.end)
  other_times = [now] + errands.filter(errand => not crosses_field(errand)).map(errand => errand.end)
  field_times.flat_map(in_field => other_times.map(elsewhere => late_for(errands, in_field, elsewhere)))
}
