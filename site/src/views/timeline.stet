// The plan as a row of bars for each helper, with the times that it's racing against.
import icons { Icon }
import messages
import ../clock
import ../rules/chore { Chore }
import ../rules/memory { Place }
import ../rules/plan { Plan }
import ../state
import ../words
import ./kind_icon { KindIcon }
import ./scale { Scale }

table Say | text: Literal? {
  title   | `Who does what`
  leave   | `Leave`
}

Say is translated

// A stretch of one helper's time.
data Bar { helper_id: Int, chore: Chore, start: Int, end: Int, is_under_way: Bool }

// The list of steps says all of this in words, so screen readers skip it.
pub view Timeline(plan: Plan) {
  live bars = bars_of(plan)
  live times = time_scale(@bars)

  if not @bars.is_empty() {
    <section class="panel timeline" aria-hidden="true">
      <h2>{say(:title)}</h2>
      <div class="scroller">
        <div class="chart">
          <div class="backdrop"><Hours times={@times}/><Limits times={@times}/></div>
          for helper in state.household.helpers {
            <div class="name">{helper.name}</div>
            <div class="lane">
              for bar in @bars.filter(it => it.helper_id == helper.id) key bar.chore.id {
                <ChoreBar bar={bar} times={@times}/>
              }
            </div>
          }
        </div>
      </div>
    </section>
  }
}

fn bars_of(plan: Plan) -> List<Bar> {
  under_way = state.household.errands(state.now).flat_map(errand => errand.crew.map(helper => {
    Bar {
      helper_id: helper.id,
      chore: errand.chore,
      start: state.now,
      end: errand.end,
      is_under_way: true,
    }
  }))

  planned = plan.schedule.in_order()
    .flat_map(slot => state.household.helpers_at(slot.crew).map(helper => {
      Bar {
        helper_id: helper.id,
        chore: slot.chore,
        start: slot.start,
        end: slot.end(),
        is_under_way: false,
      }
    }))

  under_way + planned
}

// The scale reaches to the departure and the water, unless that would leave the bars too small.
fn time_scale(bars: [Bar]) -> Scale {
  work = (bars.map(bar => bar.end).max() else state.now) - state.now
  limits = Place.all.filter_map(place => state.cutoffs.of_place(place))
    + [state.cutoffs.last_departure() else 0]
  furthest = limits.map(time => time - state.now).filter(span => span <= work * 3).max() else 0
  span = max(max(work, furthest), 60)
  Scale { low: state.now, high: state.now + span + span / 12, from: 0.0, to: 100.0 }
}

view ChoreBar(bar: Bar, times: Scale) {
  <div
    class="bar kind-{bar.chore.kind.name}"
    class.under-way={bar.is_under_way}
    data-tip={bar.chore.name}
    style.left="{times.at(bar.start)}%"
    style.right="{100.0 - times.at(bar.end)}%"
  >
    <KindIcon kind={bar.chore.kind}/>
    <span class="label">{bar.chore.name}</span>
  </div>
}

view Hours(times: Scale) {
  for night in clock.nights(state.household.daylight, times.low, times.high) key night.dusk {
    (from, to) = (max(night.dusk, times.low), min(night.dawn, times.high))
    if from < to {
      <div class="night" style.left="{times.at(from)}%" style.right="{100.0 - times.at(to)}%"></div>
    }
  }
  for hour in times.ticks((times.high - times.low).ceil_div(8 * 60) * 60) {
    <div class="hour" style.left="{times.at(hour)}%"><span>{words.time(hour)}</span></div>
  }
}

view Limits(times: Scale) {
  for place in Place.all {
    if state.cutoffs.of_place(place) is some(time) and times.low <= time <= times.high {
      <div class="limit at-{place.name}" style.left="{times.at(time)}%">
        <span><Icon name={icons.waves}/>{words.place(place)}</span>
      </div>
    }
  }
  if state.advice is :leave_by(time) and time <= times.high {
    <div class="limit leave" style.left="{times.at(time)}%"><span>{say(:leave)}</span></div>
  }
}
