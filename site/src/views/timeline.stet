// The plan as a row of bars for each helper, with the times that it's racing against.
import icons { Icon }
import messages
import ../clock
import ../rules/chore { Chore }
import ../rules/cutoffs { way_out }
import ../rules/memory { Place }
import ../rules/plan { Plan }
import ../state
import ../words
import ./kind_icon { KindIcon }
import ./scale { Scale }
import ./step_number { StepNumber }

table Say           | text: Literal? {
  title             | `Who does what`
  leave(when: Text) | `Leave by {when}`
}

Say is translated

// A stretch of one helper's time.
data Bar { helper_id: Int, chore: Chore, start: Int, end: Int, is_under_way: Bool }

// The percentage of a lane that a step's number takes up on a small phone, and on a wide screen.
const narrow_number = 10.5
const wide_number = 3.0

// The list of steps says all of this in words, so screen readers skip it.
pub view Timeline(plan: Plan) {
  live bars = bars_of(plan)
  live times = time_scale(@bars)
  live limits = limits_within(@times)

  if not @bars.is_empty() {
    <section class="panel timeline" aria-hidden="true">
      <h2>{say(:title)}</h2>
      <div class="chart" style.--limits={@limits.size + Int(state.advice is :leave_by(_))}>
        <div class="backdrop"><Hours times={@times}/><Limits limits={@limits} times={@times}/></div>
        for helper in state.household.helpers {
          <div class="name">{helper.name}</div>
          <Lane bars={@bars.filter(it => it.helper_id == helper.id)} times={@times}/>
        }
      </div>
      <ul class="legend">
        for chore in state.steps { <li><StepNumber chore={chore}/>{chore.name}</li> }
      </ul>
    </section>
  }
}

fn bars_of(plan: Plan) -> List<Bar> {
  under_way = state.situation.errands().flat_map(errand => errand.crew.map(helper => {
    Bar {
      helper_id: helper.id,
      chore: errand.chore,
      start: clock.plan_start,
      end: max(errand.end, clock.plan_start),
      is_under_way: true,
    }
  }))

  planned = plan.schedule.in_order()
    .flat_map(slot => state.household.helpers_at(slot.crew).map(helper => {
      Bar {
        helper_id: helper.id,
        chore: slot.chore,
        start: slot.start,
        end: slot.end(),
        is_under_way: false,
      }
    }))

  under_way + planned
}

// The scale reaches to the departure, and to the water in the field and on the way out, unless that
// would leave the bars too small.
fn time_scale(bars: [Bar]) -> Scale {
  work = (bars.map(bar => bar.end).max() else clock.plan_start) - clock.plan_start
  times = state.cutoffs
  limits = [times.field, times.of_route(way_out), times.last_departure()].filter_map(time => time)
  furthest =
    limits.map(time => time - clock.plan_start).filter(span => span <= work * 3).max() else 0
  span = max(max(work, furthest), 60)
  Scale { low: clock.plan_start, high: clock.plan_start + span + span / 12, from: 0.0, to: 100.0 }
}

view Lane(bars: [Bar], times: Scale) {
  live narrow_rows = rows_of(bars, times, narrow_number)
  live wide_rows = rows_of(bars, times, wide_number)

  <div class="lane">
    for i, bar in bars key bar.chore.id {
      <ChoreBar bar={bar} times={times} narrow_row={@narrow_rows[i]} wide_row={@wide_rows[i]}/>
    }
  </div>
}

// Each bar's row in its lane, from 1. One that's too short for its number has it alongside, which
// may push the next bar down.
fn rows_of(bars: [Bar], times: Scale, number_width: F64) -> List<Int> {
  var rows = List<Int>(), filled_to = List<F64>()
  for bar in bars {
    (left, right) = (times.at(bar.start), times.at(bar.end))
    row = filled_to.find_where(edge => edge <= left) else filled_to.size
    if row == filled_to.size { filled_to.push(0.0) }
    filled_to[row] = if right - left < number_width { right + number_width } else { right }
    rows.push(row + 1)
  }

  rows
}

view ChoreBar(bar: Bar, times: Scale, narrow_row: Int, wide_row: Int) {
  <div
    class="bar kind-{bar.chore.kind.name}"
    class.under-way={bar.is_under_way}
    data-tip={bar.chore.name}
    style.margin-left="{times.at(bar.start)}%"
    style.width="{times.at(bar.end) - times.at(bar.start)}%"
    style.--narrow-row={narrow_row}
    style.--wide-row={wide_row}
  >
    <StepNumber chore={bar.chore}/>
    <KindIcon kind={bar.chore.kind}/>
    <span class="label">{bar.chore.name}</span>
  </div>
}

view Hours(times: Scale) {
  for night in clock.nights(state.household.daylight, times.low, times.high) key night.dusk {
    (from, to) = (max(night.dusk, times.low), min(night.dawn, times.high))
    if from < to {
      <div class="night" style.left="{times.at(from)}%" style.right="{100.0 - times.at(to)}%"></div>
    }
  }
  for hour in times.ticks((times.high - times.low).ceil_div(8 * 60) * 60) {
    <div class="hour" style.left="{times.at(hour)}%">
      <span>
        {words.time(hour)}
        if clock.date_of(hour) != clock.date_of(clock.this_minute) { <br/>{words.day(hour)} }
      </span>
    </div>
  }
}

// The places that could go under on this scale, and when, with the soonest first.
fn limits_within(times: Scale) -> List<(Place, Int)> {
  cuts = Place.all.filter_map(place => (place, try state.cutoffs.of_place(place)))
  cuts.filter(((_, time)) => times.low <= time <= times.high).sorted_by(((_, time)) => time)
}

// Each label has a line to itself, since a phone has no room for two. A departure that's beyond the
// scale is still given, at its edge.
view Limits(limits: [(Place, Int)], times: Scale) {
  for row, (place, time) in limits key place {
    <div class="limit at-{place.name}" style.--row={row} style.--at="{times.at(time)}%">
      <span><Icon name={icons.waves}/>{words.place(place)}</span>
    </div>
  }
  if state.advice is :leave_by(time) {
    <div
      class="limit leave"
      class.beyond={time > times.high}
      style.--row={limits.size}
      style.--at="{times.at(min(time, times.high))}%"
    >
      <span>
        {say(:leave(words.brief_when(time)))}
        if time > times.high { <Icon name={icons.arrow_right}/> }
      </span>
    </div>
  }
}
