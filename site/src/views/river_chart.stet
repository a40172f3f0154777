// The forecast as a curve that can be dragged, crossing the level at which each place goes under.
import messages
import ../clock
import ../rules/forecast { Forecast, Level, highest_level, lowest_level, minutes_a_day }
import ../rules/gauge
import ../rules/memory { Place, ground_of }
import ../state
import ../words
import ./scale { Scale }

table Say | text: Literal? {
  label   | `The forecast river level, and the level at which each place could go under`
  danger  | `Danger level`
  hint    | `Drag a point to see what a higher or lower river would mean.`
}

Say is translated

const width = 420.0
const height = 250.0
const left = 56.0
const right = 348.0
const bottom = 226.0
const line_height = 13.0

// The scale holds still during a drag, or the point would run away from the pointer.
data Drag { day: Int, level_before: Level, grabbed_at: F64, scale: Scale }

pub view RiverChart() {
  var drag: Drag? = none
  live levels = @drag?.scale else level_scale(state.forecast)
  live times = Scale {
    low: state.forecast.start,
    high: state.forecast.end(),
    from: left,
    to: right,
  }

  live points = List.filled_by(4, day => {
    (@times.at(state.forecast.start + day * minutes_a_day), @levels.at(state.forecast.levels[day]))
  })

  live curve = @points.map(((x, y)) => "{x},{y}").join(" ")

  fn grab(day: Int, pointer_y: F64) {
    @drag = Drag {
      day,
      level_before: state.forecast.levels[day],
      grabbed_at: pointer_y,
      scale: @levels,
    }
  }

  // The point moves as far as the pointer has, so it doesn't jump to a finger that's off center.
  fn drag_to(pointer_y: F64, drawn_height: F64) {
    held = @drag else return
    y = held.scale.at(held.level_before) + (pointer_y - held.grabbed_at) * height / drawn_height
    state.set_level(held.day, held.scale.value_at(y).clamp(lowest_level, highest_level))
  }

  fn cancel_drag() {
    held = @drag.take() else return
    state.set_level(held.day, held.level_before)
  }

  <svg
    class="river"
    viewBox="0 0 {width} {height}"
    role="img"
    aria-label={say(:label)}
    on.pointermove={drag_to(event.client_y, event.height)}
    on.pointerup={@drag = none}
    on.pointercancel={cancel_drag()}
  >
    <polygon class="water" points="{left},{bottom} {@curve} {right},{bottom}"/>
    <Axes levels={@levels} times={@times}/>
    <PlaceLines levels={@levels} times={@times}/>
    <polyline class="curve" points={@curve}/>
    for day, (x, y) in @points key day {
      <g class="handle" data-day={day} on.pointerdown={grab(day, event.client_y)} on.pointermove={}>
        <circle class="reach" cx={x} cy={y} r="22"/>
        <circle class="knob" cx={x} cy={y} r="8"/>
      </g>
    }
  </svg>
  <p class="hint">{say(:hint)}</p>
}

// There's always room to drag a point a little beyond the rest.
fn level_scale(forecast: Forecast) -> Scale {
  lowest_river = forecast.levels.min() else panic("a forecast has levels")
  lowest = min(lowest_river, known_grounds().last()?.1 else lowest_river)
  Scale {
    low: min(1880, lowest - 20),
    high: max(2140, forecast.peak() + 20),
    from: bottom,
    to: 10.0,
  }
}

view Axes(levels: Scale, times: Scale) {
  for level in levels.ticks(if levels.high - levels.low > 400 { 200 } else { 50 }) {
    <line class="rule" x1={left} x2={right} y1={levels.at(level)} y2={levels.at(level)}/>
    <text class="tick" x={left - 12.0} y={levels.at(level) + 4.0} text-anchor="end">
      {words.level(level)}
    </text>
  }
  for day in 0..=forecast.days_ahead {
    time = times.low + day * minutes_a_day
    <text class="tick" x={times.at(time)} y={bottom + 17.0} text-anchor="middle">
      {words.day(time)}
    </text>
  }

  danger = levels.at(gauge.danger_level)

  <line class="danger-line" x1={left} x2={right} y1={danger} y2={danger}/>
  <text class="danger-label" x={right - 14.0} y={danger + 13.0} text-anchor="end">
    {say(:danger)}
  </text>
  if times.low <= clock.plan_start <= times.high {
    <line
      class="now"
      x1={times.at(clock.plan_start)}
      x2={times.at(clock.plan_start)}
      y1={levels.to}
      y2={bottom}
    />
  }
}

// The places that have memories, from the highest down, each with its lowest ground.
fn known_grounds() -> List<(Place, Int)> {
  grounds = Place.all.map(place => (place, ground_of(state.household.memories, place)))
  known = grounds.filter(((_, ground)) => ground.basis != :no_memory)
  known.map(((place, ground)) => (place, ground.lowest)).sorted_by(((_, lowest)) => -lowest)
}

view PlaceLines(levels: Scale, times: Scale) {
  live grounds = known_grounds()
  live label_ys = spread_out(@grounds.map(((_, lowest)) => levels.at(lowest)))

  for i, (place, lowest) in @grounds key place {
    y = levels.at(lowest)
    <g class="place at-{place.name}">
      <polyline points="{left},{y} {right},{y} {right + 10.0},{@label_ys[i]}"/>
      <text x={right + 13.0} y={@label_ys[i] + 4.0}>{words.place(place)}</text>
      if state.cutoffs.of_place(place) is some(time) {
        <circle cx={times.at(time)} cy={y} r="4.5"/>
      }
    </g>
  }
}

// Moves each label down until it clears the one above, since two places may be at the same level.
fn spread_out(ys: [F64]) -> List<F64> {
  var spread = List<F64>()
  for y in ys {
    spread.push(max(y, (spread.last() else -line_height) + line_height))
  }

  spread
}
