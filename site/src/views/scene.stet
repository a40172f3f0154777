// A slice through the homestead, with the water at one moment of the forecast.
import ../clock
import ../rules/gauge { Flood }
import ../rules/memory { Ground, Place, ground_of }
import ../state
import ../words
import ./figures { Cow, House, Palm, Person, Rice, StrawStack, Woman }
import ./scale { Scale }

const width = 800.0
const height = 340.0
const river_width = 120.0
const terrace_width = 170.0

// The house is this many centimeters tall, with a little sky above it.
const headroom = 270

pub view Scene(time: Int, label: Str) {
  live grounds = Place.all.map(place => ground_of(state.household.memories, place))
  live levels = level_scale(@grounds)
  live level = state.forecast.level_at(time)

  <svg
    class="scene"
    class.night={clock.is_night(state.household.daylight, time)}
    viewBox="0 0 {width} {height}"
    role="img"
    aria-label={label}
  >
    <rect class="sky" width={width} height={height}/>
    <circle class="sun" cx="200" cy="56" r="26"/>
    <path class="cloud" d="M400 62a16 16 0 0 1 22 -16a24 24 0 0 1 46 -2a15 15 0 0 1 22 18Z"/>
    <g class="land">
      <path
        class="far-bank"
        d="M0 340V232q30 -24 56 -6q26 -34 62 -8q40 -18 66 4q36 -30 70 -4q40 -26 78 -2q44 -40 86 -8q40 -34 84 -10q46 -40 92 -12q50 -44 104 -14q50 -30 102 -8V340Z"
      />
      for i, place in Place.all key place {
        if @grounds[i].basis != :no_memory {
          <Figures
            place={place}
            x={left_of(place) + terrace_width / 2.0}
            ground={@grounds[i].lowest}
            levels={@levels}
          />
        }
      }
      <g class="flood" transform="translate(0 {@levels.at(@level)})"><Water/></g>
      <GaugePost levels={@levels}/>
      for i, place in Place.all key place {
        <Terrace place={place} ground={@grounds[i]} levels={@levels}/>
      }
    </g>
  </svg>
}

fn left_of(place: Place) -> F64 { river_width + terrace_width * F64(Int(place)) }

// The scale depends only on the ground, so the land holds still while the forecast changes.
fn level_scale(grounds: [Ground]) -> Scale {
  known = grounds.filter(ground => ground.basis != :no_memory).map(ground => ground.lowest)
  low = (known + [gauge.danger_level]).min() else panic("the list has a level")
  high = (known + [gauge.danger_level + 100]).max() else panic("the list has a level")
  Scale { low: low - 70, high: high + headroom, from: height, to: 0.0 }
}

view Figures(place: Place, x: F64, ground: Int, levels: Scale) {
  <g transform="translate({x} {levels.at(ground)}) scale({levels.at(0) - levels.at(1)})">
    match place {
      :field => {
        <Cow x={-8}/>
        for stalk in [-92, -70, 66, 88] { <Rice x={stalk}/> }
      }
      :path => {
        <Palm x={48}/>
        <Person x={-30}/>
      }
      :yard => {
        <StrawStack x={-26}/>
        <Woman x={60}/>
      }
      :floor => <House/>
    }
  </g>
}

view Terrace(place: Place, ground: Ground, levels: Scale) {
  x = left_of(place)

  if ground.basis == :no_memory {
    <text class="unknown at-{place.name}" x={x + terrace_width / 2.0} y="190">"?"</text>
  } else {
    y = levels.at(ground.lowest)
    <g class="terrace at-{place.name}">
      <path class="earth" d="M{x} {y}h{terrace_width}l14 {height}h{-terrace_width - 28.0}Z"/>
      <line x1={x + 3.0} x2={x + terrace_width - 3.0} y1={y + 3.0} y2={y + 3.0}/>
    </g>
  }
}

view Water() {
  <path class="waves" d="M-40 0{"q10 -4 20 0t20 0".repeat(22)}v900H-40Z"/>
}

// The post is striped every 20 cm, and marked with three floods that people remember.
view GaugePost(levels: Scale) {
  top = levels.at(2200)

  <rect fill="#fbf7ee" x="26" y={top} width="18" height={height - top}/>
  for level in levels.ticks(40) if level < 2200 {
    <rect
      fill="#b3261e"
      x="26"
      y={levels.at(level + 20)}
      width="18"
      height={levels.at(0) - levels.at(20)}
    />
  }
  for flood in [Flood.of_2019, :of_1998, :of_2022] {
    <path class="record" d="M44 {levels.at(flood.peak)}h10"/>
    <text class="year" x="58" y={levels.at(flood.peak) + 5.0}>{words.year(flood)}</text>
  }
}
