// Lets a person play the forecast through, and see how deep the water could be at each moment.
import icons { Icon }
import messages
import ../rules/forecast { horizon, minutes_a_day, quarter_hour }
import ../rules/memory { Place, ground_of }
import ../state
import ../words
import ./scene { Scene }

table Say             | text: Literal? {
  scene(when: Text)   | `Your field, path, yard and house, with the water at {when}`
  time                | `Time`
  at_peak(when: Text) | `At its highest, {when}`
  play                | `Watch the water rise`
  pause               | `Pause`
  gauge               | `Gauge`
  dry                 | `dry`
  unknown             | `unknown`
  up_to(depth: Int)   | `up to {depth} cm`
}

Say is translated

pub view Preview() {
  // These are minutes from the forecast's start. Until one is chosen, the scene shows the peak.
  var chosen: Int? = none
  var is_playing = false
  live elapsed = @chosen else peak_day() * minutes_a_day
  live time = state.forecast.start + @elapsed
  live when = words.when(@time)

  task play {
    run while @is_playing

    if @chosen is none or @elapsed == horizon { @chosen = 0 }
    while @elapsed < horizon {
      await sleep(40ms)
      @chosen = @elapsed + quarter_hour
    }

    @is_playing = false
  }

  fn choose(minutes: Int) {
    @is_playing = false
    @chosen = minutes
  }

  <div class="player">
    <button type="button" on.click={@is_playing = not @is_playing}>
      <Icon name={if @is_playing { icons.pause } else { icons.play }}/>
      {say(if @is_playing { :pause } else { :play })}
    </button>
    <input
      type="range"
      min="0"
      max={horizon}
      step={quarter_hour}
      aria-label={say(:time)}
      aria-valuetext={@when}
      value={@elapsed}
      on.input={choose(value)}
    />
    <strong class="moment">
      {if @chosen is none { say(:at_peak(@when)) } else { @when }}
    </strong>
  </div>
  <div class="picture">
    <Scene time={@time} label={say(:scene(@when))}/>
    <Depths level={state.forecast.level_at(@time)}/>
  </div>
}

fn peak_day() -> Int {
  state.forecast.levels.find(state.forecast.peak()) else panic("the peak is one of the levels")
}

view Depths(level: Int) {
  <dl class="depths">
    <div><dt>{say(:gauge)}</dt><dd>{words.meters(level)}</dd></div>
    for place in Place.all {
      <div><dt>{words.place(place)}</dt><dd>{depth_at(place, level)}</dd></div>
    }
  </dl>
}

fn depth_at(place: Place, level: Int) -> Text {
  ground = ground_of(state.household.memories, place)
  if ground.basis == :no_memory { return say(:unknown) }
  say(if level > ground.lowest { :up_to(level - ground.lowest) } else { :dry })
}
