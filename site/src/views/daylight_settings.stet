// The family's hours of daylight, and whether it keeps to them.
import messages
import time { TimeOfDay }
import ../clock
import ../rules/daylight { Dawn, Dusk }
import ../state

table Say    | text: Literal? {
  title      | `Daylight`
  keep       | `Keep to daylight`
  hint       | `Leave, and make trips, while it's light. Work in the house or the yard goes at any hour.`
  dawn       | `Dawn`
  dusk       | `Dusk`
  dawn_range | `Give a time from 4:00 to 8:00 AM for dawn.`
  dusk_range | `Give a time from 4:00 to 8:00 PM for dusk.`
}

Say is translated

pub view DaylightSettings() {
  var problem = ""

  fn set_dawn(minutes: Int) {
    @problem = ""
    if Dawn.of(minutes) is some(dawn) { state.set_dawn(dawn) } else { @problem = say(:dawn_range) }
  }

  fn set_dusk(minutes: Int) {
    @problem = ""
    if Dusk.of(minutes) is some(dusk) { state.set_dusk(dusk) } else { @problem = say(:dusk_range) }
  }

  <section class="panel">
    <hgroup><h2>{say(:title)}</h2><p>{say(:hint)}</p></hgroup>
    <label>
      <input
        type="checkbox"
        role="switch"
        checked={state.household.daylight.is_kept}
        on.change={state.keep_to_daylight(checked)}
      />
      {say(:keep)}
    </label>
    <div class="hours">
      <TimeField
        label={say(:dawn)}
        minutes={state.household.daylight.dawn}
        on.enter={set_dawn(value)}
      />
      <TimeField
        label={say(:dusk)}
        minutes={state.household.daylight.dusk}
        on.enter={set_dusk(value)}
      />
    </div>
    if not @problem.is_empty() { <p class="alert danger" role="alert">{@problem}</p> }
  </section>
}

// A browser reports a change at each key, so 8:05 is 8:00 on the way. A time that's typed counts
// only at Enter or on leaving the field, and one from a phone's picker counts at once.
view TimeField(label: Str, minutes: Int, on.enter: Int) {
  var draft: TimeOfDay? = none
  var is_typing = false

  fn enter() {
    @is_typing = false
    if @draft.take() is some(time) { on.enter(time.ms_since_midnight() / 60_000) }
  }

  fn change(time: TimeOfDay) {
    @draft = time
    if not @is_typing { enter() }
  }

  <label>
    {label}
    <input
      type="time"
      required
      value={@draft else clock.time_of_day(minutes)}
      on.keydown={if event.key == "Enter" { enter() } else { @is_typing = true }}
      on.change={change(value)}
      on.blur={enter()}
    />
  </label>
}
