// The fields in which a forecast is entered, and others are tried.
import icons { Icon }
import messages
import widgets/dialog
import ../clock
import ../rules/forecast { Forecast, Level, Minute, minutes_a_day }
import ../rules/sample { Scenario }
import ../state
import ../words

table Say                      | text: Literal? {
  enter_new                    | `Enter a new forecast`
  examples                     | `Or try an example`
  scenario(scenario: Scenario) | `{scenario, select, ordinary {Ordinary rains} rising {Rising river} big {Big flood} other {Worse than 2019}}`
  new_title                    | `New forecast`
  new_hint                     | `Give the gauge's level in meters, from the radio or a text message.`
  measured_at                  | `Measured at`
  level_after(days: Int)       | `{days, plural, =0 {Level then} one {After # day} other {After # days}}`
  not_yet                      | `That time hasn't come yet. Give the time when the river was measured.`
  too_old                      | `That forecast has run out already. Give a newer one.`
  use_it                       | `Use this forecast`
  cancel                       | `Cancel`
}

Say is translated

type Meters = Decimal(2)
type Reading = Meters where 12.00 <= it <= 24.00, "Give a level from 12 to 24 meters."

fn level_of(reading: Reading) -> Level { reading.units }

fn reading_of(level: Level) -> Reading { Meters.units(level) }

pub view ForecastFields() {
  var is_entering = false

  <div class="levels">
    for day, level in state.forecast.levels key day {
      time = state.forecast.start + day * minutes_a_day
      <label>
        <span>{words.time(time)}<br/>{words.day(time)}</span>
        <input
          aria-label={words.when(time)}
          inputmode="decimal"
          required
          value={reading_of(level)}
          on.change={state.set_level(day, level_of(value))}
        />
      </label>
    }
  </div>
  <button type="button" class="primary" on.click={@is_entering = true}>
    <Icon name={icons.radio_tower}/>
    {say(:enter_new)}
  </button>
  <div class="examples" role="group" aria-label={say(:examples)}>
    <span class="muted">{say(:examples)}</span>
    for scenario in Scenario.all {
      <button
        type="button"
        class="small"
        aria-pressed={state.forecast.levels == scenario.levels}
        on.click={state.try_forecast(scenario.forecast(clock.last_quarter_hour()))}
      >
        {say(:scenario(scenario))}
      </button>
    }
  </div>
  if @is_entering { <NewForecast on.close={@is_entering = false}/> }
}

// Every field starts blank, so that an old forecast's numbers can't pass for a new one's, nor the
// present for the time of a reading.
view NewForecast(on.close) {
  var measured_at: Moment? = none
  var readings: List<Reading?> = [none, none, none, none]
  var problem = ""

  fn submit() {
    start = clock.minute_of(@measured_at else return)
    [first, second, third, fourth] = @readings.filter_map(it => it).map(level_of) else return
    if start > clock.plan_start {
      @problem = say(:not_yet)
    } else if start + forecast.horizon < clock.plan_start {
      @problem = say(:too_old)
    } else {
      state.enter_forecast(Forecast { start, levels: [first, second, third, fourth] })
      on.close()
    }
  }

  <dialog.Dialog aria-label={say(:new_title)} on.close={on.close()}>
    <form on.submit={submit()}>
      <h2>{say(:new_title)}</h2>
      <p class="muted">{say(:new_hint)}</p>
      <label>
        {say(:measured_at)} <input
          type="datetime-local"
          required
          autofocus
          value={edit @measured_at}
        />
      </label>
      <div class="levels">
        for day in 0..@readings.size {
          <label>
            {say(:level_after(day))}
            <input inputmode="decimal" required value={edit @readings[day]}/>
          </label>
        }
      </div>
      if not @problem.is_empty() { <p class="alert danger" role="alert">{@problem}</p> }
      <footer>
        <button type="button" on.click={on.close()}>{say(:cancel)}</button>
        <button class="primary">{say(:use_it)}</button>
      </footer>
    </form>
  </dialog.Dialog>
}
