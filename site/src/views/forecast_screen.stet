// The forecast at the gauge, beside what it means at home.
import messages
import ../clock
import ../rules/memory { Place, ground_of }
import ../state
import ../words
import ./example { MadeUpTag }
import ./forecast_form { ForecastFields }
import ./preview { Preview }
import ./river_chart { RiverChart }

table Say               | text: Literal? {
  at_gauge              | `At the gauge`
  gauge_name            | `Jamuna at Bahadurabad, in meters`
  at_home               | `At your home`
  no_memory             | `No memories yet`
  unknown               | `Needs a new forecast`
  stays_dry             | `Should stay dry`
  maybe_under           | `May be under water now`
  could_flood           | `Could go under from`
  at_latest(when: Text) | `Perhaps not until {when}`
  drained               | `It may have been under water. Check that it has drained.`
  may_stay_dry          | `Or it may stay dry`
}

Say is translated

pub view ForecastScreen() {
  <div class="sides">
    <section class="panel">
      <h2>{say(:at_home)}<MadeUpTag/></h2>
      <Preview/>
      <ul class="places">
        for place in Place.all { <PlaceOutlook place={place}/> }
      </ul>
    </section>
    <section class="panel">
      <hgroup><h2>{say(:at_gauge)}<MadeUpTag/></h2><p>{say(:gauge_name)}</p></hgroup>
      <RiverChart/>
      <ForecastFields/>
    </section>
  </div>
}

view PlaceOutlook(place: Place) {
  live ground = ground_of(state.household.memories, place)
  live latest = state.forecast.floods_at(@ground.highest, state.situation.clock)

  <li class="at-{place.name}">
    <h3>{words.place(place)}</h3>
    match state.cutoffs.of_place(place) {
      _ if @ground.basis == :no_memory => <strong>{say(:no_memory)}</strong>
      none if clock.plan_start > state.forecast.end() => <strong>{say(:unknown)}</strong>
      none => <strong>{say(:stays_dry)}</strong>
      some(earliest) if earliest <= clock.plan_start => <strong>{say(:maybe_under)}</strong>
      some(earliest) => {
        <span>{say(:could_flood)}</span>
        <strong>{words.when(earliest)}</strong>
        <small>
          if @latest is some(time) {
            {say(:at_latest(words.when(time)))}
          } else {
            {say(:may_stay_dry)}
          }
        </small>
      }
    }
    if state.situation.has_drained(place) { <p class="step-note drained">{say(:drained)}</p> }
  </li>
}
