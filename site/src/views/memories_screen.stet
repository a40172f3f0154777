// Asks how high each remembered flood came.
import messages
import ../rules/gauge { Flood }
import ../rules/memory { Mark, Place }
import ../state
import ../words
import ./evidence { Evidence }
import ./figures { Person }

table Say                       | text: Literal? {
  title                         | `How high did the water come?`
  hint                          | `Pick a flood that someone remembers, and say how deep it was at its worst, on a grown person. Skip whatever you aren't sure of.`
  floods                        | `Past floods`
  answers(count: Int)           | `{count, plural, =0 {no answers} one {# answer} other {# answers}}`
  peak(year: Text, level: Text) | `In {year}, the gauge peaked at {level}.`
  mark(mark: Mark)              | `{mark, select, dry {Stayed dry} ankle {Ankle} knee {Knee} waist {Waist} chest {Chest} other {Over head}}`
  unsure                        | `Not sure`
}

Say is translated

var flood = Flood.of_2019

pub view MemoriesScreen() {
  <div class="sides">
    <section class="panel">
      <hgroup><h2>{say(:title)}</h2><p>{say(:hint)}</p></hgroup>
      <div class="floods" role="group" aria-label={say(:floods)}>
        for choice in Flood.all {
          <button type="button" aria-pressed={choice == @flood} on.click={@flood = choice}>
            <strong>{words.year(choice)}</strong>
            <small>{say(:answers(state.household.memories.count(it => it.flood == choice)))}</small>
          </button>
        }
      </div>
      <p class="peak">{say(:peak(words.year(@flood), words.meters(@flood.peak)))}</p>
      <div class="questions">
        for place in Place.all { <Question place={place}/> }
      </div>
    </section>
    <Evidence/>
  </div>
}

view Question(place: Place) {
  live answer = state.household.mark(@flood, place)

  <fieldset class="question at-{place.name}">
    <legend>{words.place(place)}</legend>
    <Wader answer={@answer}/>
    <div class="marks">
      for mark in Mark.all.reversed() {
        <label>
          <input
            type="radio"
            name={place.name}
            value={mark.name}
            checked={@answer == mark}
            on.change={state.remember(@flood, place, mark)}
          />
          {say(:mark(mark))}
        </label>
      }
      <label>
        <input
          type="radio"
          name={place.name}
          value="unsure"
          checked={@answer is none}
          on.change={state.remember(@flood, place, none)}
        />
        {say(:unsure)}
      </label>
    </div>
  </fieldset>
}

// The pale water shows the range of depths that the answer could mean.
view Wader(answer: Mark?) {
  <svg class="wader" class.unsure={answer is none} viewBox="-40 -190 80 204" aria-hidden="true">
    <Person/>
    for i, depth in [answer?.shallowest else 0, answer?.deepest else 0] key i {
      <rect class="water" x="-200" width="400" height="300" style.translate="0 {-depth}px"/>
    }
    <rect class="earth" x="-200" width="400" height="14"/>
  </svg>
}
