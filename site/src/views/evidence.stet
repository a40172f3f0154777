// Shows how the memories of each place narrow down the level at which it goes under.
import messages
import ../rules/gauge
import ../rules/memory { Ground, Place, ground_of }
import ../state
import ../words
import ./scale { Scale }

table Say                              | text: Literal? {
  title                                | `What your memories say`
  hint                                 | `Each bar has the gauge levels that fit one memory. The plan uses the solid line.`
  between(lowest: Text, highest: Text) | `Goes under when the gauge is between {lowest} and {highest}.`
  above(lowest: Text)                  | `Dry up to {lowest}. Nobody has seen how much more it can take.`
  disputed(lowest: Text)               | `These memories can't all be right, so the plan uses the most cautious one: {lowest}.`
  no_memory                            | `No memories yet, so it could go under at any level.`
}

Say is translated

// The positions are percentages of a bar's track.
const levels = Scale { low: 1800, high: 2150, from: 0.0, to: 100.0 }

pub view Evidence() {
  <section class="panel">
    <hgroup><h2>{say(:title)}</h2><p>{say(:hint)}</p></hgroup>
    for place in Place.all { <PlaceEvidence place={place}/> }
    <div class="track axis" aria-hidden="true">
      for level in levels.ticks(100) {
        <span style.left="{percent(level)}%">{words.meters(level)}</span>
      }
    </div>
  </section>
}

view PlaceEvidence(place: Place) {
  live ground = ground_of(state.household.memories, place)
  live memories =
    state.household.memories.filter(it => it.place == place).sorted_by(it => it.flood.year)

  <div class="evidence at-{place.name}">
    <h3>{words.place(place)}</h3>
    <p class.doubt={@ground.basis != :agreed}>{finding(@ground)}</p>
    <div class="track" aria-hidden="true">
      for memory in @memories key memory.flood {
        <div class="memory">
          <span>{words.year(memory.flood)}</span>
          <i
            class.open={memory.mark == :dry}
            style.left="{percent(memory.lowest())}%"
            style.right="{100.0 - percent(memory.highest())}%"
          ></i>
        </div>
      }
      <div
        class="range"
        style.left="{percent(@ground.lowest)}%"
        style.right="{100.0 - percent(@ground.highest)}%"
      ></div>
    </div>
  </div>
}

fn percent(level: Int) -> F64 { levels.at(level.clamp(levels.low, levels.high)) }

fn finding(ground: Ground) -> Text {
  lowest = words.meters(ground.lowest)
  say(match ground.basis {
    :no_memory => :no_memory
    :disputed => :disputed(lowest)
    :agreed if ground.highest == gauge.top => :above(lowest)
    :agreed => :between(lowest, words.meters(ground.highest))
  })
}
