// Points out a person's trip that may have been entered as too short.
import messages
import ../rules/chore { Chore }
import ../state
import ../words

table Say               | text: Literal? {
  too_short(walk: Text) | `This trip is shorter than the {walk} walk there and back.`
}

Say is translated

pub view TripNote(chore: Chore) {
  if state.household.is_short_trip(chore) {
    <span class="step-note">
      {say(:too_short(words.duration(state.household.walk_both_ways())))}
    </span>
  }
}
