// Says why something in the field doesn't go with the family, though it's ticked.
import messages
import ../rules/chore { Chore }
import ../state

table Say   | text: Literal? {
  cut_off   | `The field could go under before you reach the shelter, so this can't go with you.`
  too_close | `The field could go under less than an hour after you reach the shelter, so this can't go with you.`
}

Say is translated

pub view FieldNote(chore: Chore) {
  if state.load.cut_off.has(chore) {
    <span class="step-note cut-off">
      {say(if state.load.lacks_only_spare_hour { :too_close } else { :cut_off })}
    </span>
  }
}
