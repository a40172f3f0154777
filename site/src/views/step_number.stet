// Ties a bar on the timeline to its step in the list.
import locale
import ../rules/chore { Chore }
import ../state

pub view StepNumber(chore: Chore) {
  if state.steps.find_where(step => step.id == chore.id) is some(position) {
    <span class="step-number kind-{chore.kind.name}">{locale.number(position + 1)}</span>
  }
}
