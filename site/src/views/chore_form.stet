// The dialog in which a chore is added or changed.
import messages
import unicode
import widgets/dialog
import ../rules/chore { Chore, Hands, Kind, Minutes, Route }
import ../state
import ../words

table Say             | text: Literal? {
  title               | `Task`
  name                | `What has to be done?`
  kind                | `What is being moved?`
  kind_of(kind: Kind) | `{kind, select, person {A person who needs help} animals {Animals} seed {Seed or food} papers {Papers or medicine} tools {Tools} other {Other things}}`
  route               | `Where?`
  minutes             | `Minutes, there and back`
  hands               | `Helpers needed at once`
  save                | `Save`
  cancel              | `Cancel`
  remove              | `Remove`
}

Say is translated

// A chore that's new has an id that no saved one has.
pub view ChoreForm(chore: Chore, on.close) {
  var name = chore.name
  var kind = chore.kind
  var route = chore.route
  var minutes: Minutes? = chore.minutes
  var hands: Hands? = chore.hands

  fn save() {
    state.save_chore(Chore {
      id: chore.id,
      name: unicode.trim(@name),
      kind: @kind,
      route: if @kind == :person { :house_to_shelter } else { @route },
      minutes: @minutes else return,
      hands: @hands else return,
    })

    on.close()
  }

  fn remove() {
    state.remove_chore(chore.id)
    on.close()
  }

  <dialog.Dialog aria-label={say(:title)} on.close={on.close()}>
    <form on.submit={save()}>
      <h2>{say(:title)}</h2>
      <label>{say(:name)} <input required maxlength="80" value={edit @name}/></label>
      <label>
        {say(:kind)}
        <select value={edit @kind}>
          for choice in Kind.all {
            <option value={choice.name}>{say(:kind_of(choice))}</option>
          }
        </select>
      </label>
      if @kind != :person {
        <label>
          {say(:route)}
          <select value={edit @route}>
            for choice in Route.all {
              <option value={choice.name}>{words.route(choice)}</option>
            }
          </select>
        </label>
      }
      <label>{say(:minutes)} <input inputmode="numeric" required value={edit @minutes}/></label>
      <label>{say(:hands)} <input inputmode="numeric" required value={edit @hands}/></label>
      <footer>
        if state.household.chores.any(saved => saved.id == chore.id) {
          <button type="button" class="danger" on.click={remove()}>{say(:remove)}</button>
        }
        <button type="button" on.click={on.close()}>{say(:cancel)}</button>
        <button class="primary" disabled={unicode.trim(@name).is_empty()}>{say(:save)}</button>
      </footer>
    </form>
  </dialog.Dialog>
}
