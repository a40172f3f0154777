// What the family has to move, who can help, and how far the shelter is.
import icons { Icon }
import messages
import unicode
import extra/sortable { Sortable }
import ../rules/chore { Chore }
import ../rules/sample { UsualChore }
import ../state
import ../words
import ./chore_form { ChoreForm }
import ./daylight_settings { DaylightSettings }
import ./kind_icon { KindIcon }
import ./notes { Notes }

table Say                        | text: Literal? {
  chores                         | `What has to be moved`
  chores_hint                    | `Drag what matters most to the top. When two tasks compete for time, the lower one is given up. A person never is.`
  no_chores                      | `There are no tasks yet.`
  summary(route: Text, duration: Text, hands: Int) | `{route} · {duration} · {hands, plural, one {# helper} other {# helpers}}`
  change                         | `Change`
  change_chore(name: Text)       | `Change: {name}`
  goes_with_us                   | `Goes with us`
  chore_goes_with_us(name: Text) | `Goes with us: {name}`
  add_chore                      | `Add a task`
  usual                          | `Or start from a usual one`
  helpers                        | `Who can help`
  no_helpers                     | `Add everyone who can carry, lead or lift.`
  remove_helper(name: Text)      | `Remove {name}`
  helper_name                    | `Helper's name`
  add_helper                     | `Add`
  name_taken                     | `Someone has that name already.`
  shelter                        | `The shelter`
  walk                           | `Minutes to walk there, at the slowest person's pace`
}

Say is translated

const blank_chore = Chore {
  id: 0,
  name: "",
  kind: :goods,
  route: :house_to_shelter,
  minutes: 60,
  hands: 1,
}

pub view FamilyScreen() {
  <div class="sides">
    <Chores/>
    <div class="asides">
      <Helpers/>
      <section class="panel">
        <h2>{say(:shelter)}</h2>
        <label>
          {say(:walk)}
          <input
            inputmode="numeric"
            required
            value={state.household.walk_minutes}
            on.change={state.set_walk(value)}
          />
        </label>
      </section>
      <DaylightSettings/>
    </div>
  </div>
}

view Chores() {
  var draft: Chore? = none
  live chores = state.household.chores
  live suggestions = UsualChore.all
    .map(usual => usual.chore(words.usual_chore(usual)))
    .filter(usual => not @chores.any(chore => chore.name == usual.name))

  <section class="panel">
    <hgroup>
      <h2>{say(:chores)}</h2>
      <p>
        {say(if @chores.is_empty() { :no_chores } else { :chores_hint })}
      </p>
    </hgroup>
    <Sortable
      class="chores"
      items={@chores}
      id={chore => chore.id}
      name={chore => chore.name}
      label={say(:chores)}
      on.move={state.move_chore(value)}
    >
      view row(chore) { <ChoreRow chore={chore} on.open={@draft = chore}/> }
    </Sortable>
    <div class="row">
      <button type="button" class="primary" on.click={@draft = blank_chore}>
        <Icon name={icons.plus}/>{say(:add_chore)}
      </button>
    </div>
    if not @suggestions.is_empty() {
      <p class="muted">{say(:usual)}</p>
      <div class="row">
        for usual in @suggestions key usual.name {
          <button type="button" class="small" on.click={@draft = usual}>{usual.name}</button>
        }
      </div>
    }
    if @draft is some(draft) {
      <ChoreForm key={draft.id} chore={draft} on.close={@draft = none}/>
    }
  </section>
}

view ChoreRow(chore: Chore, on.open) {
  <div class="chore">
    <KindIcon kind={chore.kind}/>
    <div>
      <strong>{chore.name}</strong>
      <small>
        {say(:summary(words.route(chore.route), words.duration(chore.minutes), chore.hands))}
      </small>
      <Notes chore={chore} listing={:under_its_name}/>
      if chore.can_go_with_us() {
        <label class="along-tick">
          <input
            type="checkbox"
            aria-label={say(:chore_goes_with_us(chore.name))}
            checked={chore.goes_with_us}
            on.change={state.set_goes_with_us(chore.id, checked)}
          />
          {say(:goes_with_us)}
        </label>
        <Notes chore={chore} listing={:under_its_tick}/>
      }
      if state.household.daylight.is_kept and chore.is_belongings_trip() {
        <label class="dark-tick">
          <input
            type="checkbox"
            aria-label={words.chore_can_be_dark(chore.name)}
            checked={chore.can_be_dark}
            on.change={state.allow_dark(chore.id, checked)}
          />
          {words.can_be_dark()}
        </label>
      }
    </div>
    <button
      type="button"
      class="small"
      aria-label={say(:change_chore(chore.name))}
      on.click={on.open()}
    >
      {say(:change)}
    </button>
  </div>
}

view Helpers() {
  var typed = ""
  live name: Text = unicode.trim(@typed)

  // The plan tells helpers apart by name alone.
  live is_taken =
    state.household.helpers.any(helper => unicode.name_key(helper.name) == unicode.name_key(@name))

  fn add() {
    state.add_helper(@name)
    @typed = ""
  }

  <section class="panel">
    <h2>{say(:helpers)}</h2>
    if state.household.helpers.is_empty() { <p class="muted">{say(:no_helpers)}</p> }
    <ul class="helpers" tabindex="-1">
      for helper in state.household.helpers {
        <li>
          {helper.name}
          <button
            type="button"
            class="icon ghost small"
            aria-label={say(:remove_helper(helper.name))}
            on.click={state.remove_helper(helper.id)}
          >
            <Icon name={icons.x}/>
          </button>
        </li>
      }
    </ul>
    <form class="new-helper" on.submit={add()}>
      <input
        aria-label={say(:helper_name)}
        placeholder={say(:helper_name)}
        maxlength="30"
        value={edit @typed}
      />
      <button disabled={@name.is_empty() or @is_taken}>{say(:add_helper)}</button>
    </form>
    if @is_taken { <p class="danger" role="status">{say(:name_taken)}</p> }
  </section>
}
