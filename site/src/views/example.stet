// Keeps an example from being taken for the real thing, and switches between the two.
import messages
import widgets/dialog
import ../state
import ../words
import ./banner { RealAdvice }

table Say             | text: Literal? {
  example_family      | `This is an example family. Tell the page how high past floods came at your home, and it says what a forecast means for you.`
  start_own           | `Start with your own home`
  example_forecast    | `The forecast is still an example. Enter a real one before you rely on this advice.`
  example_with_order  | `The forecast's levels are only an example. The order to leave still stands.`
  example_levels      | `Example levels`
  entered(when: Text) | `This advice follows the forecast that you entered for {when}.`
  trial               | `You're trying out other levels, so don't act on this advice.`
  trial_with_order    | `These levels are a trial, and not the real forecast. The order to leave still stands.`
  trial_levels        | `Trial levels`
  go_back             | `Go back to the real forecast`
  unreadable          | `What was saved on this device couldn't be read.`
  show_example        | `Erase my answers and show the example`
  erase_title         | `Erase your memories, helpers and tasks?`
  erase               | `Erase`
}

Say is translated

pub view ExampleNotice(on.start) {
  fn start() {
    if state.has_changed_example and not await confirm_erasing() { return }
    state.start_own_family()
    await on.start()
  }

  if state.is_unreadable {
    <p class="alert danger" role="alert">{say(:unreadable)}</p>
  }
  if state.is_example_family {
    <div class="example">
      <p>{say(:example_family)}</p>
      <button type="button" on.click={await start()}>{say(:start_own)}</button>
    </div>
  }
  <ForecastSource/>
}

// Made-up levels are always called so, but in words that cast no doubt on an order to leave.
view ForecastSource() {
  match state.source {
    :trial(real) => <div class="example trial">
      <div class="words">
        if state.is_ordered {
          <p>{say(:trial_with_order)}</p>
        } else {
          <p>{say(:trial)}</p>
          <RealAdvice situation={state.situation_under(real)}/>
        }
      </div>
      <button type="button" on.click={state.try_forecast(real)}>{say(:go_back)}</button>
    </div>
    :example => <div class="example trial">
      <p>
        {say(if state.is_ordered { :example_with_order } else { :example_forecast })}
      </p>
    </div>
    :real => if not state.is_ordered {
      <div class="example"><p>{say(:entered(words.when(state.forecast.start)))}</p></div>
    }
  }
}

// On a phone, the notice at the top is out of sight by the time that the levels show.
pub view MadeUpTag() {
  if state.source != :real {
    <span class="made-up">
      {say(if state.source == :example { :example_levels } else { :trial_levels })}
    </span>
  }
}

fn confirm_erasing() -> Bool {
  await dialog.confirm(say(:erase_title), accept: say(:erase), is_destructive: true)
}

pub view EraseButton() {
  if not state.is_example_family {
    <button
      type="button"
      class="link"
      on.click={if await confirm_erasing() { state.show_example() }}
    >
      {say(:show_example)}
    </button>
  }
}
