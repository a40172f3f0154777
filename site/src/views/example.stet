// Keeps an example from being taken for the real thing, and switches between the two.
import messages
import widgets/dialog
import ../state

table Say          | text: Literal? {
  example_family   | `This is an example family. Tell the page how high past floods came at your home, and it says what a forecast means for you.`
  start_own        | `Start with your own home`
  example_forecast | `The forecast is still an example. Enter a real one before you rely on this advice.`
  unreadable       | `What was saved on this device couldn't be read.`
  show_example     | `Erase my answers and show the example`
  erase_title      | `Erase your memories, helpers and tasks?`
  erase            | `Erase`
}

Say is translated

pub view ExampleNotice(on.start) {
  fn start() {
    state.start_own_family()
    on.start()
  }

  if state.is_unreadable {
    <p class="alert danger" role="alert">{say(:unreadable)}</p>
  }
  if state.is_example_family {
    <div class="example">
      <p>{say(:example_family)}</p>
      <button type="button" on.click={start()}>{say(:start_own)}</button>
    </div>
  } else if state.is_example_forecast {
    <div class="example"><p>{say(:example_forecast)}</p></div>
  }
}

pub view EraseButton() {
  if not state.is_example_family {
    <button
      type="button"
      class="link"
      on.click={
        if await dialog.confirm(say(:erase_title), accept: say(:erase), is_destructive: true) {
          state.show_example()
        }
      }
    >
      {say(:show_example)}
    </button>
  }
}
