// A direct answer. As on a signal generator, a number is entered by pressing its unit.
import ../rules/questions { Attempt }
import ../rules/typed { Unit, with_sign_flipped }

// `on.answer` sends none if the driver asks to be shown. Taking the focus brings up a phone's
// keyboard, which is in the way of someone who prefers hops.
pub view AnswerForm(wanted: Unit, takes_focus: Bool, on.answer: Attempt?) {
  var text = ""
  var nudge = ""

  fn submit(pressed: Unit?) {
    (number, unit) = typed.complete(@text, pressed, wanted) catch unfinished {
      @nudge = unfinished.nudge
      Window.focus("answer")
      return
    }

    on.answer(:said(number, unit))
  }

  fn flip_sign() {
    @text = with_sign_flipped(@text)
    Window.focus("answer")
  }

  <form on.submit={submit(none)}>
    <label class="eyebrow" for="answer">"Answer directly"</label>
    <div class="entry">
      <button type="button" aria-label="Change the sign" on.click={flip_sign()}>"±"</button>
      <input
        id="answer"
        inputmode="decimal"
        autocomplete="off"
        placeholder="A number, then its unit"
        autofocus={takes_focus}
        value={edit @text}
        on.input={@nudge = ""}
      />
    </div>
    <div class="keys">
      for unit in Unit.all {
        <button type="button" aria-label="{unit.symbol}, {unit.meaning}" on.click={submit(unit)}>
          <b>{unit.symbol}</b><small>{unit.meaning}</small>
        </button>
      }
    </div>
    <div class="below">
      <p class="nudge" role="status">{@nudge}</p>
      // The second half of a double click on "Drive on" can land here.
      <button
        type="button"
        class="ghost small"
        on.click={if event.click_count < 2 { on.answer(none) }}
      >
        "Show me"
      </button>
    </div>
  </form>
}
