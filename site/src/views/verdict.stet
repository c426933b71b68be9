// What the drill makes of an answer.
import icons { Icon }
import ../rules/advice
import ../rules/decibels { Decibels }
import ../rules/drive { Stop }
import ../rules/wording
import ./onward { Onward }
import ./worked_answer { WorkedAnswer }

pub view Verdict(stop: Stop, next_label: Str, on.next) {
  <div class="padded halves">
    <div class="verdict" class.right={stop.is_right()} class.slipped={stop.slip() is not none}>
      <div id="finding">
        <h3>
          if stop.is_right() {
            <Icon name={icons.circle_check}/>"Right"
          } else if stop.slip() is some(slip) {
            <Icon name={icons.triangle_alert}/>{slip.title()}
          } else {
            <Icon name={icons.signpost}/>"Here’s the way"
          }
        </h3>
        <p class="answer">
          "It’s " <b>{wording.answer(stop.card.question)}</b> "."
          if stop.card.question is :margin(_, _) {
            " {wording.pass_or_fail(Decibels(stop.card.question.change()))}."
          }
        </p>
        if stop.slip() is some(slip) and stop.attempt is some(attempt) {
          <p class="advice">
            "You gave {advice.quote(attempt)}. {advice.explain(slip, stop.card.question)}"
            if stop.wrong_landing() is not none { " The cone marks where you landed." }
          </p>
        }
      </div>
      <Onward label={next_label} described_by="finding" on.press={on.next()}/>
    </div>
    <WorkedAnswer question={stop.card.question}/>
  </div>
}
