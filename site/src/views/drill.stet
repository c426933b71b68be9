// The drill: a question on a road sign, and below it the answer or the verdict.
import ../rules/drive { Card, Stop }
import ../rules/questions { Attempt }
import ../rules/wording
import ../session
import ./answer_form { AnswerForm }
import ./scene { Scene, Sign }
import ./verdict { Verdict }

pub view Drill() {
  if session.current.card() is some(card) {
    <Roadside
      key="{session.current.stop_number()} {wording.summary(card.question)}"
      card={card}
      answered={session.current.answered()}
    />
  } else {
    <button class="primary" on.click={session.go_on()}>"Start another drive"</button>
  }
}

view Roadside(card: Card, answered: Stop?) {
  fn answer(attempt: Attempt?) { session.record(Stop { card, attempt }, used_hops: false) }

  <div class="panel">
    <Scene>
      prompt = wording.prompt(card.question, card.scene)
      <Sign story={prompt.story} headline={prompt.ask}/>
    </Scene>
    if answered is some(stop) {
      <Verdict stop={stop} on.next={session.go_on()}/>
    } else {
      <div class="padded halves">
        <AnswerForm wanted={card.question.unit()} on.answer={answer(value)}/>
      </div>
    }
  </div>
}
