// The drill: a question on a road sign, and below it the answer or the verdict.
import ../rules/drive { Card, Drive, Stop, stops_per_drive }
import ../rules/hops { Chain }
import ../rules/questions { Attempt }
import ../rules/wording
import ../session
import ./answer_form { AnswerForm }
import ./coverage_panel { CoveragePanel }
import ./drive_log { DriveLog }
import ./hop_pad { HopPad }
import ./road { Road }
import ./route { DetourNotice, Route }
import ./scene { Scene, Sign }
import ./verdict { Verdict }

pub view Drill() {
  // On a phone, the button that leads to a question or the log can be far below the sign.
  task show_the_sign {
    restart on session.current.card()

    Window.scroll_into_view("sign")
  }

  <div class="drill">
    if session.current.card() is some(card) {
      <Roadside
        key="{session.current.stop_number()} {card.scene} {wording.summary(card.question)}"
        card={card}
        answered={session.current.answered()}
      />
    } else {
      <DriveLog trip={session.current} on.next={session.go_on()}/>
    }
    // The log gets its own buttons, so the page drops the rest of a double click that led to it.
    <CoveragePanel
      key={session.current.phase is :finished}
      earned={session.current.coverage}
      practicing={session.current.detour?.skill}
      on.choose={session.practice(value)}
    />
  </div>
}

view Roadside(card: Card, answered: Stop?) {
  var chain: Chain = []

  fn answer(attempt: Attempt?) { session.record(Stop { card, attempt }) }

  <div class="panel">
    question = card.question
    <Route trip={session.current}/>
    <DetourNotice card={card} waiting={session.current.skills_to_come()}/>
    <Scene>
      prompt = wording.prompt(question, card.scene)
      <Sign id="sign" story={prompt.story} headline={prompt.ask} path={question.passage()?.path}/>
      <Road
        from={question.start()}
        chain={answered?.right_hops() else @chain}
        finish={
          if answered is not none or question.gives_finish() {
            some(Int(question.change()))
          } else {
            none
          }
        }
        cone={answered?.wrong_landing()}
      />
      if answered is none {
        prefers_typing = not session.current.was_last_hopped()
        <div class="padded direct" class.preferred={prefers_typing}>
          <AnswerForm
            wanted={question.unit()}
            takes_focus={prefers_typing}
            on.answer={answer(value)}
          />
        </div>
        <div class="padded by-hops">
          <HopPad
            from={question.start()}
            chain={edit @chain}
            takes_focus={not prefers_typing}
            on.hop={session.note_hop(card)}
            on.answer={answer(:hopped(@chain))}
          />
        </div>
      }
    </Scene>
    if answered is some(stop) {
      <Verdict stop={stop} next_label={onward_label(session.current)} on.next={session.go_on()}/>
    }
  </div>
}

fn onward_label(trip: Drive) -> Text {
  if trip.stops.size >= stops_per_drive { return "See the log" }
  if trip.offered_detour() is some(skill) { "Take a detour: {skill.title}" } else { "Drive on" }
}
