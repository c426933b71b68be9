// How far the drive has got, plotted as a drive test is, and the notice that a detour puts up.
import icons { Icon }
import ../rules/drive { Card, Drive, stops_per_drive }
import ../rules/skills { Skill, rule_of }

pub view Route(trip: Drive) {
  <div class="route">
    <b class="position">"Stop {trip.stop_number()} of {stops_per_drive}"</b>
    <div class="dots" aria-hidden="true">
      for index in 0..stops_per_drive {
        outcome = trip.stops.get(index)?.is_right()
        <span
          class.right={outcome == true}
          class.missed={outcome == false}
          class.current={index + 1 == trip.stop_number()}
        ></span>
      }
    </div>
    <span class="score">"{trip.right_count()} right"</span>
  </div>
}

pub view DetourNotice(card: Card, waiting: [Skill]) {
  match card.reason {
    :main_road => {}
    :practice => <Notice title="Detour: {card.skill.title}.">
      {rule_of(card.skill)}
      if card.skill == :signs and card.question.unit() == :times {
        " But a number of times is never negative."
      }
      if not waiting.is_empty() {
        // A comma can't separate these, since "Add, don’t multiply" has one.
        " " <span class="waiting">"Waiting: {waiting.map(skill => skill.title).join("; ")}."</span>
      }
    </Notice>
    :second_look => <Notice title="Back on the main road.">
      "Here’s the one that you missed."
    </Notice>
  }
}

view Notice(title: Str, children: view()) {
  <div class="notice">
    <Icon name={icons.signpost}/>
    <p><b>{title}</b>" " children()</p>
  </div>
}
