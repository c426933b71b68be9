// A question's whole working: part by part if it has parts, and then in hops.
import ../rules/decibels { Decibels }
import ../rules/notation { as_sum, db, dbm, number }
import ../rules/questions { Question }
import ../rules/walks { walk_through }
import ../rules/wording
import ./working { Working }

pub view WorkedAnswer(question: Question) {
  <div class="worked-answer">
    if walk_through(question) is some(walk) {
      labels = wording.walk_labels(question)
      <div class="walk">
        <p class="eyebrow">"Part by part"</p>
        <ol>
          for at, landing in walk.landings key at {
            <li>
              <span class="step">{labels[at]}</span>
              <span class="reached">
                {if question.start() is none { db(landing) } else { dbm(landing) }}
              </span>
            </li>
          }
        </ol>
        <p class="total">"{as_sum(walk.moves.map(move => Decibels(move)))} = " <b>{db(walk.moves.sum())}</b> "."</p>
        if question is :margin(passage, mark) {
          <p class="total">
            "Outside minus the mark is {number(passage.outside.dbm)} − ({number(mark.dbm)}) = "
            <b>{db(question.change())}</b> "."
          </p>
        }
      </div>
    }
    <Working from={question.start()} change={question.change()}/>
  </div>
}
