// A question's whole working: part by part if it has parts, and then in hops.
import ../rules/decibels { Decibels }
import ../rules/levels { Level }
import ../rules/notation { as_sum, db, dbm, number }
import ../rules/questions { Question }
import ../rules/rig { Measurement }
import ../rules/walks { Walk, walk_back, walk_through }
import ../rules/wording
import ./working { Working }

pub view WorkedAnswer(question: Question) {
  <div class="worked-answer">
    if walk_through(question) is some(walk) {
      labels = wording.walk_labels(question)
      <PartByPart walk={walk} labels={labels} has_levels={question.start() is not none}>
        if question is :margin(passage, mark) {
          <MarginSum
            outside={passage.outside.fine()}
            mark={mark}
            margin={Decibels(question.change())}
          />
        }
      </PartByPart>
    }
    <Working from={question.start()} change={question.change()}/>
  </div>
}

// The same for a real reading. Hops that didn't add up to its margin would be worse than none.
pub view WorkedMeasurement(measured: Measurement, mark: Level) {
  live margin = measured.margin_over(mark)

  <div class="worked-answer">
    <PartByPart
      walk={walk_back(measured.path, measured.reading.fine())}
      labels={wording.labels_back(measured.path.parts)}
      has_levels={true}
    >
      <MarginSum outside={measured.outside} mark={mark} margin={@margin}/>
    </PartByPart>
    if @margin.is_whole() {
      <Working from={mark} change={@margin.whole()}/>
    } else {
      <small class="muted">"Hops only reach whole decibels, so this margin has none."</small>
    }
  </div>
}

view PartByPart(walk: Walk, labels: [Text], has_levels: Bool, children: view()) {
  <div class="walk">
    <p class="eyebrow">"Part by part"</p>
    <ol>
      for at, landing in walk.landings key at {
        <li>
          <span class="step">{labels[at]}</span>
          <span class="reached">
            {if has_levels { dbm(landing) } else { db(landing) }}
          </span>
        </li>
      }
    </ol>
    <p class="total">"{as_sum(walk.moves)} = " <b>{db(walk.moves.sum())}</b> "."</p>
    children()
  </div>
}

view MarginSum(outside: Decibels, mark: Level, margin: Decibels) {
  <p class="total">
    "Outside minus the mark is {number(outside)} − ({number(mark.dbm)}) = "
    <b>{db(margin)}</b> "."
  </p>
}
