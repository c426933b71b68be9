// The end of a drive: how it went, and every stop on the way.
import fields
import extra/data_table
import ../rules/advice
import ../rules/drive { Drive, Stop }
import ../rules/skills { rule_of }
import ../rules/wording
import ./landscape { Landscape }
import ./onward { Onward }
import ./scene { Scene, Sign }

data Line { number: Int, question: Text, answer: Text, given: Text, finding: Text, is_right: Bool }
pub Line is fields.Fields

pub view DriveLog(trip: Drive, on.next) {
  live lines = List.filled_by(trip.stops.size, index => line_for(index + 1, trip.stops[index]))
  live columns = [
    data_table.column("question", "Question", sortable: false),
    data_table.column("answer", "Answer", sortable: false),
    data_table.column("given", "You gave", sortable: false),
    data_table.column("finding", "Finding", sortable: false),
  ]
  live table = data_table.table(@lines, line => "{line.number}", @columns)

  <div class="panel">
    <Scene>
      <Sign
        id="sign"
        story="End of the drive"
        headline="{trip.right_count()} of {trip.stops.size} right"
      />
      <div class="meadow"><Landscape/></div>
    </Scene>
    <div class="padded parting">
      <p class="lesson" id="lesson">
        if trip.most_missed() is some(skill) {
          <b>"To remember: {skill.title}."</b>
          " {rule_of(skill)}"
        } else {
          <b>"Full signal all the way."</b>
          " The questions get harder as your bars fill up."
        }
      </p>
      <Onward label="Start another drive" described_by="lesson" on.press={on.next()}/>
    </div>
    <div class="padded">
      <data_table.Table table={@table} label="The drive’s log">
        view cell(line, field) {
          if field == "finding" {
            <span class="badge" class.success={line.is_right} class.danger={not line.is_right}>
              {line.finding}
            </span>
          } else if field == "question" {
            <span class="asked">{line.question}</span>
          } else {
            {@table.cell_text(line, field)}
          }
        }
      </data_table.Table>
    </div>
  </div>
}

fn line_for(number: Int, stop: Stop) -> Line {
  Line {
    number,
    question: wording.summary(stop.card.question),
    answer: wording.answer(stop.card.question),
    given: stop.attempt.map(attempt => advice.quote(attempt)) else "Nothing",
    finding: if stop.is_right() { "Right" } else { stop.slip()?.title() else "Shown" },
    is_right: stop.is_right(),
  }
}
