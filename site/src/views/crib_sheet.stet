// Everything that the drill teaches, on one sheet.
import fields
import extra/data_table
import ../rules/hops { Change, hops_for }
import ../rules/notation { db, exact_times, factor, sum_of }
import ../rules/ratios { taught_ratio }
import ../rules/skills { Skill, rule_of }

data Rung { change: Text, route: Text, power: Text, exact: Text }
pub Rung is fields.Fields

const changes: List<Change> = [1, 2, 3, 4, 5, 6, 7, 8, 9, 10, 13, 16, 20, 30]

pub view CribSheet() {
  live columns = [
    data_table.column("change", "Change", sortable: false),
    data_table.column("route", "Hops", sortable: false),
    data_table.column("power", "Power", sortable: false, numeric: true),
    data_table.column("exact", "Actual", sortable: false, numeric: true),
  ]
  live table = data_table.table(changes.map(rung_for), rung => rung.change, @columns)

  <div class="panel padded halves">
    <div>
      <h2>"The rules of the road"</h2>
      for skill in Skill.all {
        <div class="rule">
          <h3>{skill.title}</h3>
          <p>{rule_of(skill)}</p>
        </div>
      }
    </div>
    <div>
      <h2>"Every whole number is tens and threes"</h2>
      <data_table.Table table={@table} label="Changes and their hops" cards={false}/>
      <p class="muted footnote">
        "For a loss, reverse every hop, and divide in place of multiplying."
      </p>
    </div>
  </div>
}

fn rung_for(change: Change) -> Rung {
  Rung {
    change: db(change),
    route: sum_of(hops_for(change)),
    power: factor(taught_ratio(change)),
    exact: exact_times(change),
  }
}
