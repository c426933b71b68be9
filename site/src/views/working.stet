// A worked answer: each hop, where it lands, and a bar of the power there, drawn to scale.
import ../rules/hops { Change, hops_for, total }
import ../rules/levels { Level }
import ../rules/notation { db, dbm, exact_times, factor, hop_factor, product_of, sum_of }
import ../rules/ratios { ratio_of }

pub view Working(from: Level?, change: Change) {
  live worked = hops_for(change)
  live powers = List.filled_by(@worked.size + 1, taken => ratio_of(@worked[..taken]))
  live greatest = @powers.map(power => power.to_float()).max() else 1.0

  <div class="working">
    <p class="eyebrow">"The shortest way"</p>
    <ol>
      for taken, power in @powers key taken {
        so_far = total(@worked[..taken])
        <li>
          if @worked[..taken].last() is some(hop) {
            <b class="hop" class.ten={hop.decibels.abs() == 10}>{db(hop.decibels)}</b>
          } else {
            <span class="muted">"Start"</span>
          }
          <span class="landing">
            {if from is some(level) { dbm(level.dbm + so_far) } else { db(so_far) }}
          </span>
          <span class="track">
            <span class="power" style.width="{100.0 * power.to_float() / @greatest}%"></span>
          </span>
          <span class="ratio">{factor(power)}</span>
        </li>
      }
    </ol>
    if @worked.size > 1 {
      <p class="sums">
        "{sum_of(@worked)} = "
        <b>{db(change)}</b>
        ", and {product_of(@worked)} = "
        <b>{factor(ratio_of(@worked))}</b> "."
      </p>
    }
    <small class="muted">
      "The bars show power to scale. A calculator gives {exact_times(change)} times."
    </small>
  </div>
}
