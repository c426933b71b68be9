// The keys that lay out a chain of hops, and what the chain comes to so far.
import icons { Icon }
import ../rules/hops { Chain, Hop, max_hops, total }
import ../rules/levels { Level }
import ../rules/notation { db, dbm, factor, hop_factor }
import ../rules/ratios { ratio_of }

pub view HopPad(from: Level?, edit chain: Chain, takes_focus: Bool, on.hop, on.answer) {
  fn add(hop: Hop) {
    @chain = Chain.of(@chain + [hop]) else return
    on.hop()
  }

  <div class="pad" role="group" aria-labelledby="hops-title" tabindex="-1" autofocus={takes_focus}>
    <p class="eyebrow" id="hops-title">"Lay out hops"</p>
    <div class="keys">
      for hop in Hop.all {
        <button
          class.ten={hop.decibels.abs() == 10}
          aria-label="Hop {db(hop.decibels)}"
          disabled={@chain.size == max_hops}
          on.click={add(hop)}
        >
          <b>{db(hop.decibels)}</b><small>"power {hop_factor(hop)}"</small>
        </button>
      }
    </div>
    <div class="finish">
      <button aria-label="Undo a hop" disabled={@chain.is_empty()} on.click={_ = @chain.pop()}>
        <Icon name={icons.undo_2}/>
      </button>
      <button class="primary" disabled={@chain.is_empty()} on.click={on.answer()}>
        "Answer with these hops"
      </button>
    </div>
    <p class="tally" role="status">
      if @chain.is_empty() {
        <span class="muted">"Each hop moves the van along the road."</span>
      } else {
        "So far " <b>{db(total(@chain))}</b> ", power " <b>{factor(ratio_of(@chain))}</b>
        if from is some(level) { ", at " <b>{dbm(level.dbm + total(@chain))}</b> }
        if @chain.size == max_hops { ". That’s all the hops there’s room for." }
      }
    </p>
  </div>
}
