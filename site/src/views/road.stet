// The road: a number line along which the van hops.
import ../rules/hops { Hop, total }
import ../rules/levels { Level }
import ../rules/notation { hop_factor, signed }
import ../rules/road_plan { Arc, Stretch, stretch_around }
import ./landscape { Landscape }

// With no finish to aim for, this much shows each way, so that the view gives nothing away.
const open_road = 13

// With no level to start from, the road counts the change from 0 dB. `finish` and `cone` are
// changes from the start, and the cone marks where a wrong answer landed.
pub view Road(from: Level?, chain: [Hop], finish: Int? = none, cone: Int? = none) {
  live start: Int = from?.dbm else 0
  live here = @start + total(chain)
  live arcs = road_plan.arcs(@start, chain)
  live tagged = [0, total(chain), finish else 0, cone else 0].map(change => @start + change)
  live reach = if finish is none { open_road } else { 0 }
  live stretch = stretch_around(
    @start,
    @tagged + @arcs.map(arc => arc.to()) + [@start - @reach, @start + @reach],
  )
  live is_start_crowded = cone is some(change) and change != 0 and @stretch.is_tight(change)
  live unit = if from is none { "dB" } else { "dBm" }

  <div
    class="road"
    role="img"
    aria-label="The van set out from {label(@start, from)} {@unit}, and is at {label(@here, from)} {@unit}."
  >
    <div class="air">
      for index, arc in @arcs key index { <HopArc arc={arc} stretch={@stretch}/> }
    </div>
    <Landscape/>
    <div class="lane">
      <span class="way weaker">"← weaker"</span>
      <span class="way stronger">"stronger →"</span>
      <div class="placed start-line" style.left="{@stretch.place(@start)}%"></div>
      if finish is some(change) {
        <div class="placed finish-line" style.left="{@stretch.place(@start + change)}%"></div>
      }
      if cone is some(change) {
        <div class="placed cone" style.left="{@stretch.place(@start + change)}%"></div>
      }
      heading = chain.last()?.decibels else finish else 0
      <div class="placed van" class.leftward={heading < 0} style.left="{@stretch.place(@here)}%">
        <Van/>
      </div>
    </div>
    <div class="verge" style.background-size="{@stretch.width(1)}% 6px">
      for mark in @stretch.posts(@tagged) {
        <span class="placed post" style.left="{@stretch.place(mark)}%">{label(mark, from)}</span>
      }
      for mark in Set.of(@tagged) if mark != @here and not (mark == @start and @is_start_crowded) {
        <span
          class="placed tag"
          class.wrong={cone == mark - @start}
          class.behind={mark < @here}
          style.--mark="{@stretch.place(mark)}%"
          style.--van="{@stretch.place(@here)}%"
        >
          {label(mark, from)}
        </span>
      }
      <span class="placed tag here" style.left="{@stretch.place(@here)}%">
        {label(@here, from)}
      </span>
    </div>
  </div>
}

fn label(mark: Int, from: Level?) -> Text {
  if from is none { signed(mark) } else { notation.number(mark) }
}

view HopArc(arc: Arc, stretch: Stretch) {
  live is_ten = arc.length() == 10
  live height = if @is_ten { 72 + 14 * min(arc.tier, 2) } else { 30 + 32 * min(arc.tier, 2) }

  <div
    class="arc"
    class.ten={@is_ten}
    class.leftward={arc.hop.decibels < 0}
    style.left="{stretch.place(arc.left())}%"
    style.width="{stretch.width(arc.length())}%"
    style.height="{@height}px"
  >
    <span class="pill"><b>{signed(arc.hop.decibels)}</b>" "<span>{hop_factor(arc.hop)}</span></span>
  </div>
}

view Van() {
  <svg viewBox="0 0 64 48">
    <path d="M16 16V4M25 16V8" stroke="#aeb7c0" stroke-width="1.5"/>
    <circle cx="16" cy="4" r="2.2" fill="#ff5a3c"/>
    <path d="M6 15h35q3 0 5 3l6 9l7 2q3 1 3 4v7H2V19q0-4 4-4" fill="#fbfbf7"/>
    <path d="M34 19h7q1 0 2 1l5 7H34Z" fill="#5aa7d6"/>
    <path d="M2 32h60v3H2Z" fill="#ffc21a"/>
    <path d="M10 29v-2M14 29v-4M18 29v-6M22 29v-9" stroke="#0b6b47" stroke-width="2.6"/>
    for x in [15, 49] {
      <circle cx={x} cy="41" r="4.2" fill="#c9ced4" stroke="#14171a" stroke-width="3.6"/>
    }
  </svg>
}
