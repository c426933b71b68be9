// Works out any two readings, for when there's a real drop on the meter.
import ../rules/levels { Dbm, Level, strongest, weakest }
import ../rules/notation { db, dbm, meaning }
import ../rules/hops { hops_for }
import ./road { Road }
import ./scene { Scene, Sign }
import ./working { Working }

var before: Dbm = -80
var after: Dbm = -96

pub view Compare() {
  live from = Level { dbm: @before }
  live change = @from.change_to(Level { dbm: @after })
  live hedge = if @change % 10 == 0 { "" } else { "about " }

  <div class="panel compare">
    <Scene>
      <Sign
        story="From {dbm(@before)} to {dbm(@after)} is {db(@change)}."
        headline="That’s {@hedge}{meaning(@change)}."
      />
      <Road from={@from} chain={hops_for(@change)} finish={@change}/>
    </Scene>
    <div class="padded halves">
      <div class="readings">
        <Reading name="First reading" level={edit @before}/>
        <Reading name="Second reading" level={edit @after}/>
      </div>
      <Working from={@from} change={@change}/>
    </div>
  </div>
}

view Reading(name: Str, edit level: Dbm) {
  <div class="reading">
    <p class="eyebrow">{name}</p>
    <b>{dbm(@level)}</b>
    <div class="slider">
      <button aria-label="{name} down 1 dB" disabled={@level == weakest} on.click={@level -= 1}>
        "−"
      </button>
      <input type="range" aria-label={name} min={weakest} max={strongest} value={edit @level}/>
      <button aria-label="{name} up 1 dB" disabled={@level == strongest} on.click={@level += 1}>
        "+"
      </button>
    </div>
  </div>
}
