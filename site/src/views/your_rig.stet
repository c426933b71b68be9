// The driver builds his own van's path, and works a real reading back through it.
import icons { Icon }
import ../kept_rig
import ../rules/levels { Level }
import ../rules/notation { db, dbm }
import ../rules/paths { max_parts, passes }
import ../rules/rig { Measurement, Refusal, Rig, Row, read_level, read_path, work_back }
import ../rules/typed { with_sign_flipped }
import ../rules/wording { pass_or_fail }
import ./part_fields { PartFields }
import ./worked_answer { WorkedMeasurement }

var rows: List<Row> = []
var reading = ""
var mark = ""

// What was kept before the edit in hand. An entry that goes bad falls back on this, so that typing
// 21 doesn't leave 2 behind.
var settled = Rig {}

// The list is drawn afresh after each removal, so that the ✕ which moves up is a new control. The
// page then drops the rest of a double click or tap.
var removals = 0

task fill_in_the_kept_rig {
  restart on kept_rig.changes_elsewhere

  @settled = kept_rig.current
  @rows = @settled.path.parts.map(part => Row.of(part))
  @mark = notation.number(@settled.mark.dbm)
}

fn keep() {
  path = read_path(@rows) catch _ { @settled.path }
  level = read_level(@mark, "pass mark") catch _ { @settled.mark }
  kept_rig.keep(Rig { ..kept_rig.current, path, mark: level })
}

fn settle() {
  keep()
  @settled = kept_rig.current
}

fn remove_part(at: Size) {
  _ = @rows.remove(at)
  @removals += 1
  settle()
  Window.focus("parts")
}

type Outcome = worked(Measurement, mark: Level) | bad_rig(Refusal) | bad_level(Refusal)

fn outcome_of(entered: [Row], reading_text: Str, mark_text: Str) -> Outcome {
  path = read_path(entered) catch refusal { return :bad_rig(refusal) }
  {
    level = read_level(mark_text, "pass mark")
    Outcome.worked(work_back(path, read_level(reading_text, "reading")), level)
  } catch refusal {
    :bad_level(refusal)
  }
}

pub view YourRig() {
  live outcome = outcome_of(@rows, @reading, @mark)

  <div class="panel padded halves">
    <div class="entries" on.input={keep()} on.change={settle()}>
      <h2 class="eyebrow" id="parts" tabindex="-1">"Your parts, from outside to the meter"</h2>
      <ol key={@removals}>
        for at, _ in @rows key at {
          <PartFields number={at + 1} row={edit @rows[at]} on.remove={remove_part(at)}/>
        }
      </ol>
      <p class="refusal" role="status">
        if @outcome is :bad_rig(refusal) { {refusal.why} }
      </p>
      <div class="row">
        <button disabled={@rows.size >= max_parts} on.click={@rows.push(Row {})}>
          <Icon name={icons.plus}/>"Add a part"
        </button>
        if @rows.size >= max_parts {
          <span class="muted">"A rig has {max_parts} parts at most."</span>
        }
      </div>
      <div class="levels">
        <LevelField id="reading" name="Reading" text={edit @reading} on.flip={settle()}/>
        <LevelField id="mark" name="Pass mark" text={edit @mark} on.flip={settle()}/>
      </div>
      <DrillSwitch is_rig_bad={@outcome is :bad_rig(_)}/>
    </div>
    <div class="findings">
      <div role="status">
        match @outcome {
          :worked(measured, level) => <Finding measured={measured} pass_mark={level}/>
          :bad_level(refusal) => <p class="refusal">{refusal.why}</p>
          :bad_rig(_) => {}
        }
      </div>
      if @outcome is :worked(measured, level) {
        <WorkedMeasurement measured={measured} mark={level}/>
      }
    </div>
  </div>
}

view DrillSwitch(is_rig_bad: Bool) {
  <label>
    <input
      type="checkbox"
      checked={kept_rig.current.is_drilled}
      on.change={kept_rig.keep(Rig { ..kept_rig.current, is_drilled: checked })}
    />
    "Drill my rig"
  </label>
  <p class="drilling" role="status">
    if kept_rig.current.is_drilled {
      which = if is_rig_bad { "your last good rig" } else { "this rig" }
      path = kept_rig.current.path
      if path.cancels() {
        <b>"The parts of {which} cancel, so the drill deals its own paths."</b>
      } else if not path.is_whole() {
        <b>
          "The parts of {which} come to {db(path.change())}, and hops only reach whole decibels."
          " So Pass or fail uses it, but Along the path and Working back deal their own paths."
        </b>
      } else {
        "Every new path question uses {which}."
      }
    }
  </p>
}

// A phone's number pad may have no minus key.
view LevelField(id: HtmlName, name: Str, edit text: Text, on.flip) {
  fn flip_sign() {
    @text = with_sign_flipped(@text)
    on.flip()
    Window.focus(id)
  }

  <div class="level">
    <label class="eyebrow" for={id}>{name}</label>
    <button aria-label="{name}, change the sign" on.click={flip_sign()}>"±"</button>
    <div class="input">
      <input id={id} inputmode="decimal" autocomplete="off" value={edit @text}/>
      <span>"dBm"</span>
    </div>
  </div>
}

view Finding(measured: Measurement, pass_mark: Level) {
  margin = measured.margin_over(pass_mark)

  <h3 class={if passes(margin) { "passing" } else { "failing" }}>
    <Icon name={if passes(margin) { icons.circle_check } else { icons.triangle_alert }}/>
    {pass_or_fail(margin)}
  </h3>
  <p class="finding">
    "It’s "
    <b>{dbm(measured.outside)}</b>
    " outside, which is a margin of "
    <b>{db(margin)}</b> "."
  </p>
}
