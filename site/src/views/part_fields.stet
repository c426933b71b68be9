// The fields for one part of the driver's own rig.
import icons { Icon }
import ../rules/paths { Device }
import ../rules/rig { Row, Way }
import ../rules/wording { capitalized }

pub view PartFields(number: Int, edit row: Row, on.remove) {
  fn choose(device: Device?) {
    @row.device = device
    @row.way = if device?.usually_gains == true { :gains } else { :loses }
  }

  <li>
    <b class="place">"Part {number}"</b>
    <select aria-label="Part {number}, kind" value={@row.device} on.change={choose(value)}>
      <option value="">"Cable"</option>
      for device in Device.all {
        <option value={device.name}>{capitalized(device.name)}</option>
      }
    </select>
    <div class="figures">
      if @row.device is none {
        <Figure name="Part {number}, meters" unit="m" text={edit @row.meters}/>
        <Figure name="Part {number}, dB per meter" unit="dB/m" text={edit @row.per_meter}/>
      } else {
        <select aria-label="Part {number}, gains or loses" value={edit @row.way}>
          for way in Way.all { <option value={way.name}>{way.name}</option> }
        </select>
        <Figure name="Part {number}, dB" unit="dB" text={edit @row.decibels}/>
      }
    </div>
    <button
      type="button"
      class="ghost icon"
      aria-label="Remove part {number}"
      on.click={on.remove()}
    >
      <Icon name={icons.x}/>
    </button>
  </li>
}

view Figure(name: Str, unit: Str, edit text: Text) {
  <div class="input">
    <input aria-label={name} inputmode="decimal" autocomplete="off" value={edit @text}/>
    <span>{unit}</span>
  </div>
}
