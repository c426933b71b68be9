// A path's parts, drawn on the sign in the order that the signal meets them.
import ../rules/paths { Path }
import ../rules/wording { capitalized, part_name, rating }

pub view PathPlan(path: Path) {
  <div class="path-plan">
    <span class="terminus">"Outside"</span>
    <ol aria-label="The path, from outside to the meter">
      for at, part in path.parts key at {
        <li class="part">
          <span>{capitalized(part_name(path.parts, at))}</span>" "<b>{rating(part)}</b>
        </li>
      }
    </ol>
    <span class="terminus">"Meter"</span>
  </div>
}
