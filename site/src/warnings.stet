// What would waste her paper. These show under the sliders, and again before she prints.
import icons { Icon }
import ./closeness { find_close_pair }
import ./derived
import ./seam { find_mismatch }
import ./size { Percent, tenths_text }
import ./studio

// They're for a sheet of this size. `id_prefix` tells the two sets apart.
pub view Warnings(percent: Percent, id_prefix: Literal = "") {
  live size: Text = if percent == 100 { "full size" } else { "{percent}%" }

  if find_close_pair(derived.sheet, percent) is some(pair) {
    <p id="{id_prefix}close-note" class="note limited" role="status">
      <Icon name={icons.triangle_alert}/>
      <span>
        <strong>
          "Zigzags {pair.first} and {pair.first + 1} are {(F64(pair.hundredths) / 100.0).to_fixed(2)} mm apart"
        </strong>
        " at {@size}, which is too close to score. Try fewer or shallower pleats, or more spread."
      </span>
    </p>
  }
  if find_mismatch(derived.sheet, studio.current.outline, percent) is some(tenths) {
    <p id="{id_prefix}seam-note" class="note limited" role="status">
      <Icon name={icons.triangle_alert}/>
      <span>
        <strong>"The ends don't match."</strong>
        " They're {tenths_text(tenths)} apart, so they can't be taped."
        " Give the ring an even number of bends, and ends that meet in the middle of a straight side."
      </span>
    </p>
  }
  if derived.clash is not none {
    <p id="{id_prefix}clash-note" class="note clashing" role="status">
      <Icon name={icons.circle_x}/>
      <span>
        <strong>"The paper runs into itself"</strong>
        " at the red ring. Move the line apart there before you fold it."
      </span>
    </p>
  }
}
