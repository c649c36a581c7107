// The buttons along the top of the page.
import vectors { vec2 }
import ./board
import ./form_panel
import ./paths
import ./presets { Preset }
import ./profile { Profile, board_height, board_width }
import ./studio

fn start_from(preset: Preset) {
  board.abandon()
  studio.open(preset.design())
  form_panel.look_from(preset.camera)
}

pub view Presets() {
  <div class="presets" role="group" aria-label="Start from">
    for preset in Preset.all {
      design = preset.design()
      <button
        class="ghost"
        aria-pressed={studio.current.profile == design.profile}
        on.click={start_from(preset)}
      >
        <Thumbnail profile={design.profile}/>
        {preset.label}
      </button>
    }
  </div>
}

view Thumbnail(profile: Profile) {
  <svg viewBox="0 {-board_height} {board_width} {board_height}" aria-hidden="true">
    <path d={paths.open(profile.points.map(point => vec2(F64(point.x), F64(-point.y))))}/>
  </svg>
}
