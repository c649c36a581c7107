// The shaded form, which can be turned and unfolded.
import icons { Icon }
import extra/gestures
import ./camera { Camera }
import ./derived
import ./design { Design }
import ./display { Display, PaperColor }
import ./form { Form }
import ./model { Model }
import ./scene { Scene, picture_radius }
import ./shading
import ./studio

const degrees_per_pixel = 0.4
const degrees_per_key = 10.0
const folding_ms = 2400.0

var camera = Camera {}
var percent_folded = 100.0

live display = studio.current.display

// The bends turn fastest as the sheet leaves the table, so that part is slowed down.
live progress = (@percent_folded / 100.0).pow(1.5)

live model = Model(Form(derived.sheet, @progress), studio.current.outline, @display.is_standing)

live scene = Scene(@model, @camera, @display)

action play() {
  restart if running

  @percent_folded = 0.0
  began = await Window.next_frame()
  while @percent_folded < 100.0 {
    now = await Window.next_frame()
    @percent_folded = ((now - began) / folding_ms * 100.0).clamp(0.0, 100.0)
  }
}

fn turn_by_key(event: KeyEvent) {
  (right, down) = match event.key {
    "ArrowLeft" => (-1.0, 0.0)
    "ArrowRight" => (1.0, 0.0)
    "ArrowUp" => (0.0, -1.0)
    "ArrowDown" => (0.0, 1.0)
    else => return
  }

  event.prevent_default()
  turn(right * degrees_per_key, down * degrees_per_key)
}

pub fn look_from(camera: Camera) { @camera = camera }

// The form follows the hand, so the camera goes the other way.
fn turn(right: F64, down: F64) { @camera = @camera.turned(-right, down) }

pub view FormPanel() {
  <section class="panel form-panel" aria-labelledby="form-title">
    <header>
      <h2 id="form-title">"Form"</h2>
      <Swatches/>
    </header>
    <div class="well" class.dark={@display.is_lit} class.lit={@display.is_lit}>
      <Picture/>
      <p class="hint muted">"Drag to turn it."</p>
      <Toggles/>
    </div>
    <div class="folding">
      <button class="small" on.click={play()}><Icon name={icons.play}/>"Fold it"</button>
      <span aria-hidden="true">"Flat"</span>
      <input
        type="range"
        aria-label="How far it's folded"
        min="0"
        max="100"
        value={edit @percent_folded}
        on.input={play.stop()}
      />
      <span aria-hidden="true">"Folded"</span>
    </div>
  </section>
}

fn show_as(display: Display) { studio.change(Design { ..studio.current, display }) }

view Swatches() {
  <div class="swatches" role="group" aria-label="Paper">
    for color in PaperColor.all {
      <button
        class="plain"
        aria-label="{color.label} paper"
        aria-pressed={@display.color == color}
        style.background-color="{shading.swatch(color)}"
        on.click={show_as(Display { ..@display, color })}
      ></button>
    }
  </div>
}

view Toggles() {
  <div class="toggles">
    <label>
      <input
        type="checkbox"
        role="switch"
        checked={@display.is_standing}
        on.change={show_as(Display { ..@display, is_standing: checked })}
      />
      "Stand on end"
    </label>
    <label>
      <input
        type="checkbox"
        role="switch"
        checked={@display.is_lit}
        on.change={show_as(Display { ..@display, is_lit: checked })}
      />
      "Light inside"
    </label>
  </div>
}

view Picture() {
  var pointers = gestures.Pointers.new()
  live half = picture_radius * 1.04

  <svg
    id="form"
    role="img"
    aria-label="The folded form. The arrow keys turn it."
    tabindex="0"
    viewBox="{-@half} {-@half} {2.0 * @half} {2.0 * @half}"
    on.keydown={turn_by_key(event)}
    on.pointerdown={@pointers.press(event)}
    on.pointermove={
      if @pointers.move(event) is some(motion) {
        turn(motion.dx * degrees_per_pixel, motion.dy * degrees_per_pixel)
      }
    }
    on.pointerup={@pointers.lift(event)}
    on.pointercancel={@pointers.cancel(event)}
  >
    <path class="shadow" d={@scene.shadow}/>
    <g class="facets">
      for i, shape in @scene.shapes key i {
        <path d={shape.path} fill="{shape.fill}" stroke="{shape.edge}"/>
      }
    </g>
  </svg>
}
