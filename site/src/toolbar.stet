// The buttons along the top of the page.
import icons { Icon }
import vectors { vec2 }
import widgets/shortcuts { Command }
import widgets/toasts
import ./address
import ./board
import ./design { Design }
import ./form_panel
import ./paths
import ./presets { Preset }
import ./profile { Profile, board_height, board_width }
import ./recipe
import ./saving
import ./shading
import ./studio

pub type Action = undo | redo

pub const commands: List<Command<Action>> = [
  Command { id: :undo, label: "Undo", keys: "mod+z" },
  Command { id: :redo, label: "Redo", keys: "mod+shift+z" },
]

// In the middle of a drag, either one just takes the drag back.
pub fn run(action: Action) {
  if board.is_dragging { return board.abandon() }
  match action {
    :undo => studio.undo()
    :redo => studio.redo()
  }
}

action copy_link() {
  skip if running

  if await Clipboard.write(address.link_to(studio.current)) {
    toasts.show("A link to this design is copied.", kind: :success)
  } else {
    address.show_link(studio.current)
    toasts.show("This browser wouldn't copy the link, so it's in the address bar.")
  }
}

pub view Actions() {
  <div class="actions">
    <button
      class="ghost icon"
      aria-label="Undo"
      disabled={not studio.history.can_undo()}
      on.click={run(:undo)}
    >
      <Icon name={icons.undo_2}/>
    </button>
    <button
      class="ghost icon"
      aria-label="Redo"
      disabled={not studio.history.can_redo()}
      on.click={run(:redo)}
    >
      <Icon name={icons.redo_2}/>
    </button>
    <button class="ghost" on.click={copy_link()}><Icon name={icons.link}/>"Copy link"</button>
  </div>
}

fn open(design: Design) {
  board.abandon()
  studio.open(design)
}

fn start_from(preset: Preset) {
  open(preset.design())
  form_panel.look_from(preset.camera)
}

pub view Presets() {
  <div class="presets" role="group" aria-label="Start from">
    for preset in Preset.all {
      design = preset.design()
      <button
        class="ghost"
        aria-pressed={studio.current.profile == design.profile}
        on.click={start_from(preset)}
      >
        <Thumbnail profile={design.profile}/>
        {preset.label}
      </button>
    }
  </div>
}

fn reopen(design: Design) {
  open(design)

  // The design that it replaces can push the last of ten off the list, along with the focus.
  if not saving.earlier_designs.has(design) { Window.focus("earlier") }
}

pub view EarlierDesigns() {
  if not saving.earlier_designs.is_empty() {
    <section id="earlier" tabindex="-1" aria-labelledby="earlier-title">
      <h2 id="earlier-title">"Earlier designs"</h2>
      <ul>
        for design in saving.earlier_designs key recipe.write(design) {
          <li>
            <button class="ghost" on.click={reopen(design)}>
              <span class="swatch" style.background-color="{shading.swatch(design.display.color)}">
                <Thumbnail profile={design.profile}/>
              </span>
              <span>
                "{design.pleats.with_noun("pleat", "pleats")} "
                <small class="muted">
                  {design.display.color.label}
                  if design.size != 100 { ", {design.size}%" }
                </small>
              </span>
            </button>
          </li>
        }
      </ul>
    </section>
  }
}

view Thumbnail(profile: Profile) {
  <svg viewBox="0 {-board_height} {board_width} {board_height}" aria-hidden="true">
    <path d={paths.open(profile.points.map(point => point.vector() * vec2(1.0, -1.0)))}/>
  </svg>
}
