// The design that's being worked on, and what follows from it.
import router
import storage
import extra/undo { History }
import widgets/toasts
import ./clash { find_clash }
import ./design { Design }
import ./form { Form }
import ./pattern { Pattern }
import ./presets { Preset }
import ./recipe

live saved = storage.slot("design", "")

pub var current = saved_design()

// The design as it was before the gesture that's under way, if there is one.
var settled = saved_design()

// Until she has changed something here, Undo and Redo only go between a link and her saved design.
var has_changed = false

pub var history = History<Design>.new()

// The point of the profile that's picked out, in the editor and on the sheet.
pub var selected: Int? = none

pub live sheet = @current.sheet()
pub live pattern = Pattern(@sheet, @current.outline)
pub live finished_form = Form(@sheet, 1.0)
pub live clash = find_clash(@finished_form, @current.outline)
pub live tightest_spans = @current.tightest_spans()

fn saved_design() -> Design { recipe.read(@saved.value) else Preset.vault.design() }

// A design from a link isn't saved until it's changed, so looking at one doesn't cost her her own.
task open_link {
  text = router.query("design") else return
  shared = recipe.read(text) else return toasts.show(
    "That link is damaged, so its design can't be shown.",
    kind: :error,
    duration: 0s,
  )

  @history.change(edit @settled, design => design = copy shared)
  @current = shared
}

fn save() {
  if @has_changed { @saved.set(recipe.write(@settled)) }

  // The link would bring its own design back at the next reload.
  if router.query("design") is not none { router.replace("/") }
}

// Shows a design in the middle of a gesture, which ends with `commit` or `cancel`.
pub fn preview(take design: Design) { @current = design }

// Makes the whole gesture one step for Undo.
pub fn commit() {
  if @current == @settled { return }
  @history.record(@settled)
  @settled = @current
  @has_changed = true
  save()
}

pub fn cancel() {
  @current = @settled

  // The point with this number keeps the focus, so it stays picked out for as long as there is one.
  if @selected is some(index) and index >= @current.profile.points.size { @selected = none }
}

pub fn change(take design: Design) {
  preview(design)
  commit()
}

pub fn open(take design: Design) {
  change(design)
  @selected = none
}

pub fn undo() {
  commit()
  if @history.undo(edit @settled) { save() }
  cancel()
}

pub fn redo() {
  commit()
  if @history.redo(edit @settled) { save() }
  cancel()
}

pub fn select(index: Int?) { @selected = index }
