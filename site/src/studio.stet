// The design that's being worked on, and what follows from it.
import extra/undo { History }
import ./design { Design }
import ./pattern { Pattern }
import ./presets { Preset }

pub var current = Preset.vault.design()

// The design as it was before the gesture that's under way, if there is one.
var settled = Preset.vault.design()

pub var history = History<Design>.new()

// The point of the profile that's picked out, in the editor and on the sheet.
pub var selected: Int? = none

pub live sheet = @current.sheet()
pub live pattern = Pattern(@sheet, @current.outline)
pub live tightest_spans = @current.tightest_spans()

// Shows a design in the middle of a gesture, which ends with `commit` or `cancel`.
pub fn preview(take design: Design) { @current = design }

// Makes the whole gesture one step for Undo.
pub fn commit() {
  if @current == @settled { return }
  @history.record(@settled)
  @settled = @current
}

pub fn cancel() {
  @current = @settled
  @selected = none
}

pub fn change(take design: Design) {
  preview(design)
  commit()
}

pub fn open(take design: Design) {
  change(design)
  @selected = none
}

pub fn undo() {
  commit()
  @history.undo(edit @settled)
  cancel()
}

pub fn redo() {
  commit()
  @history.redo(edit @settled)
  cancel()
}

pub fn select(index: Int?) { @selected = index }
