// The design that's being worked on, and the steps by which she changes it.
import extra/undo { History }
import ./address
import ./design { Design }
import ./saving

// The design that's on show, which follows any gesture that's under way.
pub var current = saving.starting_design()

// The design as the last step left it.
var settled = saving.starting_design()

pub var history = History<Design>.new()

// The design of the link that opened this tab, until she changes something. Till then she's only
// looking and nothing is saved, so that a link doesn't cost her her own design.
var unchanged_link: Design? = none

// The point of the profile that's picked out, in the editor and on the sheet.
pub var selected: Int? = none

// A link is a step away from her own design, so that Undo goes back to that.
task open_link {
  linked = address.read_link() else return
  @history.change(edit @settled, design => design = copy linked)
  @unchanged_link = linked
  @current = linked
}

// Shows a design in the middle of a gesture, which ends with `commit` or `cancel`.
pub fn preview(take design: Design) { @current = design }

// Saves the whole gesture, and makes it one step for Undo.
pub fn commit() {
  if @current == @settled { return }

  // What she makes of a link is a new design, even if the link is to the one that's saved.
  if @settled == @unchanged_link {
    saving.save_another(@current)
  } else {
    saving.save_edit(@settled, @current)
  }

  record_step()
}

pub fn cancel() { show_settled() }

pub fn change(take design: Design) {
  preview(design)
  commit()
}

// Puts a preset or an earlier design in place of this one.
pub fn open(take design: Design) {
  @current = design
  @selected = none
  if @current == @settled { return }
  saving.save_another(@current)
  record_step()
}

fn record_step() {
  @history.record(@settled)
  @settled = @current
  @unchanged_link = none
  address.drop_link()
}

pub fn undo() { retrace(:back) }

pub fn redo() { retrace(:forward) }

type Way = back | forward

fn retrace(way: Way) {
  // A slide that's still under way counts as the latest step.
  commit()

  before = @settled
  has_moved = match way {
    :back => @history.undo(edit @settled)
    :forward => @history.redo(edit @settled)
  }

  if not has_moved { return }
  if @unchanged_link is none { saving.save_edit(before, @settled) }
  address.drop_link()
  show_settled()
}

fn show_settled() {
  @current = @settled

  // The point with this number keeps the focus, so it stays picked out for as long as there is one.
  if @selected is some(index) and index >= @current.profile.points.size { @selected = none }
}

pub fn select(index: Int?) { @selected = index }
