// The design that's being worked on.
import router
import storage
import extra/undo { History }
import widgets/toasts
import ./design { Design }
import ./earlier
import ./link
import ./presets { Preset, is_preset }
import ./recipe

live saved = storage.slot("design", "")

// It's kept as plain lines, since one flaw in JSON would make all of them unreadable.
live listed = storage.slot<Text>("earlier", "", from_text: read_plainly, to_text: write_plainly)

pub var current = saved_design()

// The design as it was before the gesture that's under way, if there is one.
var settled = saved_design()

// Until she has changed something here, Undo and Redo only go between a link and her saved design.
var has_changed = false

// The design of the link that opened this tab, until she has changed something.
var from_link: Design? = none

pub var history = History<Design>.new()

// The point of the profile that's picked out, in the editor and on the sheet.
pub var selected: Int? = none

pub live earlier_designs = earlier.read(@listed.value).designs

fn read_plainly(text: Str) -> Text? { text }

fn write_plainly(text: Text) -> Text { text }

fn saved_design() -> Design { recipe.read(@saved.value) else Preset.vault.design() }

// A design from a link isn't saved until it's changed, so looking at one doesn't cost her her own.
task open_link {
  text = router.query("design") else return
  shared = link.read(text) else return toasts.show(
    "That link is damaged, so its design can't be shown.",
    kind: :error,
    duration: 0s,
  )

  @history.change(edit @settled, design => design = copy shared)
  @from_link = shared
  @current = shared
}

// `edited` is the design that this tab has just changed, unless it has opened another.
fn save(edited: Design?) {
  if @has_changed and make_way(edited) { @saved.set(recipe.write(@settled)) }

  // The link would bring its own design back at the next reload.
  if router.query("design") is not none { router.replace("/") }
}

// Lists the saved design, unless it's the one that she's editing. Returns false if that couldn't be
// stored, since saving over it would then lose it.
fn make_way(edited: Design?) -> Bool {
  // A tab that has been asleep may not have heard of another's save.
  @saved.read_again()
  replaced = recipe.read(@saved.value) else return true
  if replaced == edited or replaced == @settled or is_preset(replaced) { return true }

  @listed.change(text => {
    var list = earlier.read(text)
    list.add(replaced)
    text = earlier.write(list)
  })

  not @listed.has_failed
}

// Shows a design in the middle of a gesture, which ends with `commit` or `cancel`.
pub fn preview(take design: Design) { @current = design }

// Makes the whole gesture one step for Undo.
pub fn commit() {
  settle(if @settled == @from_link { none } else { @settled })
}

fn settle(take edited: Design?) {
  if @current == @settled { return }
  @history.record(@settled)
  @settled = @current
  @has_changed = true
  @from_link = none
  save(edited)
}

pub fn cancel() {
  @current = @settled

  // The point with this number keeps the focus, so it stays picked out for as long as there is one.
  if @selected is some(index) and index >= @current.profile.points.size { @selected = none }
}

pub fn change(take design: Design) {
  preview(design)
  commit()
}

pub fn open(take design: Design) {
  preview(design)
  settle(none)
  @selected = none
}

pub fn undo() {
  commit()
  if @history.undo(edit @settled) { save(@current) }
  cancel()
}

pub fn redo() {
  commit()
  if @history.redo(edit @settled) { save(@current) }
  cancel()
}

pub fn select(index: Int?) { @selected = index }
