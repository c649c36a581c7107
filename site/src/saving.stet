// Keeps her design in the browser, with a list of the saved designs that others have replaced.
import storage
import ./design { Design }
import ./earlier
import ./presets { Preset, is_preset }
import ./recipe

live saved = storage.slot("design", "")

// It's kept as plain lines, since one flaw in JSON would make all of them unreadable.
live listed = storage.slot<Text>("earlier", "", from_text: read_plainly, to_text: write_plainly)

pub live earlier_designs = earlier.read(@listed.value).designs

fn read_plainly(text: Str) -> Text? { text }

fn write_plainly(text: Text) -> Text { text }

pub fn starting_design() -> Design { recipe.read(@saved.value) else Preset.vault.design() }

// Saves a design that came from elsewhere, such as a preset, once the saved one is listed.
pub fn save_another(design: Design) { save_over(latest_saved(), design) }

// Saves what an edit, Undo or Redo has made of a design. Its last version isn't listed, but a
// design that another tab has saved since then is.
pub fn save_edit(before: Design, after: Design) {
  replaced = latest_saved()
  if replaced == before { store(after) } else { save_over(replaced, after) }
}

fn latest_saved() -> Design? {
  // A tab that has been asleep may not have heard of another's save.
  @saved.read_again()
  recipe.read(@saved.value)
}

fn save_over(replaced: Design?, design: Design) {
  if replaced is some(own) and own != design and not is_preset(own) {
    list_first(own)

    // There was no room to list it, so saving over it would lose it.
    if @listed.has_failed { return }
  }

  store(design)
}

fn list_first(design: Design) {
  @listed.change(text => {
    var list = earlier.read(text)
    list.add(design)
    text = earlier.write(list)
  })
}

fn store(design: Design) { @saved.set(recipe.write(design)) }
