// The text that follows "?design=" in a link.
import ./design { Design }
import ./recipe

pub fn write(design: Design) -> Text { recipe.write(design) }

pub fn read(text: Str) -> Design? { recipe.read(text) }

// However much of its end a link loses, what's left is refused.
pub proof fn any_cut_is_refused(design: Design, cut: Str) {
  require write(design).starts_with(cut), cut != write(design)
  claim read(cut) is none
}
