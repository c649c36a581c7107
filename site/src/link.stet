// The text that follows "?design=" in a link: a check, and then the recipe, as in
// "v39-354450640_3_9_150_leaf_gold_lying_unlit_0-0_50-50". The check comes first, since a link that
// lost one from its end would pass for an older link, which is a bare recipe.
import crc
import ./design { Design }
import ./recipe

pub fn write(design: Design) -> Text {
  body = recipe.write(design)
  "{check_of(body)}_{body}"
}

pub fn read(text: Str) -> Design? {
  if not text.starts_with("v") { return recipe.read(text) }
  (check, some(body)) = text.cut('_') else return none
  if check != check_of(body) { return none }
  recipe.read(body)
}

// The size catches every cut, and the checksum catches other damage.
fn check_of(body: Str) -> Text { "v{body.size}-{crc.crc32(0, body)}" }

// However much of its end a link loses, what's left is refused.
pub proof fn any_cut_is_refused(design: Design, cut: Str) {
  require write(design).starts_with(cut), cut != write(design)
  claim read(cut) is none
}

// The check never stands in a whole link's way.
pub proof fn whole_link_is_read(design: Design) {
  claim read(write(design)) == recipe.read(recipe.write(design))
}
