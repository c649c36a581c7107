// How the pattern's lines are drawn, both in the file and in print. The screen has the same red and
// blue, in style.css.

pub const cut: Literal = "black"
pub const ridge: Literal = "#c23b22"
pub const valley: Literal = "#1f63ad"

// These are in millimeters, whatever the pattern's size.
pub const line_width: Literal = "0.3"
pub const valley_dashes: Literal = "1.6 1.1"
