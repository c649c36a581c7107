// How the form is shown. None of this changes a crease.

// The color of the printed face. The other face is plain.
pub table PaperColor | label: Str {
  coral              | "Coral"
  moss               | "Moss"
  indigo             | "Indigo"
  gold               | "Gold"
  ivory              | "Ivory"
}

pub data Display { color: PaperColor = :coral, is_standing: Bool = false, is_lit: Bool = false }
