// How large she makes a design. All else is worked out at 100%, so that its shape stays the same.

pub const min_size = 25
pub const max_size = 400

pub type SizePercent = Int where min_size <= it <= max_size

pub fn read_size(text: Str) -> SizePercent? { SizePercent.of(try text.to_int()) }
