// How large she makes a design. All else is worked out at 100%, so that its shape stays the same.
import ./spans { nm_per_mm }

pub const min_size = 25
pub const max_size = 400

pub type SizePercent = Int where min_size <= it <= max_size

pub fn read_size(text: Str) -> SizePercent? { SizePercent.of(try text.to_int()) }

// One page may have to be printed at less than any design's size.
pub type Percent = Int where 1 <= it <= max_size

pub fn scale_of(percent: Percent) -> F64 { F64(percent) / 100.0 }

// A length at 100%. It's in whole nanometers, so that a float's last bit can't tip a figure that's
// just on a half, or a sheet that just fits. The longest sheet is under 6 m.
pub data Length { nm: Int } where 0 <= nm <= 10_000 * nm_per_mm

pub fn Length.new(mm: F64) -> Length {
  Length { nm: (mm * F64(nm_per_mm)).round().to_int() else panic("a design's measures are finite") }
}

pub fn Length.mm_at(self, percent: Percent) -> Int { @steps_at(percent, nm_per_mm) }

pub fn Length.tenths_at(self, percent: Percent) -> Int { @steps_at(percent, nm_per_mm / 10) }

pub fn Length.hundredths_at(self, percent: Percent) -> Int { @steps_at(percent, nm_per_mm / 100) }

// Scales first, and then rounds to the nearest step. A half goes up.
fn Length.steps_at(self, percent: Percent, step_nm: Int) -> Int {
  require 1 <= step_nm <= nm_per_mm
  claim -50 * step_nm <= @nm * percent - result * step_nm * 100 < 50 * step_nm

  (@nm * percent + 50 * step_nm) / (100 * step_nm)
}

// The fewest whole millimeters that hold this length at a size.
pub fn Length.mm_to_hold(self, percent: Percent) -> Int {
  claim (result - 1) * 100_000_000 < @nm * percent <= result * 100_000_000

  (@nm * percent).ceil_div(100 * nm_per_mm)
}

// The largest size at which this length, as it's shown, is no more than a limit.
pub fn Length.largest_size(self, limit_mm: Int) -> SizePercent? {
  claim (result is none) == every size in 25..=400 { @mm_at(size) > limit_mm }
  claim if result is some(found) {
    @mm_at(found) <= limit_mm and every size in found + 1..=400 { @mm_at(size) > limit_mm }
  }

  for size in reverse min_size..=max_size {
    if @mm_at(size) <= limit_mm { return size }
  }

  none
}

pub fn tenths_text(tenths: Int) -> Text { "{(F64(tenths) / 10.0).to_fixed(1)} mm" }
