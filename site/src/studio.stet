// The design that's being worked on, and what follows from it.
import ./design { Design }
import ./pattern { Pattern }
import ./presets { Preset }

pub var current = Preset.vault.design()

pub live sheet = @current.sheet()
pub live pattern = Pattern(@sheet)
pub live tightest_spans = @current.tightest_spans()

pub fn preview(take design: Design) { @current = design }
