// The sliders for the pleats, and a note on whether their zigzags have room.
import icons { Icon }
import ./derived
import ./design { Design, max_depth_mm }
import ./sheet { max_pleats, max_spread_mm, min_spread_mm }
import ./size { Length, tenths_text }
import ./spans { Depth, Span, fit_depth, max_depth_tenths }
import ./studio
import ./warnings { Warnings }

pub view PleatsPanel() {
  live design = studio.current

  <section class="panel pleats-panel" aria-labelledby="pleats-title">
    <header><h2 id="pleats-title">"Pleats"</h2></header>
    <Slider
      label="Number"
      reading="{@design.pleats}"
      low={1}
      high={max_pleats}
      amount={@design.pleats}
      on.slide={studio.preview(Design { ..studio.current, pleats: value })}
    />
    <Slider
      label="Depth"
      reading={depth_text(@design.depth_mm * 10)}
      low={1}
      high={max_depth_mm}
      amount={@design.depth_mm}
      on.slide={studio.preview(Design { ..studio.current, depth_mm: value })}
    />
    <Slider
      label="Spread"
      reading="{derived.folded.spread.mm_at(@design.size)} mm"
      low={min_spread_mm}
      high={max_spread_mm}
      amount={@design.spread_mm}
      on.slide={studio.preview(Design { ..studio.current, spread_mm: value })}
    />
    // Unless the pleats are held, this note says that the zigzags stay clear.
    if derived.close_pair is none or not derived.tightest_spans.is_empty() { <DepthNote/> }
    <Warnings percent={@design.size}/>
  </section>
}

fn depth_text(depth: Depth) -> Text {
  tenths_text(Length(F64(depth) / 10.0).tenths_at(studio.current.size))
}

// The slider's own numbers are at 100%, and its reading is at her size.
view Slider(label: Str, reading: Str, low: Int, high: Int, amount: Int, on.slide: Int) {
  <div class="slider">
    <label for="slider-{label}">{label}</label>
    <input
      id="slider-{label}"
      type="range"
      min={low}
      max={high}
      value={amount}
      aria-valuetext={reading}
      on.input={on.slide(value)}
      on.change={studio.commit()}
      // A slide that ends where it began sends no change, even if another finger saved it midway.
      on.pointerup={studio.commit()}
      on.pointercancel={studio.cancel()}
      // A finger that the browser has taken over to scroll can go on moving the slider.
      on.touchcancel={studio.cancel()}
    />
    <span class="number" aria-hidden="true">{reading}</span>
  </div>
}

view DepthNote() {
  live room = fit_depth(derived.sheet.spans, max_depth_tenths)

  <p
    id="depth-note"
    class="note"
    class.limited={not derived.tightest_spans.is_empty()}
    role="status"
  >
    if derived.tightest_spans.first() is some(span) {
      <Icon name={icons.triangle_alert}/>
      <span>
        <strong>"The pleats are held to {depth_text(derived.sheet.depth)}."</strong>
        " Any deeper, and {collision(derived.sheet.spans, span)}."
        " {remedy(derived.sheet.spans, span)}"
      </span>
    } else {
      <Icon name={icons.check}/>
      <span>
        <strong>"The zigzags stay clear."</strong>
        " This profile has room for pleats {depth_text(@room)} deep."
      </span>
    }
  </p>
}

// Span 0 runs from the start of the line to bend 1.
fn collision(spans: [Span], index: Int) -> Text {
  if 0 < index < spans.size - 1 {
    return "zigzags {index} and {index + 1} would run into each other"
  }

  "zigzag {max(index, 1)} would run into the end of the sheet"
}

// The gentler of a span's two bends has the longer zigzag.
fn remedy(spans: [Span], index: Int) -> Text {
  bend = if spans[index].end.abs() > spans[index].start.abs() { index + 1 } else { index }
  "For more room, sharpen bend {bend} or lengthen the yellow span."
}
