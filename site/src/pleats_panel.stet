// The sliders for the pleats, and a note on whether their zigzags have room.
import icons { Icon }
import ./design { Design, max_depth_mm }
import ./sheet { max_pleats, max_width_mm, min_width_mm }
import ./spans { fit_depth, max_depth_tenths }
import ./studio

pub view PleatsPanel() {
  live design = studio.current

  <section class="panel pleats-panel" aria-labelledby="pleats-title">
    <header><h2 id="pleats-title">"Pleats"</h2></header>
    <Slider
      label="Number"
      low={1}
      high={max_pleats}
      amount={@design.pleats}
      on.slide={studio.preview(Design { ..studio.current, pleats: value })}
    />
    <Slider
      label="Depth"
      unit=" mm"
      low={1}
      high={max_depth_mm}
      amount={@design.depth_mm}
      on.slide={studio.preview(Design { ..studio.current, depth_mm: value })}
    />
    <Slider
      label="Spread"
      unit=" mm"
      low={min_width_mm}
      high={max_width_mm}
      amount={@design.width_mm}
      on.slide={studio.preview(Design { ..studio.current, width_mm: value })}
    />
    <DepthNote/>
  </section>
}

view Slider(label: Str, unit: Str = "", low: Int, high: Int, amount: Int, on.slide: Int) {
  <div class="slider">
    <label for="slider-{label}">{label}</label>
    <input
      id="slider-{label}"
      type="range"
      min={low}
      max={high}
      value={amount}
      on.input={on.slide(value)}
    />
    <span class="number" aria-hidden="true">"{amount}{unit}"</span>
  </div>
}

view DepthNote() {
  live room = fit_depth(studio.sheet.spans, max_depth_tenths)

  <p
    id="depth-note"
    class="note"
    class.limited={not studio.tightest_spans.is_empty()}
    role="status"
  >
    if studio.tightest_spans.first() is some(span) {
      <Icon name={icons.triangle_alert}/>
      <span>
        <strong>"The pleats are held to {studio.sheet.depth_mm().to_fixed(1)} mm."</strong>
        " Any deeper, and {collision(span, studio.sheet.spans.size)}. Sharper bends or longer spans make room."
      </span>
    } else {
      <Icon name={icons.check}/>
      <span>
        <strong>"The zigzags stay clear."</strong>
        " This profile has room for pleats {(F64(@room) / 10.0).to_fixed(1)} mm deep."
      </span>
    }
  </p>
}

// Span 0 runs from the start of the line to bend 1.
fn collision(span: Int, span_count: Int) -> Text {
  if 0 < span < span_count - 1 {
    return "zigzags {span} and {span + 1} would run into each other"
  }

  "zigzag {max(span, 1)} would run into the end of the sheet"
}
