// The flat sheet with its creases.
import browser
import icons { Icon }
import extra/zoomable { Zoom, Zoomable }
import ./derived
import ./design { Design }
import ./outline { Outline }
import ./paths
import ./printing { PrintButton }
import ./scoring
import ./size { scale_of }
import ./studio
import ./svg_file { svg_of }

// A sheet can be enlarged this much, or more if that's what it takes to show its gaps.
const usual_zoom = 8.0

// With no more real paper than this in the smallest frame, a gap is nearly 3 pixels long.
const closest_view_mm = 170.0

// Zooming thickens the lines until a crease is 2 pixels wide. Any more, and it would hide its gaps.
const most_thickening = 2.0 / 1.2

// Past this zoom the dashes grow with the sheet, since any more of them would be slow to draw.
const finest_dash_zoom = 16.0

// What stands for one pixel of a line, before it's enlarged this much.
fn pen_at(zoom: F64) -> F64 { min(most_thickening / zoom, 1.0) }

fn save_svg() {
  size = studio.current.size
  Files.download(File([svg_of(scoring.scores_for(size).at_size(size)).text()], "pleats.svg"))
}

pub view SheetPanel() {
  var zoom = Zoom()

  live pattern = scoring.scores_for(studio.current.size)
  live long_side = max(@pattern.width, @pattern.length)
  live margin = @long_side * 0.06
  live most_zoom = max(usual_zoom, @long_side * scale_of(studio.current.size) / closest_view_mm)

  // A small sheet would be lost at the zoom that a large one needed.
  task keep_zoom_in_range {
    restart on @most_zoom

    if @zoom.scale > @most_zoom { @zoom = Zoom(scale: @most_zoom, x: @zoom.x, y: @zoom.y) }
  }

  <section class="panel sheet-panel" aria-labelledby="sheet-title">
    <header>
      <h2 id="sheet-title">"Sheet"</h2>
      <div class="segmented" role="group" aria-label="Cut the sheet to">
        for outline in Outline.all {
          <button
            class="small"
            aria-label="Cut to a {outline.name}"
            aria-pressed={studio.current.outline == outline}
            on.click={studio.change(Design { ..studio.current, outline })}
          >
            {outline.label}
          </button>
        }
      </div>
    </header>
    <div class="well">
      <Zoomable label="The sheet" zoom={edit @zoom} most={@most_zoom} fills>
        <svg
          id="pattern"
          role="img"
          aria-label="The crease pattern"
          style.--pen="{pen_at(@zoom.scale)}px"
          style.--dash="{pen_at(min(@zoom.scale, finest_dash_zoom))}px"
          viewBox="{-@margin} {-@margin} {@pattern.width + 2.0 * @margin} {@pattern.length + 2.0 * @margin}"
        >
          <path class="paper" d={paths.closed(@pattern.edge)}/>
          <Highlights/>
          <path class="ridge" d={@pattern.path(:ridge)}/>
          <path class="valley" d={@pattern.path(:valley)}/>
          <g class="bend-numbers" font-size={@margin * 0.5}>
            for row in 1..derived.sheet.spans.size {
              <text x={-@margin / 2.0} y={paths.number(derived.sheet.row_mm(row))}>"{row}"</text>
            }
          </g>
        </svg>
      </Zoomable>
      <p id="sheet-size" class="number">{@pattern.size_text(studio.current.size)}</p>
      <div class="sheet-key">
        <ul class="legend">
          <li class="ridge">{@pattern.count(:ridge).with_noun("ridge fold", "ridge folds")}</li>
          <li class="valley">{@pattern.count(:valley).with_noun("valley fold", "valley folds")}</li>
        </ul>
        <label>
          <input
            type="checkbox"
            role="switch"
            checked={scoring.has_gaps}
            on.change={scoring.set_gaps(checked)}
          />
          "Gaps at meeting points"
        </label>
      </div>
    </div>
    <div class="row">
      <PrintButton/>
      <button class="small" on.click={save_svg()}>
        <Icon name={icons.download}/>"Save as SVG"
      </button>
    </div>
  </section>
}

// Shows on the sheet what's picked out on the board: the selected bend, and any span that's tight.
view Highlights() {
  live sheet = derived.sheet

  <clipPath id="sheet-edge"><path d={paths.closed(derived.pattern.edge)}/></clipPath>
  <g clip-path="url(#sheet-edge)">
    for span in derived.tightest_spans {
      <path class="tight" d={paths.closed(@sheet.row(span) + @sheet.row(span + 1).reversed())}/>
    }
    if studio.selected is some(row) and 0 < row < @sheet.spans.size {
      <path class="selected" d={paths.open(@sheet.row(row))}/>
    }
  </g>
}
