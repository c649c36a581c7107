// The flat sheet with its creases.
import browser
import icons { Icon }
import extra/zoomable { Zoomable }
import ./design { Design }
import ./outline { Outline }
import ./paths
import ./printing { PrintButton }
import ./studio
import ./svg_file { svg_of }

fn save_svg() {
  size = studio.current.size
  Files.download(File([svg_of(studio.scores_for(size).at_size(size)).text()], "pleats.svg"))
}

pub view SheetPanel() {
  live pattern = studio.scores_for(studio.current.size)
  live margin = max(@pattern.width, @pattern.length) * 0.06

  <section class="panel sheet-panel" aria-labelledby="sheet-title">
    <header>
      <h2 id="sheet-title">"Sheet"</h2>
      <div class="segmented" role="group" aria-label="Cut the sheet to">
        for outline in Outline.all {
          <button
            class="small"
            aria-label="Cut to a {outline.name}"
            aria-pressed={studio.current.outline == outline}
            on.click={studio.change(Design { ..studio.current, outline })}
          >
            {outline.label}
          </button>
        }
      </div>
    </header>
    <div class="well">
      <Zoomable label="The sheet" fills>
        <svg
          id="pattern"
          role="img"
          aria-label="The crease pattern"
          viewBox="{-@margin} {-@margin} {@pattern.width + 2.0 * @margin} {@pattern.length + 2.0 * @margin}"
        >
          <path class="paper" d={paths.closed(@pattern.edge)}/>
          <Highlights/>
          <path class="ridge" d={@pattern.path(:ridge)}/>
          <path class="valley" d={@pattern.path(:valley)}/>
          <g class="bend-numbers" font-size={@margin * 0.5}>
            for row in 1..studio.sheet.spans.size {
              <text x={-@margin / 2.0} y={paths.number(studio.sheet.row_mm(row))}>"{row}"</text>
            }
          </g>
        </svg>
      </Zoomable>
      <p id="sheet-size" class="number">{@pattern.size_text(studio.current.size)}</p>
      <div class="sheet-key">
        <ul class="legend">
          <li class="ridge">{@pattern.count(:ridge).with_noun("ridge fold", "ridge folds")}</li>
          <li class="valley">{@pattern.count(:valley).with_noun("valley fold", "valley folds")}</li>
        </ul>
        <label>
          <input
            type="checkbox"
            role="switch"
            checked={studio.has_gaps}
            on.change={studio.set_gaps(checked)}
          />
          "Gaps at meeting points"
        </label>
      </div>
    </div>
    <div class="row">
      <PrintButton/>
      <button class="small" on.click={save_svg()}>
        <Icon name={icons.download}/>"Save as SVG"
      </button>
    </div>
  </section>
}

// Shows on the sheet what's picked out on the board: the selected bend, and any span that's tight.
view Highlights() {
  live sheet = studio.sheet

  <clipPath id="sheet-edge"><path d={paths.closed(studio.pattern.edge)}/></clipPath>
  <g clip-path="url(#sheet-edge)">
    for span in studio.tightest_spans {
      <path class="tight" d={paths.closed(@sheet.row(span) + @sheet.row(span + 1).reversed())}/>
    }
    if studio.selected is some(row) and 0 < row < @sheet.spans.size {
      <path class="selected" d={paths.open(@sheet.row(row))}/>
    }
  </g>
}
