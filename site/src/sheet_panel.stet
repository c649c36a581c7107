// The flat sheet with its creases.
import extra/zoomable { Zoomable }
import ./design { Design }
import ./outline { Outline }
import ./paths
import ./studio

pub view SheetPanel() {
  live pattern = studio.pattern
  live margin = max(@pattern.width, @pattern.length) * 0.03

  <section class="panel sheet-panel" aria-labelledby="sheet-title">
    <header>
      <h2 id="sheet-title">"Sheet"</h2>
      <div class="segmented" role="group" aria-label="Cut the sheet to">
        for outline in Outline.all {
          <button
            class="small"
            aria-label="Cut to a {outline.name}"
            aria-pressed={studio.current.outline == outline}
            on.click={studio.change(Design { ..studio.current, outline })}
          >
            {outline.label}
          </button>
        }
      </div>
    </header>
    <div class="well">
      <Zoomable label="The sheet" fills>
        <svg
          id="pattern"
          role="img"
          aria-label="The crease pattern"
          viewBox="{-@margin} {-@margin} {@pattern.width + 2.0 * @margin} {@pattern.length + 2.0 * @margin}"
        >
          <path class="paper" d={paths.closed(@pattern.edge)}/>
          <path class="ridge" d={@pattern.path(:ridge)}/>
          <path class="valley" d={@pattern.path(:valley)}/>
        </svg>
      </Zoomable>
      <p id="sheet-size" class="number">{@pattern.size_text()}</p>
    </div>
    <ul class="legend">
      <li class="ridge">{@pattern.count(:ridge).with_noun("ridge fold", "ridge folds")}</li>
      <li class="valley">{@pattern.count(:valley).with_noun("valley fold", "valley folds")}</li>
    </ul>
  </section>
}
