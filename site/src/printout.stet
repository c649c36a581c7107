// The pages that the printer gets. They're hidden on the screen, and are all that shows on paper.
import ./derived
import ./inks
import ./paging { Layout, Tile, border_mm }
import ./paths
import ./scoring
import ./targets { Target, target_radius_mm, targets_on }

pub view Printout(layout: Layout) {
  live paper = layout.paper
  live drawn = layout.drawn(scoring.scores_for(layout.percent))

  <div class="printout paper-{@paper.name}">
    <svg class="definitions" aria-hidden="true">
      <defs>
        <g
          id="printed"
          fill="none"
          stroke-width={inks.line_width}
          transform="translate({border_mm} {border_mm})"
        >
          <path stroke={inks.cut} d={paths.closed(@drawn.edge)}/>
          <path stroke={inks.ridge} d={@drawn.path(:ridge)}/>
          <path
            stroke={inks.valley}
            stroke-dasharray={inks.valley_dashes}
            d={@drawn.path(:valley)}
          />
        </g>
      </defs>
    </svg>
    for i, tile in layout.tiles key i {
      <figure>
        <figcaption>
          "{caption(layout, tile)} Solid red: ridge. Dashed blue: valley. Black: cut."
        </figcaption>
        <p class="scale-check">
          <svg class="bar" viewBox="0 0 50 2" preserveAspectRatio="none">
            <rect width="50" height="2"/>
          </svg>
          "This bar should be 50 mm long."
          if layout.tiles.size > 1 { " Trim on the green dots, and match the circles." }
        </p>
        <svg
          class="area"
          class.tile={layout.tiles.size > 1}
          style.width="{@paper.across}mm"
          style.height="{@paper.down}mm"
          viewBox="{tile.left(@paper)} {tile.top(@paper)} {@paper.across} {@paper.down}"
        >
          for j, target in targets_on(layout, tile) key j { <TargetMark target={target}/> }
          <use href="#printed"/>
        </svg>
      </figure>
    }
  </div>
}

view TargetMark(target: Target) {
  live r = target_radius_mm

  <g class="target" transform="translate({target.x} {target.y})">
    <circle r={@r}/>
    <path d="M{-@r},0H{@r}M0,{-@r}V{@r}"/>
  </g>
}

fn caption(layout: Layout, tile: Tile) -> Text {
  percent = layout.percent
  size = "{derived.pattern.size_text(percent)}, at {percent}%."
    + " Gather to {derived.folded.spread.mm_at(percent)} mm across."

  if layout.tiles.size == 1 { return size }
  "{size} Row {tile.row + 1}, column {tile.column + 1}."
}
