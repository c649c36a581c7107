// A small picture of the pages, laid over the sheet.
import ./derived
import ./paging { Layout, border_mm }
import ./paths

pub view PageMap(layout: Layout) {
  live paper = layout.paper
  live right = (layout.tiles.map(tile => tile.left(@paper)).max() else 0) + @paper.across
  live bottom = (layout.tiles.map(tile => tile.top(@paper)).max() else 0) + @paper.down
  live drawn = layout.drawn(derived.pattern)

  <svg
    id="page-map"
    role="img"
    aria-label="A map of the sheet on {layout.tiles.size.with_noun("page", "pages")}"
    viewBox="0 0 {@right} {@bottom}"
  >
    <g transform="translate({border_mm} {border_mm})">
      <path class="paper" d={paths.closed(@drawn.edge)}/>
      <path class="creases" d="{@drawn.path(:ridge)}{@drawn.path(:valley)}"/>
    </g>
    for i, tile in layout.tiles key i {
      <rect x={tile.left(@paper)} y={tile.top(@paper)} width={@paper.across} height={@paper.down}/>
    }
  </svg>
}
