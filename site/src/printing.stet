// The pattern on paper: a dialog that chooses its size, and the pages that the printer gets.
import icons { Icon }
import widgets/dialog
import ./paging { Tile }
import ./paths
import ./studio
import ./warnings { Warnings }

// The printed area goes this far past the sheet, so that its edge isn't cut in half.
const bleed_mm = 1

var is_choosing = false
var wants_full_size = false

live whole = Tile {
  left: 0,
  top: 0,
  width: studio.pattern.width.ceil().to_int_clamped() + 2 * bleed_mm,
  length: studio.pattern.length.ceil().to_int_clamped() + 2 * bleed_mm,
}

live fitting_percent = paging.fitting_percent(@whole.width, @whole.length)
live tiles = paging.tiles(@whole.width, @whole.length)
live percent = if @wants_full_size { 100 } else { @fitting_percent }
live pages: List<Tile> = if @wants_full_size { @tiles } else { [@whole] }

// The form only has its profile when the pleats are gathered this far.
live spread_mm = (studio.current.width_mm * @percent + 50) / 100

// An open dialog would be printed in place of the page.
action print() {
  skip if running

  @is_choosing = false
  await next_draw()
  Window.print()
}

pub view PrintButton() {
  <button class="small primary" on.click={@is_choosing = true}>
    <Icon name={icons.printer}/>"Print…"
  </button>
  if @is_choosing {
    <dialog.Dialog aria-labelledby="print-title" on.close={@is_choosing = false}>
      <form on.submit={print()}>
        <h2 id="print-title">"Fold it in paper"</h2>
        <Sizes/>
        <Steps/>
        <Warnings percent={@percent} id_prefix="print-"/>
        <footer>
          <button type="button" on.click={@is_choosing = false}>"Cancel"</button>
          <button class="primary" autofocus>"Print"</button>
        </footer>
      </form>
    </dialog.Dialog>
  }
}

view Sizes() {
  if @tiles.size == 1 {
    <p>"The sheet fits one page at full size."</p>
  } else {
    <fieldset>
      <legend>"The sheet is {studio.pattern.size_text(100)}. Print it:"</legend>
      <label>
        <input
          type="radio"
          name="size"
          checked={not @wants_full_size}
          on.change={@wants_full_size = false}
        />
        "On one page, at {@fitting_percent}% of full size"
      </label>
      <label>
        <input
          type="radio"
          name="size"
          value="several"
          checked={@wants_full_size}
          on.change={@wants_full_size = true}
        />
        "At full size, on {@tiles.size} pages to trim and join"
      </label>
    </fieldset>
  }
}

view Steps() {
  <ol class="steps">
    <li>"Cut along the black edge, and score each line with an empty ballpoint."</li>
    <li>"Fold the straight lines into an accordion, both ways, and open it again."</li>
    <li>
      "With the print facing you, pinch each solid red line up into a ridge, and push each dashed blue line down into a valley."
    </li>
    <li>
      "Work one zigzag at a time from one end, and gather the pleats until they're {@spread_mm} mm across."
    </li>
  </ol>
}

// This is hidden on the screen, and is all that shows on paper.
pub view Printout() {
  live scale = F64(@percent) / 100.0

  <div class="printout">
    <svg class="definitions" aria-hidden="true">
      <defs>
        <g
          id="printed"
          fill="none"
          stroke-width={0.3 / @scale}
          transform="translate({bleed_mm} {bleed_mm})"
        >
          <path stroke="black" d={paths.closed(studio.pattern.edge)}/>
          <path stroke="#c23b22" d={studio.pattern.path(:ridge)}/>
          <path
            stroke="#1f63ad"
            stroke-dasharray="{1.6 / @scale} {1.1 / @scale}"
            d={studio.pattern.path(:valley)}
          />
        </g>
      </defs>
    </svg>
    for i, page in @pages key i {
      <figure>
        <figcaption>
          "{caption(page)} Solid red: ridge. Dashed blue: valley. Black: cut."
        </figcaption>
        <svg
          class.tile={@pages.size > 1}
          style.width="{F64(page.width) * @scale}mm"
          style.height="{F64(page.length) * @scale}mm"
          viewBox="{page.left} {page.top} {page.width} {page.length}"
        >
          <use href="#printed"/>
        </svg>
      </figure>
    }
  </div>
}

fn caption(page: Tile) -> Text {
  size = "{studio.pattern.size_text(100)}, at {@percent}%. Gather to {@spread_mm} mm across."
  if @pages.size == 1 { return size }
  "{size} Row {page.top / paging.page_length + 1}, column {page.left / paging.page_width + 1}."
}
