// The dialog that chooses the paper, and the size at which the pattern is printed.
import icons { Icon }
import storage
import widgets/dialog
import ./derived
import ./folded { Folded }
import ./page_map { PageMap }
import ./paging { Layout, PaperSize, max_pages }
import ./studio
import ./warnings { Warnings }

var is_choosing = false
var wants_several = false

live saved_paper = storage.slot("paper", "a4")
live paper = PaperSize.from_name(@saved_paper.value) else PaperSize.a4

live size = studio.current.size

// What the printer will get.
pub live layout = paging.to_print(derived.pattern, @paper, @size, @wants_several)

// An open dialog would be printed in place of the page.
action print() {
  skip if running

  @is_choosing = false
  await next_draw()
  Window.print()
}

pub view PrintButton() {
  <button class="small primary" on.click={@is_choosing = true}>
    <Icon name={icons.printer}/>"Print…"
  </button>
  if @is_choosing {
    <dialog.Dialog
      class="print-dialog"
      aria-labelledby="print-title"
      on.close={@is_choosing = false}
    >
      <form on.submit={print()}>
        <h2 id="print-title">"Fold it in paper"</h2>
        <div class="plan">
          <div class="stack">
            <Papers/>
            <Sizes/>
          </div>
          <PageMap layout={@layout}/>
        </div>
        <FoldedSize/>
        <Warnings percent={@layout.percent} id_prefix="print-"/>
        <Steps/>
        <footer>
          <button type="button" on.click={@is_choosing = false}>"Cancel"</button>
          <button class="primary" autofocus>"Print"</button>
        </footer>
      </form>
    </dialog.Dialog>
  }
}

view Papers() {
  <fieldset class="papers">
    <legend>"Your paper"</legend>
    for paper in PaperSize.all {
      <label>
        <input
          type="radio"
          name="paper"
          checked={@paper == paper}
          on.change={@saved_paper.set(paper.name)}
        />
        {paper.label}
      </label>
    }
  </fieldset>
}

view Sizes() {
  live one_page = paging.on_one_page(derived.pattern, @paper, @size)
  live several_pages = paging.on_several_pages(derived.pattern, @paper, @size)
  live is_too_many = @several_pages.tiles.size > max_pages

  if @one_page.percent == @size {
    <p id="fit-note">"The sheet fits one page at {@size}%{turn_of(@one_page)}."</p>
  } else {
    <fieldset id="choices">
      <legend>"The sheet is {derived.pattern.size_text(@size)}. Print it:"</legend>
      <label>
        <input
          type="radio"
          name="size"
          checked={@layout == @one_page}
          on.change={@wants_several = false}
        />
        "On one page, at {@one_page.percent}%{turn_of(@one_page)}"
      </label>
      <label>
        <input
          type="radio"
          name="size"
          value="several"
          checked={@layout != @one_page}
          disabled={@is_too_many}
          on.change={@wants_several = true}
        />
        "At your size, {@size}%, on {@several_pages.tiles.size} pages{turn_of(@several_pages)}"
      </label>
      if @is_too_many {
        <p class="muted">"That's over {max_pages} pages. Try larger paper, or a smaller size."</p>
      }
    </fieldset>
  }
}

fn turn_of(layout: Layout) -> Str {
  if layout.is_turned { ", turned" } else { "" }
}

view FoldedSize() {
  Folded { width, height, spread } = derived.folded
  percent = @layout.percent

  <p id="printed-size">
    "Folded at {percent}%, it's {width.mm_at(percent)} mm wide, {height.mm_at(percent)} mm high"
    " and {spread.mm_at(percent)} mm in spread."
  </p>
}

view Steps() {
  // The form only has its profile when the pleats are gathered this far.
  live spread_mm = derived.folded.spread.mm_at(@layout.percent)

  <ol class="steps">
    if @layout.tiles.size > 1 {
      <li>
        "Trim each page on its green dots. Overlap it with its neighbors, holding them to the light so that their green circles land on each other, and glue them."
      </li>
    }
    <li>"Cut along the black edge, and score each line with an empty ballpoint."</li>
    <li>"Fold the straight lines into an accordion, both ways, and open it again."</li>
    <li>
      "With the print facing you, pinch each solid red line up into a ridge, and push each dashed blue line down into a valley."
    </li>
    <li>
      "Work one zigzag at a time from one end, and gather the pleats until they're {@spread_mm} mm across."
    </li>
  </ol>
}
