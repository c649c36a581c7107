// The fields that set the design's size, as a percentage or by how large it is when folded.
import browser
import widgets/toasts
import ./derived
import ./design { Design }
import ./size { Length, SizePercent, max_size, min_size, read_size }
import ./studio

fn set_size(size: SizePercent) { studio.change(Design { ..studio.current, size }) }

fn refuse(why: Str) { toasts.show(why, kind: :error) }

fn type_size(typed: Str) {
  size = read_size(typed.trim())
    else return refuse("Size has to be a whole number from {min_size} to {max_size}.")

  set_size(size)
}

fn type_figure(label: Str, length: Length, typed: Str) {
  mm = typed.trim().to_float() else return refuse("{label} has to be a number of millimeters.")
  size = length.largest_size(mm.floor().to_int_clamped()) else return refuse(
    "{label} can't be less than {length.mm_at(min_size)} mm, which is at {min_size}%."
  )

  set_size(size)
}

pub view SizeFields() {
  <div class="size-fields">
    <Field label="Size" unit="%" amount={studio.current.size} on.type={type_size(value)}/>
    <Figure label="Folded width" length={derived.folded.width}/>
    <Figure label="Folded height" length={derived.folded.height}/>
    <Figure label="Folded spread" length={derived.folded.spread}/>
  </div>
}

view Figure(label: Str, length: Length) {
  <Field
    label={label}
    unit="mm"
    amount={length.mm_at(studio.current.size)}
    on.type={type_figure(label, length, value)}
  />
}

// A slider or the board changes the design before the focus leaves a field, and a finger may never
// take the focus at all. So a press elsewhere first leaves the field, which enters what's typed.
fn leave_at_any_press(field: HTMLElement) {
  document.on_pointerdown(event => if event.target != field { field.blur() }, capture: true)
}

// Once its handler has run, the field shows `amount` again, whatever was typed.
view Field(label: Str, unit: Str, amount: Int, on.type: Text) {
  <label>
    {label}
    <span class="input">
      <input
        aria-label={label}
        inputmode="decimal"
        autocomplete="off"
        value="{amount}"
        on.mount={leave_at_any_press(element)}
        on.change={on.type(value)}
      />
      <span>{unit}</span>
    </span>
  </label>
}
