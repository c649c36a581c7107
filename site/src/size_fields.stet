// The field that sets the design's size.
import widgets/toasts
import ./design { Design }
import ./size { SizePercent, max_size, min_size, read_size }
import ./studio

fn set_size(size: SizePercent) { studio.change(Design { ..studio.current, size }) }

fn refuse(why: Str) { toasts.show(why, kind: :error) }

fn type_size(typed: Str) {
  size = read_size(typed.trim())
    else return refuse("Size has to be a whole number from {min_size} to {max_size}.")

  set_size(size)
}

pub view SizeFields() {
  <div class="size-fields">
    <Field label="Size" unit="%" amount={studio.current.size} on.type={type_size(value)}/>
  </div>
}

// Once its handler has run, the field shows `amount` again, whatever was typed.
view Field(label: Str, unit: Str, amount: Int, on.type: Text) {
  <label>
    {label}
    <span class="input">
      <input
        aria-label={label}
        inputmode="decimal"
        autocomplete="off"
        value="{amount}"
        on.change={on.type(value)}
      />
      {unit}
    </span>
  </label>
}
