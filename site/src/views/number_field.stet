import browser
import icons { Icon }
import ../rules/day { Within }

// A field for a whole number, whose type gives its limits. Tie its `value` to the var that `now` is
// read from. The arrow keys, or a click on its arrows, send the next number to `on.step`.
//
// It's a text field, since the browser's number field drops letters unseen, and takes "2h" for 2.
pub view NumberField<least, most>(
  now: Within<least, most>,
  unit: Str? = none,
  on.step: Within<least, most>,
  ...input,
) {
  fn step(by: Int) {
    next = Within<least, most>.of(now + by) else return
    on.step(next)
  }

  <span class="input">
    <input
      inputmode="numeric"
      role="spinbutton"
      aria-valuenow={now}
      aria-valuemin={least}
      aria-valuemax={most}
      on.input={explain_refusal(event, "Enter a number from {least} to {most}, in digits only.")}
      on.keydown.enter={drop_refused_text(event)}
      on.keydown.up.prevent={step(1)}
      on.keydown.down.prevent={step(-1)}
      ...
    />
    <span class="arrows" aria-hidden="true">
      <span class="up" role="presentation" on.click={step(1)}>
        <Icon name={icons.chevron_up}/>
      </span>
      <span class="down" role="presentation" on.click={step(-1)}>
        <Icon name={icons.chevron_down}/>
      </span>
    </span>
    if unit is some(name) { <span class="unit">{name}</span> }
  </span>
}

// The event's field, if Stet is refusing its text as something that the var can't hold.
fn refusing_field(event: EventHandle) -> HTMLInputElement? {
  field = try browser.event_of(event)?.target?.as<HTMLInputElement>()
  if field.validity.valid { none } else { field }
}

// Stet's own notice only says "This isn't valid."
fn explain_refusal(event: TextEvent, reason: Str) {
  field = refusing_field(event.handle) else return
  field.set_custom_validity(reason)
}

// Stet puts the number back only when the focus leaves.
fn drop_refused_text(event: KeyEvent) {
  field = refusing_field(event.handle) else return
  field.blur()
  field.focus()
  field.select()
}
