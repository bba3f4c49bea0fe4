// A number with buttons that are big enough for a thumb at a service station.
import icons { Icon }

pub view Stepper(label: Str, edit count: Int, least: Int = 0, most: Int = 60, hint: Str = "") {
  <div class="stepper" role="group" aria-label={label}>
    <span class="name">{label}</span>
    <div class="controls">
      <button
        type="button"
        aria-label="{label}: fewer"
        disabled={@count <= least}
        on.click={@count -= 1}
      >
        <Icon name={icons.minus}/>
      </button>
      <output>"{@count}"</output>
      <button
        type="button"
        aria-label="{label}: more"
        disabled={@count >= most}
        on.click={@count += 1}
      >
        <Icon name={icons.plus}/>
      </button>
    </div>
    if not hint.is_empty() { <small class="muted">{hint}</small> }
  </div>
}
