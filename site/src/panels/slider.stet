// A slider for one of the drill's numbers, which is saved when it's let go.
import ../editing

// A thumb that's let go where it began sends no change, though it may have rounded the amount.
pub view Slider(
  label: Str,
  amount: Int,
  low: Int,
  high: Int,
  reading: Str,
  on.slide: Int,
  step: Int = 5,
) {
  <label class="slider">
    <span>{label}</span>
    <input
      type="range"
      aria-label={label}
      aria-valuetext={reading}
      min={low}
      max={high}
      step={step}
      disabled={low == high}
      value={amount}
      on.input={on.slide(value)}
      on.change={editing.end_slide()}
      on.pointerup={editing.end_slide()}
      on.pointercancel={editing.end_slide(keeps: false)}
    />
    <span class="reading">{reading}</span>
  </label>
}
