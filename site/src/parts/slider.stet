pub data Limits { least: Int, most: Int } where least <= most

pub fn Limits.clamp(self, value: Int) -> Int { value.clamp(@least, @most) }

// `shown` is the value in words, with its unit.
pub view Slider(label: Str, shown: Str, limits: Limits, amount: Int, on.slide: Int) {
  <label class="slider">
    <span>"{label} " <b>{shown}</b></span>
    <input
      type="range"
      aria-label={label}
      aria-valuetext={shown}
      min={limits.least}
      max={limits.most}
      value={amount}
      on.input={on.slide(value)}
    />
  </label>
}
