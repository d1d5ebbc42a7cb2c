// A range, drawn on a scale that runs from 0 to `top`. Its figures are always written beside it.

pub view RangeBar(low: Int, high: Int, top: Int, children: view(), ...span) {
  <span class="range-track" aria-hidden="true" ...>
    <span
      class="range-bar"
      class.exact={low == high}
      style.left="{percent(low, top)}%"
      style.width="{percent(high - low, top)}%"
    ></span>
    children()
  </span>
}

pub fn percent(part: Int, whole: Int) -> F64 {
  if whole == 0 { 0.0 } else { F64(100 * part) / F64(whole) }
}
