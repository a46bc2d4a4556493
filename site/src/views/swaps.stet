// One change as a picture, with a line for each bell and a button between each two places. Stacked,
// the pictures join up into the braid of the whole lead.
import ../rules/change { Change }
import ../rules/row { Row }

// Each bell has its own color, round the wheel from the treble's gold.
pub fn hue_of(bell: Int, bells: Int) -> Int { 80 + 360 * (bell - 1) / bells }

pub view Swaps(number: Int, row: Row, change: Change, on.toggle: Int) {
  live bells = row.bells.size

  <div class="swaps">
    <svg viewBox="0 0 {2 * @bells} 2" preserveAspectRatio="none" aria-hidden="true">
      for place, bell in row.bells key place {
        (from, to) = (2 * place + 1, 2 * change.partner(place) + 1)
        <path
          stroke="oklch(0.67 0.14 {hue_of(bell, @bells)})"
          d="M{from} 0C{from} 1 {to} 1 {to} 2"
        />
      }
    </svg>
    <div class="pairs" style.padding-inline="{50.0 / F64(@bells)}%">
      for pair in 0..@bells - 1 {
        <button
          class="plain"
          aria-label="Change {number}: swap {pair + 1} and {pair + 2}"
          title="{pair + 1}-{pair + 2}"
          aria-pressed={change.swaps(pair)}
          on.click={on.toggle(pair)}
        ></button>
      }
    </div>
  </div>
}
