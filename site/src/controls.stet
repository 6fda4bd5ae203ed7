// Controls that several parts of the page use.
import ./clock { Offset }

// Besides the whole hours, these are the offsets that some place keeps, in winter or in summer.
const uneven_offsets: List<Int> = [-38, -14, -10, 14, 18, 22, 23, 26, 35, 38, 42, 51, 55]

pub view OffsetSelect(offset: Offset, on.pick: Offset) {
  <select value={offset} on.change={on.pick(value)}>
    for choice in -48..=56 {
      if choice % clock.quarters_per_hour == 0 or uneven_offsets.has(choice) or choice == offset {
        <option value={choice}>{clock.offset_text(choice)}</option>
      }
    }
  </select>
}

pub view IconButton(label: Str, children: view(), ...button) {
  <button class="ghost icon" aria-label={label} data-tip={label} ...>children()</button>
}
