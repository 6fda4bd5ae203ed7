// Controls that several parts of the page use.
import ./clock { Offset }
import ./typing

// Besides the whole hours, these are the offsets that some place keeps, in winter or in summer.
const uneven_offsets: List<Int> = [-38, -14, -10, 14, 18, 22, 23, 26, 35, 38, 42, 51, 55]

// Someone who's following a city's clock has no offset of their own, so that any can be chosen.
pub view OffsetSelect(offset: Offset?, on.pick: Offset) {
  <select value={offset} on.change={on.pick(value else return)}>
    if offset is none { <option value="">"City’s clock"</option> }
    for choice in clock.min_offset..=clock.max_offset {
      if choice % clock.quarters_per_hour == 0 or uneven_offsets.has(choice) or choice == offset {
        <option value={choice}>{clock.offset_text(choice)}</option>
      }
    }
  </select>
}

pub view IconButton(label: Str, children: view(), ...button) {
  <button class="ghost icon" aria-label={label} data-tip={label} ...>children()</button>
}

pub view TextField(text: Str, on.save: Text, ...input) {
  live typed = typing.in_field(on.save: on.save(value))

  <input
    value={@typed.text else text}
    on.input={@typed.change_to(value)}
    on.keydown.enter={@typed.end_by_enter()}
    on.blur={@typed.end_by_blur()}
    ...
  />
}
