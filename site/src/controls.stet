// Controls that several parts of the page use.
import ./clock { Offset }

// Besides the whole hours, these are the offsets that some place keeps, in winter or in summer.
const uneven_offsets: List<Int> = [-38, -14, -10, 14, 18, 22, 23, 26, 35, 38, 42, 51, 55]

// Someone who's following a city's clock has no offset of their own, so that any can be chosen.
pub view OffsetSelect(offset: Offset?, on.pick: Offset) {
  <select value={offset} on.change={on.pick(value else return)}>
    if offset is none { <option value="">"City’s clock"</option> }
    for choice in -48..=56 {
      if choice % clock.quarters_per_hour == 0 or uneven_offsets.has(choice) or choice == offset {
        <option value={choice}>{clock.offset_text(choice)}</option>
      }
    }
  </select>
}

pub view IconButton(label: Str, children: view(), ...button) {
  <button class="ghost icon" aria-label={label} data-tip={label} ...>children()</button>
}

// What's being typed in a field, which becomes one change when it's finished. Leaving the page
// finishes it too, since the field isn't told of that.
pub helper typing(on.finish: Text) {
  pub var text: Text? = none

  pub fn set(typed: Text?) { @text = typed }

  pub fn finish() { on.finish(@text.take() else return) }

  task finish_on_leaving {
    run while @text is not none

    await Window.wait_for(["pagehide", "visibilitychange"])
    finish()
  }
}

pub view TextField(text: Str, on.finish: Text, ...input) {
  live typed = typing(on.finish: on.finish(value))

  <input
    value={@typed.text else text}
    on.input={@typed.set(value)}
    on.keydown.enter={@typed.finish()}
    on.blur={@typed.finish()}
    ...
  />
}
