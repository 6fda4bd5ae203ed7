// Controls that several parts of the page use.
import browser
import ./clock { Offset }
import ./plan { Plan }
import ./state

// Besides the whole hours, these are the offsets that some place keeps, in winter or in summer.
const uneven_offsets: List<Int> = [-38, -14, -10, 14, 18, 22, 23, 26, 35, 38, 42, 51, 55]

// Someone who's following a city's clock has no offset of their own, so that any can be chosen.
pub view OffsetSelect(offset: Offset?, on.pick: Offset) {
  <select value={offset} on.change={on.pick(value else return)}>
    if offset is none { <option value="">"City’s clock"</option> }
    for choice in clock.min_offset..=clock.max_offset {
      if choice % clock.quarters_per_hour == 0 or uneven_offsets.has(choice) or choice == offset {
        <option value={choice}>{clock.offset_text(choice)}</option>
      }
    }
  </select>
}

pub view IconButton(label: Str, children: view(), ...button) {
  <button class="ghost icon" aria-label={label} data-tip={label} ...>children()</button>
}

// What's being typed in a field, which becomes one change when it's finished. Leaving the page
// saves it, in case she never comes back, but doesn't finish it.
pub helper typing(on.save: Text) {
  pub var text: Text? = none
  var is_unsaved = false

  // The plan as it was left by a save of the unfinished text, if that changed anything.
  var interim: Plan? = none

  pub fn set(typed: Text) {
    @text = typed
    @is_unsaved = true
  }

  pub fn clear() { (@text, @is_unsaved, @interim) = (none, false, none) }

  // An earlier save is taken back first, or "Lima" would leave its clock to "Lima office".
  fn save() {
    typed = @text else return
    if state.meeting == @interim { state.undo_step() }
    before = state.meeting
    on.save(typed)
    @interim = if state.meeting == before { none } else { state.meeting }
    @is_unsaved = false
  }

  pub fn finish() {
    save()
    clear()
  }

  // Text that was saved on leaving the page isn't saved again, since another tab may have changed
  // it.
  pub fn leave() {
    if @is_unsaved { save() }
    clear()
  }

  // A field also gets a blur when its tab or window is left, though it's still the active element.
  // That one is kept from it, so that a list of cities stays open too.
  task hold_the_field {
    run while @text is not none

    window.on_blur(event => {
      if event.target_element != document.active_element { return }
      event.stop_propagation()
      if @is_unsaved { save() }
    }, capture: true)
  }

  task save_on_leaving {
    run while @is_unsaved

    await Window.wait_for(["pagehide", "visibilitychange"])
    save()
  }
}

pub view TextField(text: Str, on.save: Text, ...input) {
  live typed = typing(on.save: on.save(value))

  <input
    value={@typed.text else text}
    on.input={@typed.set(value)}
    on.keydown.enter={@typed.finish()}
    on.blur={@typed.leave()}
    ...
  />
}
