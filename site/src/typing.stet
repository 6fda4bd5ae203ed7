// What's being typed in a field, which becomes one change to the plan when it's finished. Leaving
// the page saves it, in case she never comes back, but doesn't finish it.
import browser
import ./state { Provisional }

data Draft {
  text: Text,
  // A save makes this true, and any more typing makes it false again.
  is_saved: Bool,
  // The next save takes this one's place. It's none if there was no save, or that changed nothing.
  last_save: Provisional?,
}

// A field shows `text` while there is any. It calls `change_to` at each input, and ends the typing
// with one of the three functions after that.
pub helper in_field(on.save: Text) {
  var draft: Draft? = none
  pub live text: Text? = @draft?.text

  pub fn change_to(typed: Text) {
    @draft = Draft { text: typed, is_saved: false, last_save: @draft?.last_save }
  }

  // Enter always saves, even over what another tab has saved since.
  pub fn end_by_enter() {
    save()
    @draft = none
  }

  pub fn end_by_blur() {
    save_if_changed()
    @draft = none
  }

  // This is for a field that has got its value some other way, such as from a list.
  pub fn end_without_saving() { @draft = none }

  // Each save replaces the last, or "Lima" would leave its clock to "Lima office".
  fn save() {
    current = @draft else return
    last_save = state.change_provisionally(current.last_save, () => on.save(current.text))
    @draft = Draft { text: current.text, is_saved: true, last_save }
  }

  // Text that was saved on leaving the page isn't saved again, since another tab may have changed
  // it.
  fn save_if_changed() {
    if @draft?.is_saved == false { save() }
  }

  task save_on_leaving_the_page {
    run while @draft is not none

    // A field also gets a blur when its tab or window is left, though it's still the active
    // element. That one is kept from it, so that the typing goes on and a list of cities stays
    // open.
    window.on_blur(event => {
      if event.target_element != document.active_element { return }
      event.stop_propagation()
      save_if_changed()
    }, capture: true)

    loop {
      await Window.wait_for(["pagehide", "visibilitychange"])
      save_if_changed()
    }
  }
}
