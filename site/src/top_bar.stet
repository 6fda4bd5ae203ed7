import icons { Icon }
import ./offset_select { OffsetSelect }
import ./state

pub view TopBar() {
  <header>
    <h1><Icon name={icons.calendar_clock}/>"Find a Meeting Time"</h1>
    <label>
      "Show times in" <OffsetSelect offset={state.offset} on.pick={state.show_times_in(value)}/>
    </label>
  </header>
}
