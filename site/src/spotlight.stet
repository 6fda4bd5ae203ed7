// The times, in UTC, that the organizer is looking into.
import ./dates { Start }
import ./state

var last_pick: List<Start> = []

// This has one session, a pair of them, or nothing. A time on a day that a real week added has no
// place once that week is cleared.
pub live picked: List<Start> = if @last_pick.all(it => state.timeline.place(it) == it) {
  @last_pick
} else {
  []
}

pub var hovered: Start? = none

pub live starts: List<Start> = if @hovered is some(start) { [start] } else { @picked }

// Picking the same thing again lets go of it. A pointer that's resting on the grid mustn't hide
// what was picked.
pub fn pick(chosen: List<Start>) {
  @last_pick = if chosen == @picked { [] } else { chosen }
  @hovered = none
}

// The invitation is under everyone's week, which on a phone may be off the screen.
pub fn choose_suggestion(chosen: List<Start>) {
  is_coming_back_to_it = state.selected_person is not none and @picked == chosen
  if not is_coming_back_to_it { pick(chosen) }
  state.select(none)
  Window.scroll_into_view("readout")
}

pub fn hover(start: Start?) { @hovered = start }

// A grid that's replaced while the pointer is on it never hears the pointer leave. Another week
// may move its columns.
task forget_hover {
  restart on state.selected, state.people.is_empty(), state.monday

  @hovered = none
}
