// The times, in UTC, that the organizer is looking into.
import ./dates { Start }
import ./state

// This has one session, a pair of them, or nothing.
pub var picked: List<Start> = []
pub var hovered: Start? = none

pub live starts: List<Start> = if @hovered is some(start) { [start] } else { @picked }

// Picking the same thing again lets go of it. A pointer that's resting on the grid mustn't hide
// what was picked.
pub fn pick(chosen: List<Start>) {
  @picked = if chosen == @picked { [] } else { chosen }
  @hovered = none
}

pub fn hover(start: Start?) { @hovered = start }

// A grid that's replaced while the pointer is on it never hears the pointer leave.
task forget_hover {
  restart on state.selected, state.people.is_empty()

  @hovered = none
}
