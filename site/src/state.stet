// The plan, and how it's being looked at.
import ./clock { Offset }
import ./example

pub var plan = example.team

// The clock that times are shown on.
pub var offset = device_offset()

fn device_offset() -> Offset {
  Offset.of(Window.utc_offset_minutes() / clock.minutes_per_quarter) else 0
}

pub fn show_times_in(chosen: Offset) { @offset = chosen }
