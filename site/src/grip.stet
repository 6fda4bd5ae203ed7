// A pointer, and the grid as it was when that went down. The press finishes any typing, which may
// make the grid jump or give it other days, and the stroke takes no notice of either.
import page { Rect }
import ./dates { Cell, Days }
import ./grid { time_under }

pub type Grip {
  pub readonly pointer: Int,
  pub readonly days: Days,
  box: Rect,
  jump_x: F64 = 0.0,
  jump_y: F64 = 0.0,
}

pub fn Grip.new(event: PointerEvent, days: Days) -> Grip {
  (x, y) = (event.client_x - event.x, event.client_y - event.y)
  Grip { pointer: event.id, days, box: Rect { x, y, width: event.width, height: event.height } }
}

pub fn Grip.after_jump_to(self, now: Rect) -> Grip {
  Grip { ..self, jump_x: now.x - @box.x, jump_y: now.y - @box.y }
}

pub fn Grip.time_at(self, event: PointerEvent) -> Cell {
  (x, y) = (event.x + @jump_x, event.y + @jump_y)
  time_under(PointerEvent { x, y, width: @box.width, height: @box.height }, @days)
}
