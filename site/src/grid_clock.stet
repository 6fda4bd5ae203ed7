// The clock that one person's grid is drawn on, which is their own or the viewing clock.
import ./blocks
import ./brush { Area }
import ./clock { Offset }
import ./dates { Cell, Days }
import ./person { Mark, Person }
import ./wall_clock { WallClock }

pub type GridClock {
  // This is the clock that the grid's hours are in, and that sessions are outlined by.
  pub readonly shown: WallClock,
  // The person's half hours are laid out as if they kept this clock, on a grid with this offset.
  kept: WallClock,
  offset: Offset,
}

// On their own clock, each half hour is drawn where it's brushed, even if it's skipped or repeated.
pub fn their_own(own: WallClock) -> GridClock {
  GridClock { shown: own, kept: wall_clock.fixed(own.timeline, 0), offset: 0 }
}

pub fn viewing(own: WallClock, offset: Offset) -> GridClock {
  GridClock { shown: wall_clock.fixed(own.timeline, offset), kept: own, offset }
}

pub fn GridClock.days_for(self, guest: Person) -> Days {
  blocks.days_for([guest.on(@kept)], @offset, @shown.timeline)
}

pub fn GridClock.marks(self, guest: Person, days: Days) -> List<Mark> {
  guest.on(@kept).seen_from(@offset, days)
}

pub fn GridClock.mark_at(self, guest: Person, time: Cell) -> Mark {
  guest.on(@kept).mark_at(time - @offset)
}

pub fn GridClock.painted(self, guest: Person, area: Area, mark: Mark) -> Person {
  brush.painted(guest, @kept, area, @offset, mark)
}
