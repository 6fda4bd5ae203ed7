// What the browser knows of the world's clocks.
import locale
import ./cities
import ./clock { Offset }
import ./dates { Monday }
import ./wall_clock { WallClock }

// This is a port so that a test can stand in for a browser that's missing a zone.
pub port Zones {
  // An empty zone is the device's own.
  offset_at(moment: Moment, zone: Str) pure -> Offset?
}

pub data BrowserZones {}

pub BrowserZones is Zones {
  fn offset_at(self, moment: Moment, zone: Str) -> Offset? {
    ahead = try locale.utc_offset(moment, zone: zone)
    Offset.of(ahead.ms() / 15m.ms())
  }
}

// A clock is unknown if its city is listed, but the browser hasn't got its zone.
pub type CityClock = not_followed | unknown | known(WallClock)

pub fn city_clock(name: Str, week: Monday?) -> CityClock {
  monday = week else return :not_followed
  city = cities.named(name) else return :not_followed
  found = wall_clock.following(:dated(monday), utc => {
    Zones.offset_at(dates.moment_at(monday, utc), city.zone)
  })

  :known(found else return :unknown)
}
