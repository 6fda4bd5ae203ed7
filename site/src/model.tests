// A slow, plain version of the advice, which shares no code with the real one. The claims leave
// ties open, so this is what checks how they're broken.
import ./advice { Advice }
import ./clock { Length, Offset }
import ./dates { Start, Timeline }
import ./helpers { dated }
import ./pairs { Pair }
import ./person { Mark, Invitee }
import ./pinning
import ./wall_clock { WallClock }

const minutes_per_week = 7 * 24 * 60

// Those who can come at a start, and those of them who are wholly free, by position.
data Session { start: Start, coming: List<Int> = [], free: List<Int> = [], strain: Int = 0 }

fn shown_at(guest: Invitee, quarter: Int) -> Int {
  own = guest.clock
  15 * (quarter + if quarter >= own.changes_at { own.after } else { own.before })
}

fn mark_at(guest: Invitee, quarter: Int) -> Mark {
  minute = shown_at(guest, quarter)
  if guest.clock.timeline is :dated(_) and minute.floor_div(minutes_per_week) != 0 { return :busy }
  guest.week[minute.floor_mod(minutes_per_week) / 30]
}

fn session_at(people: [Invitee], start: Start, length: Length) -> Session {
  var session = Session { start }
  for seat, guest in people {
    marks = List.filled_by(length, step => mark_at(guest, start + step))
    if marks.has(:busy) { continue }
    session.coming.push(seat)
    if not marks.has(:if_needed) { session.free.push(seat) }

    begins = shown_at(guest, start).floor_mod(24 * 60)
    ends = begins + length * 15
    if begins < 9 * 60 { session.strain += 9 * 60 - begins }
    if ends > 17 * 60 { session.strain += ends - 17 * 60 }
    if begins % 30 != 0 { session.strain += 15 }
  }

  session
}

fn clash(one: Start, other: Start, length: Length, repeats: Bool) -> Bool {
  shifts: List<Int> = if repeats { [-672, 0, 672] } else { [0] }
  shifts.any(shift => one < other + shift + length and other + shift < one + length)
}

fn includes_the_required(people: [Invitee], coming: [Int]) -> Bool {
  for seat, guest in people {
    if guest.is_required and not coming.has(seat) { return false }
  }

  true
}

data Offer { pair: Pair, reach: Int, has_catch: Bool, discomfort: (Int, Int, Int) }

// Every pair of the sessions, with the best first.
fn offers(people: [Invitee], sessions: [Session], length: Length, repeats: Bool) -> List<Offer> {
  var all = List<Offer>()
  for i, first in sessions {
    for second in sessions[i + 1..] {
      seats = first.coming + second.coming
      all.push(Offer {
        pair: Pair { first: first.start, second: second.start },
        reach: Set.of(seats).size,
        has_catch: clash(first.start, second.start, length, repeats)
          or not includes_the_required(people, seats),
        discomfort: (
          -Set.of(first.free + second.free).size,
          -seats.size,
          first.strain + second.strain,
        ),
      })
    }
  }

  all.sorted_by(it => (-it.reach, it.has_catch, it.discomfort))
}

fn all_sessions(people: [Invitee], length: Length, repeats: Bool) -> List<Session> {
  spare = if repeats { 0 } else { 96 }
  List
    .filled_by(672 + 2 * spare, i => session_at(people, i - spare, length))
    .filter(it => not it.coming.is_empty())
}

fn plain_singles(
  people: [Invitee],
  sessions: [Session],
  length: Length,
  repeats: Bool,
  pin: Start?,
) -> List<Session> {
  var singles = List<Session>()
  if pin is some(start) {
    pinned = session_at(people, start, length)
    if includes_the_required(people, pinned.coming) { singles.push(pinned) }
  }

  for session in sessions.sorted_by(it => (-it.coming.size, -it.free.size, it.strain)) {
    is_new = singles.all(kept => not clash(kept.start, session.start, length, repeats))
    if is_new and includes_the_required(people, session.coming) { singles.push(session) }
  }

  singles
}

fn plain_advice(people: [Invitee], length: Length, repeats: Bool) -> Advice {
  sessions = all_sessions(people, length, repeats)
  singles = plain_singles(people, sessions, length, repeats, none)
  ranked = offers(people, sessions, length, repeats)
  widest = ranked.first_where(offer => sessions.all(it => it.coming.size < offer.reach))
  second = ranked.first_where(offer => {
    widest?.has_catch == true
      and not offer.has_catch
      and singles.all(it => it.coming.size < offer.reach)
  })

  Advice { singles: singles.map(it => it.start), pair: widest?.pair, second_pair: second?.pair }
}

// Generated spans begin within two hours of one of a few times, so that they often meet and tie.
// In UTC, those are around the start and the end of office hours, and the end of the week.
table Anchor   | quarter: Int {
  morning      | 32
  evening      | 62
  next_morning | 128
  sunday_night | 666
}

table Zone  | offset: Offset {
  london    | 0
  berlin    | 4
  st_johns  | -14
  kathmandu | 23
}

type Few = Int where 0 <= it <= 3
data Span { anchor: Anchor, delay: Few, extra: Few, is_free: Bool }
data Guest { zone: Zone, rank: Few, spans: (Span, Span) }
type Guests = List<Guest> where it.size <= 7

fn as_invitee(guest: Guest, own: WallClock) -> Invitee {
  var week = List.filled(336, Mark.busy)
  for span in [guest.spans.0, guest.spans.1] {
    first = (span.anchor.quarter + guest.zone.offset) / 2 + span.delay
    for half_hour in first..=first + span.extra {
      week[half_hour % 336] = if span.is_free { :free } else { :if_needed }
    }
  }

  Invitee { name: "Ada", city: "", is_required: guest.rank == 3, week, clock: own }
}

test "the advice for a repeating week is the plain version's, down to its ties" (
  guests: Guests,
  extra: Few,
) {
  people = guests.map(it => as_invitee(it, wall_clock.fixed(:repeating, it.zone.offset)))
  expect advice.advise(people, 1 + extra, :repeating) == plain_advice(people, 1 + extra, true)
}

// Three of the clocks change, close to where the spans are.
test "the advice for a real week is the plain version's, down to its ties" (
  guests: Guests,
  extra: Few,
  change: Anchor,
  delay: Few,
  is_spring: Bool,
) {
  timeline = dated("2027-03-22")
  people = guests.map(guest => {
    before = guest.zone.offset
    after = before + if guest.zone == :kathmandu { 0 } else if is_spring { 4 } else { -4 }
    as_invitee(guest, WallClock { timeline, before, changes_at: change.quarter + 2 * delay, after })
  })

  expect advice.advise(people, 1 + extra, timeline) == plain_advice(people, 1 + extra, false)
}

test "the list with a pin is the plain version's, with or without a week" (
  guests: Guests,
  extra: Few,
  anchor: Anchor,
  hours: Few,
  quarters: Few,
  repeats: Bool,
) {
  timeline: Timeline = if repeats { :repeating } else { dated("2027-03-22") }
  people = guests.map(it => as_invitee(it, wall_clock.fixed(timeline, it.zone.offset)))
  length = 1 + extra
  pin = timeline.place(anchor.quarter + 4 * hours + quarters)
  found = advice.advise(people, length, timeline)
  plain = plain_singles(people, all_sessions(people, length, repeats), length, repeats, pin)
  expect pinning.listed_times(people, length, timeline, found, pin) == plain.map(it => it.start)
}
