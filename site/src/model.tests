// A slow, plain version of the advice, which shares no code with the real one. The claims leave
// ties open, so this is what checks how they're broken.
import ./advice { Advice }
import ./clock { Length, Offset, Quarter }
import ./pairs { Pair }
import ./person { Mark, Person }
import ./wall_clock

const minutes_per_week = 7 * 24 * 60

// Those who can come at a start, and those of them who are wholly free, by position.
data Session { start: Quarter, coming: List<Int> = [], free: List<Int> = [], strain: Int = 0 }

fn session_at(people: [Person], start: Quarter, length: Length) -> Session {
  var session = Session { start }
  for seat, guest in people {
    from = ((start + guest.offset) * 15).floor_mod(minutes_per_week)
    marks = List.filled_by(length, step => guest.week[(from + step * 15) % minutes_per_week / 30])
    if marks.has(:busy) { continue }
    session.coming.push(seat)
    if not marks.has(:if_needed) { session.free.push(seat) }

    begins = from % (24 * 60)
    ends = begins + length * 15
    if begins < 9 * 60 { session.strain += 9 * 60 - begins }
    if ends > 17 * 60 { session.strain += ends - 17 * 60 }
    if begins % 30 != 0 { session.strain += 15 }
  }

  session
}

fn clash(one: Quarter, other: Quarter, length: Length) -> Bool {
  [-672, 0, 672].any(shift => one < other + shift + length and other + shift < one + length)
}

fn includes_the_required(people: [Person], coming: [Int]) -> Bool {
  for seat, guest in people {
    if guest.is_required and not coming.has(seat) { return false }
  }

  true
}

data Offer { pair: Pair, reach: Int, has_catch: Bool, discomfort: (Int, Int, Int) }

// Every pair of the sessions, with the best first.
fn offers(people: [Person], sessions: [Session], length: Length) -> List<Offer> {
  var all = List<Offer>()
  for i, first in sessions {
    for second in sessions[i + 1..] {
      seats = first.coming + second.coming
      all.push(Offer {
        pair: Pair { first: first.start, second: second.start },
        reach: Set.of(seats).size,
        has_catch: clash(first.start, second.start, length)
          or not includes_the_required(people, seats),
        discomfort: (
          -Set.of(first.free + second.free).size,
          -seats.size,
          first.strain + second.strain,
        ),
      })
    }
  }

  all.sorted_by(it => (-it.reach, it.has_catch, it.discomfort))
}

fn plain_advice(people: [Person], length: Length) -> Advice {
  sessions = List
    .filled_by(672, start => session_at(people, start, length))
    .filter(it => not it.coming.is_empty())

  var singles = List<Session>()
  for session in sessions.sorted_by(it => (-it.coming.size, -it.free.size, it.strain)) {
    is_new = singles.all(kept => not clash(kept.start, session.start, length))
    if is_new and includes_the_required(people, session.coming) { singles.push(session) }
  }

  ranked = offers(people, sessions, length)
  widest = ranked.first_where(offer => sessions.all(it => it.coming.size < offer.reach))
  second = ranked.first_where(offer => {
    widest?.has_catch == true
      and not offer.has_catch
      and singles.all(it => it.coming.size < offer.reach)
  })

  Advice { singles: singles.map(it => it.start), pair: widest?.pair, fallback: second?.pair }
}

// Generated spans begin within two hours of one of a few times, so that they often meet and tie.
// In UTC, those are around the start and the end of office hours, and the end of the week.
table Anchor   | quarter: Int {
  morning      | 32
  evening      | 62
  next_morning | 128
  sunday_night | 666
}

table Zone  | offset: Offset {
  london    | 0
  berlin    | 4
  st_johns  | -14
  kathmandu | 23
}

type Few = Int where 0 <= it <= 3
data Span { anchor: Anchor, delay: Few, extra: Few, is_free: Bool }
data Guest { zone: Zone, rank: Few, spans: (Span, Span) }
type Guests = List<Guest> where it.size <= 7

fn as_person(guest: Guest) -> Person {
  var week = List.filled(336, Mark.busy)
  for span in [guest.spans.0, guest.spans.1] {
    first = (span.anchor.quarter + guest.zone.offset) / 2 + span.delay
    for half_hour in first..=first + span.extra {
      week[half_hour % 336] = if span.is_free { :free } else { :if_needed }
    }
  }

  Person { name: "Ada", offset: guest.zone.offset, is_required: guest.rank == 3, week }
}

test "the advice is the plain version's, down to its ties" (guests: Guests, extra: Few) {
  people = guests.map(as_person)
  invitees = people.map(it => it.on(wall_clock.fixed(:repeating, it.offset)))
  expect advice.advise(invitees, 1 + extra) == plain_advice(people, 1 + extra)
}
