// Finds two sessions that together reach more people than one can.
import ./clock { Length }
import ./dates { Start, Timeline }
import ./person { Mark, Invitee, is_available }
import ./ranking { head_count }

// The two starts, in UTC.
pub data Pair { first: Start, second: Start } where first <= second

pub fn Pair.starts(self) -> List<Start> { [@first, @second] }

pub spec fn Pair.is_in(self, timeline: Timeline) -> Bool {
  timeline.has(@first) and timeline.has(@second)
}

// The claims are stated with this, and the code goes by `Pair.reaches`.
pub spec fn can_come_to_either(guest: Invitee, pair: Pair, length: Length) -> Bool {
  is_available(guest, pair.first, length) or is_available(guest, pair.second, length)
}

fn Pair.reaches(self, guest: Invitee, length: Length) -> Bool {
  claim result == can_come_to_either(guest, self, length)

  guest.answer(@first, length) != :busy or guest.answer(@second, length) != :busy
}

pub fn Pair.reach(self, people: [Invitee], length: Length) -> Int {
  claim result == people.count(guest => can_come_to_either(guest, self, length))

  people.count(guest => @reaches(guest, length))
}

pub fn Pair.misses(self, people: [Invitee], length: Length) -> List<Invitee> {
  claim result == people.filter(guest => not can_come_to_either(guest, self, length))

  people.filter(guest => not @reaches(guest, length))
}

// One organizer can run both sessions, and each required person can come to one of them.
pub fn Pair.is_workable(self, people: [Invitee], length: Length, timeline: Timeline) -> Bool {
  spec reaches_the_required = every guest in people {
    if guest.is_required { can_come_to_either(guest, self, length) }
  }

  claim result == (reaches_the_required and not timeline.share_a_minute(@first, @second, length))

  not timeline.overlap(@first, @second, length)
    and people.all(guest => not guest.is_required or @reaches(guest, length))
}

pub spec fn suits_all_who_have_time(
  people: [Invitee],
  start: Start,
  length: Length,
  timeline: Timeline,
) -> Bool {
  every other in timeline.begins()..timeline.ends() {
    every guest in people {
      if is_available(guest, other, length) { is_available(guest, start, length) }
    }
  }
}

// The pair that reaches the most people, or none if a single session reaches as many.
pub fn widest(people: [Invitee], length: Length, timeline: Timeline) -> Pair? {
  claim if result is some(best) { best.is_in(timeline) }
  claim if result is some(best) {
    every pair: Pair {
      if pair.is_in(timeline) { pair.reach(people, length) <= best.reach(people, length) }
    }
  }

  claim if result is some(best) {
    every start in timeline.begins()..timeline.ends() {
      head_count(people, start, length) < best.reach(people, length)
    }
  }

  // A tie never goes to a pair that has a catch.
  claim every pair: Pair {
    if pair.is_in(timeline)
        and result is some(best)
        and not best.is_workable(people, length, timeline)
        and pair.is_workable(people, length, timeline) {
      pair.reach(people, length) < best.reach(people, length)
    }
  }

  claim if result is none {
    any start in timeline.begins()..timeline.ends() {
      every pair: Pair {
        if pair.is_in(timeline) {
          pair.reach(people, length) <= head_count(people, start, length)
        }
      }
    }
  }

  claim if result is none {
    any start in timeline.begins()..timeline.ends() {
      suits_all_who_have_time(people, start, length, timeline)
    }
  }

  fullest = fullest_start(people, length, timeline)
  proof no_second_session_helps(people, fullest, length, timeline)
  to_beat = head_count(people, fullest, length)
  Search { people, length, timeline, to_beat, must_be_workable: false }.best_pair()
}

// Anyone who could only come at another time would be added by a second session at that time.
proof fn no_second_session_helps(
  people: [Invitee],
  start: Start,
  length: Length,
  timeline: Timeline,
) {
  require timeline.has(start)

  spec turnout = head_count(people, start, length)
  claim if every pair: Pair {
    if pair.is_in(timeline) { pair.reach(people, length) <= turnout }
  } {
    suits_all_who_have_time(people, start, length, timeline)
  }

  prove every other in timeline.begins()..timeline.ends() {
    both = Pair { first: min(start, other), second: max(start, other) }
    if both.reach(people, length) <= turnout {
      every guest in people {
        if is_available(guest, other, length) { is_available(guest, start, length) }
      }
    }
  }
}

// The workable pair that reaches the most people, or none if that's no more than `to_beat`.
pub fn widest_workable(
  people: [Invitee],
  length: Length,
  timeline: Timeline,
  to_beat: Int,
) -> Pair? {
  claim if result is some(best) { best.is_in(timeline) }
  claim if result is some(best) {
    best.is_workable(people, length, timeline) and best.reach(people, length) > to_beat
  }

  claim every pair: Pair {
    if pair.is_in(timeline) and pair.is_workable(people, length, timeline) {
      pair.reach(people, length) <= (result?.reach(people, length) else to_beat)
    }
  }

  Search { people, length, timeline, to_beat, must_be_workable: true }.best_pair()
}

fn fullest_start(people: [Invitee], length: Length, timeline: Timeline) -> Start {
  claim timeline.has(result)
  claim every start in timeline.begins()..timeline.ends() {
    head_count(people, start, length) <= head_count(people, result, length)
  }

  var fullest: Start = 0
  for start in timeline.begins()..timeline.ends() {
    if head_count(people, start, length) > head_count(people, fullest, length) { fullest = start }
  }

  fullest
}

type Search {
  people: [Invitee],
  length: Length,
  timeline: Timeline,
  to_beat: Int,
  must_be_workable: Bool,
}

spec fn Search.allows(self, pair: Pair) -> Bool {
  pair.is_in(@timeline)
    and pair.reach(@people, @length) > @to_beat
    and (not @must_be_workable or pair.is_workable(@people, @length, @timeline))
}

fn Search.best_pair(self) -> Pair? {
  claim if result is some(best) { @allows(best) }
  claim every pair: Pair {
    if @allows(pair) {
      pair.reach(@people, @length) <= (result?.reach(@people, @length) else @to_beat)
    }
  }

  claim every pair: Pair {
    if pair.is_in(@timeline)
        and result is some(best)
        and not best.is_workable(@people, @length, @timeline)
        and pair.is_workable(@people, @length, @timeline) {
      pair.reach(@people, @length) < best.reach(@people, @length)
    }
  }

  if @to_beat >= @people.size { return none }
  (begins, ends) = (@timeline.begins(), @timeline.ends())
  sessions = List.filled_by(ends - begins, i => @session_at(begins + i))
  var best: Pair? = none
  var best_score = (@to_beat, false, (0, 0, 0))
  for first in begins..ends {
    invariant best_score.0 == (best?.reach(@people, @length) else @to_beat)
    invariant if best is some(pair) {
      @allows(pair) and best_score.1 == pair.is_workable(@people, @length, @timeline)
    }

    for second in first..ends {
      // None of the pairs so far reaches more people than the best one, or as many without its
      // catch.
      invariant every tried: Pair {
        if (tried.first, tried.second) < (first, second) and @allows(tried) {
          (tried.reach(@people, @length), tried.is_workable(@people, @length, @timeline))
            <= (best_score.0, best_score.1)
        }
      }

      pair = Pair { first, second }
      early = sessions[first - begins]
      late = sessions[second - begins]
      reach = @quick_reach(pair, early.answers, late.answers)
      if reach <= @to_beat or reach < best_score.0 { continue }
      is_workable = @quick_is_workable(pair, early.answers, late.answers)
      if @must_be_workable and not is_workable { continue }
      score = (reach, is_workable, comfort(early, late))
      if score > best_score {
        best = pair
        best_score = score
      }
    }
  }

  best
}

// There are over 200,000 pairs, so what's known about each start is worked out just once.
type Session { answers: List<Mark>, head_count: Int, awkwardness: Int }

fn Search.session_at(self, start: Start) -> Session {
  answers = @people.map(guest => guest.answer(start, @length))
  Session {
    answers,
    head_count: answers.count(answer => answer != :busy),
    awkwardness: ranking.awkwardness(@people, start, @length),
  }
}

fn Search.quick_reach(self, pair: Pair, first: [Mark], second: [Mark]) -> Int {
  proved require first == @people.map(guest => guest.answer(pair.first, @length))
  proved require second == @people.map(guest => guest.answer(pair.second, @length))
  claim result == pair.reach(@people, @length)

  var count = 0
  for i, answer in first {
    if answer != :busy or second[i] != :busy { count += 1 }
  }

  count
}

fn Search.quick_is_workable(self, pair: Pair, first: [Mark], second: [Mark]) -> Bool {
  proved require first == @people.map(guest => guest.answer(pair.first, @length))
  proved require second == @people.map(guest => guest.answer(pair.second, @length))
  claim result == pair.is_workable(@people, @length, @timeline)

  for i, guest in @people {
    if guest.is_required and first[i] == :busy and second[i] == :busy { return false }
  }

  not @timeline.overlap(pair.first, pair.second, @length)
}

// Among pairs that reach as many, the better one has more people who are wholly free, then more who
// can choose their session, and then kinder hours.
fn comfort(first: Session, second: Session) -> (Int, Int, Int) {
  var free = 0
  for i, answer in first.answers {
    if answer == :free or second.answers[i] == :free { free += 1 }
  }

  (free, first.head_count + second.head_count, -first.awkwardness - second.awkwardness)
}
