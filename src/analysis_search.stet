// Looks for a request and a trip that make a busy period overrun. There can be millions of times
// for each, so it tries to clear whole ranges of them at once, and halves those that it can't.
part of analysis

// A range is wide if a task that the event stops can release this many jobs in it. Only then is it
// worth taking more than a few steps to avoid halving it.
const wide_periods = 32

// A guess can drift to where it clears only narrow ranges, so one wide range in this many starts
// afresh.
const ranges_per_guess = 16

// Often nothing repeats. Once this many wide ranges have gone by with no repeat, the search only
// looks for one now and then.
const ranges_before_doubt = 128
const ranges_per_doubtful_look = 16

// What one search is for. It covers no request or trip before those of `start`.
data Search { level: Int, due: Due, start: Times, wide_requests: Int, wide_trips: Int }

// What a search has learned so far. It only saves time, and the proofs hold whatever it says.
data Hints {
  // The length that cleared the last range. It's usually close to one that clears the next, which
  // saves hundreds of steps of the iteration.
  guess: Size where it >= 1 = 1,

  wide_ranges: Size = 0,  // how many have been tried
  last_repeat: Size = 0,  // how many had been when one last turned out to repeat earlier cases
}

fn Hints.expect_repeat(self) -> Bool {
  since = @wide_ranges - @last_repeat
  since < ranges_before_doubt or since % ranges_per_doubtful_look == 0
}

// Where each event's range can be halved, if that would gain anything.
data Cuts { request: Int?, trip: Int? }

// Returns one of the cases that makes a busy period overrun, or none if none does. If there's just
// one request, it's the earliest.
fn any_overrun_among(members: [Member], level: Int, due: Due, cases: Cases) -> Times? {
  proved require is_regular(cases)
  claim if result is some(Times { request, trip }) {
    cases.has(request, trip) and overruns(members, level, due, request, trip)
  } else {
    every request in cases.requests.first..=cases.requests.last {
      every trip in cases.trips.first..=cases.trips.last {
        not overruns(members, level, due, request, trip)
      }
    }
  }

  search = Search {
    level,
    due,
    start: cases.first(),
    wide_requests: wide_periods * shortest_stopped_period(members, level, :request),
    wide_trips: wide_periods * shortest_stopped_period(members, level, :trip),
  }

  var hints = Hints {}
  if search.any_overrun_in(members, cases, edit hints) is some(times) { return times }
  prove every request in cases.requests.first..=cases.requests.last {
    every trip in cases.trips.first..=cases.trips.last {
      not overruns(members, level, due, request, trip)
    }
  } by {
    some_overrun_is_earliest(search, members, cases, request, trip)
  }

  none
}

// Returns one of the given cases that overruns. It may pass over any that only does if an earlier
// one does too.
fn Search.any_overrun_in(self, members: [Member], given: Cases, edit hints: Hints) -> Times? {
  proved require @covers(given)
  claim if result is some(Times { request, trip }) {
    given.has(request, trip) and overruns(members, @level, @due, request, trip)
  } else {
    @has_no_earliest(members, given)
  }

  cases = try in_order(given, @due.least_gap)
  is_wide = cases.requests.width() > @wide_requests or cases.trips.width() > @wide_trips
  if is_wide and @renew_guess(members, cases, edit hints) is some(times) { return times }
  if @clears(members, cases, edit hints) { return none }

  cuts = Cuts {
    request: cut(members, @level, :request, cases.requests.first, cases.requests),
    trip: cut(members, @level, :trip, cases.requests.first, cases.trips),
  }

  if cuts is Cuts { request: none, trip: none } { return @test_whole(members, cases, edit hints) }
  if cuts.trip is not none and @without_late_trips(members, cases, edit hints) is some(rest) {
    return @any_overrun_in(members, rest, edit hints)
  }

  if is_wide and @can_skip(members, cases, cuts, edit hints) { return none }

  (first_half, second_half) = @halves(members, cases, cuts, hints.guess)
  @any_overrun_in(members, first_half, edit hints)
    else @any_overrun_in(members, second_half, edit hints)
}

// Leaves out the times that can only be paired with a trip that's too soon after the request.
fn in_order(cases: Cases, least_gap: Int) -> Cases? {
  requests = Range {
    ..cases.requests,
    last: min(cases.requests.last, cases.trips.last - least_gap),
  }

  trips = Range { ..cases.trips, first: max(cases.trips.first, requests.first + least_gap) }
  if requests.width() < 0 or trips.width() < 0 { return none }
  Cases { requests, trips }
}

// The first of the cases has the shortest limit.
fn Search.limit(self, cases: Cases) -> Int { @due.limit(cases.requests.first, cases.trips.first) }

// Counts a wide range, and now and then takes a new guess from its first case. Returns that case if
// it turns out to overrun.
fn Search.renew_guess(self, members: [Member], cases: Cases, edit hints: Hints) -> Times? {
  claim if result is some(times) {
    times == cases.first()
      and not ends_within(members, @level, times.request, times.trip, @limit(cases))
  }

  if hints.wide_ranges % ranges_per_guess == 0 {
    hints.guess = length_at(members, @level, cases.first(), @limit(cases)) else return cases.first()
  }

  hints.wide_ranges += 1
  none
}

// Whether one length has room for the work of all of the cases at once. If not, they may still pass
// one by one.
fn Search.clears(self, members: [Member], cases: Cases, edit hints: Hints) -> Bool {
  claim if result { @has_no_earliest(members, cases) }

  length = @length_from(hints.guess, members, cases, @limit(cases)) else return false
  proof length_clears_cases(self, members, cases, length)
  hints.guess = length
  true
}

// Settles cases that have no cuts, and returns their first if it overruns. They have no more demand
// than that one, so nothing is lost by testing them whole.
fn Search.test_whole(self, members: [Member], cases: Cases, edit hints: Hints) -> Times? {
  proved require @covers(cases), is_in_order(cases, @due.least_gap)
  proved require has_no_stopped_release(
    members, @level, :request, cases.requests.first, cases.requests,
  )
  proved require has_no_stopped_release(members, @level, :trip, cases.requests.first, cases.trips)
  claim if result is some(times) {
    times == cases.first() and overruns(members, @level, @due, times.request, times.trip)
  } else {
    @has_no_earliest(members, cases)
  }

  limit = @limit(cases)

  // No task that an event stops has a release in its range, so stopping it last adds no job.
  prove every length in 1..=limit {
    range_demand(members, @level, cases.heaviest(), length)
      <= demand(members, @level, cases.requests.first, cases.trips.first, length)
  }

  // Failing from a guess proves nothing, so they get the whole iteration.
  length = busy_period(members, @level, cases.heaviest(), limit) else return cases.first()
  proof length_clears_cases(self, members, cases, length)
  hints.guess = length
  none
}

// A trip that comes after the busy period can't make it overrun. Returns the other cases, or none
// if it finds no such trips.
fn Search.without_late_trips(self, members: [Member], cases: Cases, edit hints: Hints) -> Cases? {
  claim if result is some(rest) {
    rest.requests == cases.requests
      and rest.trips.first == cases.trips.first
      and rest.trips.last < cases.trips.last
      and every request in cases.requests.first..=cases.requests.last {
        every trip in max(rest.trips.last, cases.trips.first)..=cases.trips.last {
          not overruns(members, @level, @due, request, trip)
        }
      }
  }

  Cases { requests, trips } = cases
  if hints.guess >= trips.last { return none }

  last_trip = Cases { requests, trips: only(trips.last) }
  length = try @length_from(hints.guess, members, last_trip, min(@limit(cases), trips.last - 1))
  proof length_clears_later_trips(self, members, cases, length)
  hints.guess = length
  Cases { requests, trips: Range { ..trips, last: length } }
}

// Whether the cases were found to only repeat earlier ones. It doesn't look if that seems unlikely.
fn Search.can_skip(self, members: [Member], cases: Cases, cuts: Cuts, edit hints: Hints) -> Bool {
  proved require @covers(cases), is_in_order(cases, @due.least_gap)
  proved require cuts.trip is not none
    or has_no_stopped_release(members, @level, :trip, cases.requests.first, cases.trips)
  claim if result { @has_no_earliest(members, cases) }

  if not hints.expect_repeat() { return false }

  // With no release among the trips, only each request's first ones matter.
  Cases { requests, trips } = cases
  last = if cuts.trip is none {
    min(trips.last, trips.first + requests.width())
  } else {
    trips.last
  }

  distinct = Cases { requests, trips: Range { ..trips, last } }
  if not @only_repeats(members, distinct, hints.guess) { return false }

  proof later_trips_repeat(self, members, cases, last)
  hints.last_repeat = hints.wide_ranges
  true
}

// Cuts the cases in two, the earlier times first. If both ranges have a cut, it takes the one that
// adds more work to the first `length` ticks.
fn Search.halves(self, members: [Member], cases: Cases, cuts: Cuts, length: Int) -> (Cases, Cases) {
  Cases { requests, trips } = cases
  if cuts.trip is some(time)
      and (cuts.request is none or trips_add_more(members, @level, cases, length)) {
    return (
      Cases { requests, trips: Range { ..trips, last: time - 1 } },
      Cases { requests, trips: Range { ..trips, first: time } },
    )
  }

  time = cuts.request else panic("one range can be halved")
  (
    Cases { requests: Range { ..requests, last: time - 1 }, trips },
    Cases { requests: Range { ..requests, first: time }, trips },
  )
}

// Iterates from a guess, and returns a length that has room for the work of each of the cases, if
// it finds one within the limit. It may pass over a shorter one.
fn Search.length_from(self, guess: Int, members: [Member], cases: Cases, limit: Int) -> Int? {
  claim if result is some(length) {
    1 <= length <= limit and range_demand(members, @level, cases.heaviest(), length) <= length
  }

  busy_period(members, @level, cases.heaviest(), limit, from: max(min(guess, limit), 1))
}

// Returns where to halve an event's range, which is at a release of a task that it stops. If
// there's none, a later time in the range is no worse than the first, and halving would gain
// nothing.
fn cut(members: [Member], level: Int, event: Event, request: Int, range: Range) -> Int? {
  require range.first <= range.last
  claim if result is some(time) {
    range.first < time <= range.last
  } else {
    has_no_stopped_release(members, level, event, request, range)
  }

  if range.width() == 0 { return none }
  for time in [range.first + range.width() / 2, range.first] {
    release = next_stopped_release(members, level, event, request, time)
    if release <= range.last { return release }
  }

  none
}

// Whether the range of trips adds more work to the first `length` ticks than that of requests does.
fn trips_add_more(members: [Member], level: Int, cases: Cases, length: Int) -> Bool {
  first_request = Cases { ..cases, requests: only(cases.requests.first) }
  first_trip = Cases { ..cases, trips: only(cases.trips.first) }
  work_released(members, level, first_request.heaviest(), length)
    > work_released(members, level, first_trip.heaviest(), length)
}

fn shortest_stopped_period(members: [Member], level: Int, event: Event) -> Int {
  var shortest = far_off
  for Member { task, role, .. } in members {
    if role.stops_at == event and task.priority >= level { shortest = min(shortest, task.period) }
  }

  shortest
}
