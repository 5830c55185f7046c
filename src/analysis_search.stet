// Looks for a request and a trip that make a busy period overrun. There can be millions of times
// for each, so it tries to clear whole ranges of them at once, and halves those that it can't.
part of analysis

// A range is wide if a task that the event stops can release this many jobs in it. Only then is it
// worth taking more than a few steps to avoid halving it.
const wide_periods = 32

// A guess can drift to where it clears only narrow ranges, so one wide range in this many starts
// afresh.
const ranges_per_guess = 16

// Often nothing repeats. Once this many wide ranges have gone by with no repeat, the search only
// looks for one now and then.
const ranges_before_doubt = 128
const ranges_per_doubtful_look = 16

// What one search is for. It covers no request or trip before those of `start`.
data Search { level: Int, due: Due, start: Times, wide_requests: Int, wide_trips: Int }

// What a search has learned so far. It saves time, and no answer depends on it.
data Hints {
  // The length that cleared the last range. It's usually close to one that clears the next, which
  // saves hundreds of steps of the iteration.
  guess: Size where it >= 1 = 1,

  wide_ranges: Size = 0,  // how many have been tried
  last_repeat: Size = 0,  // how many had been when one last turned out to repeat earlier cases
}

fn Hints.expect_repeat(self) -> Bool {
  since = @wide_ranges - @last_repeat
  since < ranges_before_doubt or since % ranges_per_doubtful_look == 0
}

// Returns one of the cases that makes a busy period overrun, or none if none does. If there's just
// one request, it's the earliest.
fn overrun_among(members: [Member], level: Int, due: Due, cases: Cases) -> Times? {
  proved require is_regular(cases)
  claim if result is some(Times { request, trip }) {
    cases.has(request, trip) and overruns(members, level, due, request, trip)
  } else {
    every request in cases.requests.first..=cases.requests.last {
      every trip in cases.trips.first..=cases.trips.last {
        not overruns(members, level, due, request, trip)
      }
    }
  }

  search = Search {
    level,
    due,
    start: cases.first(),
    wide_requests: wide_periods * shortest_stopped_period(members, level, :request),
    wide_trips: wide_periods * shortest_stopped_period(members, level, :trip),
  }

  var hints = Hints {}
  if search.overrun_in(members, cases, edit hints) is some(times) { return times }
  prove every request in cases.requests.first..=cases.requests.last {
    every trip in cases.trips.first..=cases.trips.last {
      not overruns(members, level, due, request, trip)
    }
  } by {
    some_overrun_is_earliest(search, members, cases, request, trip)
  }

  none
}

// Returns one of the given cases that overruns. It may pass over any that only does if an earlier
// one does too.
fn Search.overrun_in(self, members: [Member], given: Cases, edit hints: Hints) -> Times? {
  proved require @covers(given)
  claim if result is some(Times { request, trip }) {
    given.has(request, trip) and overruns(members, @level, @due, request, trip)
  } else {
    @has_no_earliest(members, given)
  }

  cases = try in_order(given, @due.least_gap)
  Cases { requests, trips } = cases
  limit = @due.limit(requests.first, trips.first)
  is_wide = requests.width() > @wide_requests or trips.width() > @wide_trips
  if is_wide {
    if hints.wide_ranges % ranges_per_guess == 0 {
      hints.guess = length_at(members, @level, cases.first(), limit) else return cases.first()
    }

    hints.wide_ranges += 1
  }

  if hints.find_length(members, @level, cases, limit) {
    proof length_clears_cases(self, members, cases, hints.guess)
    return none
  }

  request_cut = cut(members, @level, :request, requests.first, requests)
  trip_cut = cut(members, @level, :trip, requests.first, trips)
  if request_cut is none and trip_cut is none {
    // These cases have no more demand than their first, so nothing is lost by testing them whole.
    prove every length in 1..=limit {
      range_demand(members, @level, cases.heaviest(), length)
        <= demand(members, @level, requests.first, trips.first, length)
    }

    // Failing from a guess proves nothing, so they get the whole iteration.
    hints.guess = busy_period(members, @level, cases.heaviest(), limit) else return cases.first()
    proof length_clears_cases(self, members, cases, hints.guess)
    return none
  }

  // Any trip that comes after the busy period is cleared.
  latest = Cases { requests, trips: only(trips.last) }
  if trip_cut is not none
      and hints.guess < trips.last
      and hints.find_length(members, @level, latest, min(limit, trips.last - 1)) {
    proof length_clears_later_trips(self, members, cases, hints.guess)
    sooner = Cases { requests, trips: Range { ..trips, last: hints.guess } }
    return @overrun_in(members, sooner, edit hints)
  }

  if is_wide and hints.expect_repeat() {
    // With no release among the trips, only each request's first ones matter.
    last = if trip_cut is none {
      min(trips.last, trips.first + requests.width())
    } else {
      trips.last
    }

    distinct = Cases { requests, trips: Range { ..trips, last } }
    if @only_repeats(members, distinct, hints.guess) {
      proof later_trips_repeat(self, members, cases, last)
      hints.last_repeat = hints.wide_ranges
      return none
    }
  }

  (earlier, later) = if trip_cut is some(time)
      and (request_cut is none or trips_add_more(members, @level, cases, hints.guess)) {
    (
      Cases { requests, trips: Range { ..trips, last: time - 1 } },
      Cases { requests, trips: Range { ..trips, first: time } },
    )
  } else {
    time = request_cut else panic("one range can be halved")
    (
      Cases { requests: Range { ..requests, last: time - 1 }, trips },
      Cases { requests: Range { ..requests, first: time }, trips },
    )
  }

  @overrun_in(members, earlier, edit hints) else @overrun_in(members, later, edit hints)
}

// Leaves out the times that can only be paired with a trip that's too soon after the request.
fn in_order(cases: Cases, least_gap: Int) -> Cases? {
  requests = Range {
    ..cases.requests,
    last: min(cases.requests.last, cases.trips.last - least_gap),
  }

  trips = Range { ..cases.trips, first: max(cases.trips.first, requests.first + least_gap) }
  if requests.width() < 0 or trips.width() < 0 { return none }
  Cases { requests, trips }
}

// Iterates from the guess, and keeps the length that it finds, if there's one within the limit.
fn Hints.find_length(edit self, members: [Member], level: Int, cases: Cases, limit: Int) -> Bool {
  claim if result {
    @guess <= limit and range_demand(members, level, cases.heaviest(), @guess) <= @guess
  }

  from = max(min(@guess, limit), 1)
  @guess = busy_period(members, level, cases.heaviest(), limit, from) else return false
  true
}

// Returns where to halve an event's range, which is at a release of a task that it stops. If
// there's none, a later time in the range is no worse than the first, and halving would gain
// nothing.
fn cut(members: [Member], level: Int, event: Event, request: Int, range: Range) -> Int? {
  require range.first <= range.last
  claim if result is some(time) {
    range.first < time <= range.last
  } else {
    has_no_stopped_release(members, level, event, request, range)
  }

  if range.width() == 0 { return none }
  for time in [range.first + range.width() / 2, range.first] {
    release = next_stopped_release(members, level, event, request, time)
    if release <= range.last { return release }
  }

  none
}

// Whether the range of trips adds more work to the first `length` ticks than that of requests does.
fn trips_add_more(members: [Member], level: Int, cases: Cases, length: Int) -> Bool {
  first_request = Cases { ..cases, requests: only(cases.requests.first) }
  first_trip = Cases { ..cases, trips: only(cases.trips.first) }
  work_released(members, level, first_request.heaviest(), length)
    > work_released(members, level, first_trip.heaviest(), length)
}

fn shortest_stopped_period(members: [Member], level: Int, event: Event) -> Int {
  var shortest = far_off
  for Member { task, role, .. } in members {
    if role.stops_at == event and task.priority >= level { shortest = min(shortest, task.period) }
  }

  shortest
}
