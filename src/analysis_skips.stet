// Why the search may pass over the cases that it does. Nothing here is built.
part of analysis

spec fn Cases.has(self, request: Int, trip: Int) -> Bool {
  @requests.first <= request <= @requests.last and @trips.first <= trip <= @trips.last
}

// No event comes before the busy period starts, unless it's a single request.
spec fn is_regular(cases: Cases) -> Bool {
  cases.trips.first >= 0
    and (cases.requests.first >= 0 or cases.requests.last <= cases.requests.first)
}

// Neither range is empty, and the first trip comes long enough after the first request to matter.
spec fn is_in_order(cases: Cases, least_gap: Int) -> Bool {
  cases.requests.first <= cases.requests.last
    and cases.requests.first + least_gap <= cases.trips.first <= cases.trips.last
}

spec fn Search.covers(self, cases: Cases) -> Bool {
  @start.request <= cases.requests.first
    and 0 <= @start.trip <= cases.trips.first
    and (@start.request >= 0 or cases.requests.last <= @start.request)
}

// These times overrun, and no others that the search covers do with both events as early.
spec fn Search.is_earliest(self, members: [Member], request: Int, trip: Int) -> Bool {
  overruns(members, @level, @due, request, trip)
    and every other_request in @start.request..=request {
      every other_trip in @start.trip..=trip {
        (other_request == request and other_trip == trip)
          or not overruns(members, @level, @due, other_request, other_trip)
      }
    }
}

spec fn Search.has_no_earliest(self, members: [Member], cases: Cases) -> Bool {
  every request in cases.requests.first..=cases.requests.last {
    every trip in cases.trips.first..=cases.trips.last { not @is_earliest(members, request, trip) }
  }
}

// So a search that rules out an earliest overrun rules out all of them.
proof fn some_overrun_is_earliest(
  search: Search,
  members: [Member],
  cases: Cases,
  request: Int,
  trip: Int,
) {
  require search.start.request == cases.requests.first, search.start.trip == cases.trips.first
  require search.has_no_earliest(members, cases), cases.has(request, trip)
  claim not overruns(members, search.level, search.due, request, trip)
  decreases request - cases.requests.first + trip - cases.trips.first

  prove every other_request in cases.requests.first..=request {
    every other_trip in cases.trips.first..=trip {
      if other_request < request or other_trip < trip {
        not overruns(members, search.level, search.due, other_request, other_trip)
      }
    }
  } by {
    some_overrun_is_earliest(search, members, cases, other_request, other_trip)
  }
}

proof fn length_clears_cases(search: Search, members: [Member], cases: Cases, length: Int) {
  require 1 <= length <= limit_of(search.due, cases.requests.first, cases.trips.first)
  require range_demand(members, search.level, cases.heaviest(), length) <= length
  claim search.has_no_earliest(members, cases)

  prove every request in cases.requests.first..=cases.requests.last {
    every trip in cases.trips.first..=cases.trips.last {
      ends_within(members, search.level, request, trip, limit_of(search.due, request, trip))
    }
  } by {
    range_covers(members, search.level, cases, request, trip, length)
  }
}

proof fn length_clears_later_trips(search: Search, members: [Member], cases: Cases, length: Int) {
  require 1 <= length <= limit_of(search.due, cases.requests.first, cases.trips.first)
  require length <= cases.trips.last
  require range_demand(
    members,
    search.level,
    Cases { ..cases, trips: only(cases.trips.last) }.heaviest(),
    length,
  ) <= length
  claim every request in cases.requests.first..=cases.requests.last {
    every trip in max(length, cases.trips.first)..=cases.trips.last {
      not overruns(members, search.level, search.due, request, trip)
    }
  }

  latest = Cases { ..cases, trips: only(cases.trips.last) }
  prove every request in cases.requests.first..=cases.requests.last {
    every trip in max(length, cases.trips.first)..=cases.trips.last {
      ends_within(members, search.level, request, trip, limit_of(search.due, request, trip))
    }
  } by {
    range_covers(members, search.level, latest, request, cases.trips.last, length)
  }
}

// If no task that the trip stops has a release among the trips, each trip after `last` is no worse
// than the one a tick before it.
proof fn later_trips_repeat(search: Search, members: [Member], cases: Cases, last: Int) {
  require search.covers(cases), cases.trips.first >= cases.requests.first + search.due.least_gap
  require last >= cases.trips.last
    or (last >= cases.trips.first + cases.requests.last - cases.requests.first
      and has_no_stopped_release(members, search.level, :trip, cases.requests.first, cases.trips))
  claim every request in cases.requests.first..=cases.requests.last {
    every trip in last + 1..=cases.trips.last { not search.is_earliest(members, request, trip) }
  }

  prove every request in cases.requests.first..=cases.requests.last {
    every trip in last + 1..=cases.trips.last {
      if overruns(members, search.level, search.due, request, trip) {
        overruns(members, search.level, search.due, request, trip - 1)
      }
    }
  } by {
    prove every length in 1..=limit_of(search.due, request, trip - 1) {
      demand(members, search.level, request, trip, length)
        <= demand(members, search.level, request, trip - 1, length)
    } by {
      later_trip_adds_nothing(members, search.level, cases, request, trip, length)
    }
  }
}

proof fn later_trip_adds_nothing(
  members: [Member],
  level: Int,
  cases: Cases,
  request: Int,
  trip: Int,
  length: Int,
) {
  require is_regular(cases), cases.has(request, trip)
  require trip > cases.trips.first + request - cases.requests.first
  require has_no_stopped_release(members, level, :trip, cases.requests.first, cases.trips)
  claim demand(members, level, request, trip, length)
    <= demand(members, level, request, trip - 1, length)
}

spec fn ticks_of(member: Member, request: Int, trip: Int, length: Int) -> Int {
  max(end_of(member, request, trip, length) - start_of(member, request, trip), 0)
}

spec fn jobs_of(member: Member, request: Int, trip: Int, length: Int) -> Int {
  jobs_in(ticks_of(member, request, trip, length), member.task.period)
}

// The earlier cases have no event before the busy period starts, or trip too soon after its
// request.
spec fn can_shift(cases: Cases, shift: Shift, least_gap: Int) -> Bool {
  is_regular(cases)
    and (shift.request == 0 or cases.requests.first >= shift.request)
    and cases.trips.first >= shift.trip
    and (shift.trip <= shift.request
      or cases.trips.first - shift.trip >= cases.requests.last + least_gap)
}

// In any stretch of `length` ticks or more, these times have at most `work` more demand than those
// that are `shift` earlier. A limit is the sum of two Ints, so a stretch may be longer than one.
spec fn adds_from(
  members: [Member],
  level: Int,
  request: Int,
  trip: Int,
  shift: Shift,
  length: Int,
  work: Int,
) -> Bool {
  every longer: i128 {
    if longer >= length {
      demand(members, level, request, trip, longer)
        <= demand(members, level, request - shift.request, trip - shift.trip, longer) + work
    }
  }
}

spec fn Search.adds_at_most(
  self,
  members: [Member],
  cases: Cases,
  shift: Shift,
  length: Int,
  work: Int,
) -> Bool {
  every request in cases.requests.first..=cases.requests.last {
    every trip in max(cases.trips.first, request + @due.least_gap)..=cases.trips.last {
      adds_from(members, @level, request, trip, shift, length, work)
    }
  }
}

spec fn is_busy_until(members: [Member], level: Int, request: Int, trip: Int, length: Int) -> Bool {
  every shorter in 1..length { demand(members, level, request, trip, shorter) > shorter }
}

// How a task's jobs change if it's active for `later` ticks in place of `earlier`.
proof fn jobs_change(
  earlier: Int,
  later: Int,
  period: PositiveTicks,
  growth: Int,
  least: Int,
  most: Int,
) {
  require 0 <= least <= earlier,
    0 <= later <= max(earlier + growth, 0),
    growth <= 0 or later <= most
  claim jobs_in(later, period) - jobs_in(earlier, period)
    <= if growth <= 0 {
      -(min(-growth, least) / period)
    } else {
      min(jobs_in(growth, period), jobs_in(most, period) - jobs_in(least, period))
    }
}
