// If a slow task has nothing to spare, and one fast loop replaces another of the same load, every
// request comes close to making it late, so no wide range can be cleared by its demand. But moving
// an event on by a whole number of the loops' periods takes away as much work as it adds. Such
// cases can only overrun if earlier ones do, and so the search may skip them.
part of analysis

// How much later the request and the trip come.
data Shift { request: Size, trip: Size }

fn Shift.of(self, event: Event?) -> Int {
  match event {
    none => 0
    some(:request) => @request
    some(:trip) => @trip
  }
}

// How many more ticks the member is active for, at most.
fn Shift.growth(self, role: Role) -> Int { @of(role.stops_at) - @of(role.starts_at) }

// Whether each of these cases is no worse than an earlier one that the search covers. It tries
// moving both events, just the request and just the trip, by up to the width of the ranges.
fn Search.only_repeats(self, members: [Member], cases: Cases, longest: Int) -> Bool {
  proved require @covers(cases), cases.requests.first <= cases.requests.last
  claim if result { @has_no_earliest(members, cases) }

  Cases { requests, trips } = cases
  width = max(requests.width(), trips.width())
  request_room = min(width, requests.first - @start.request)
  trip_room = min(width, trips.first - @start.trip)
  gap_room = trips.first - requests.last - @due.least_gap
  for (unit, room) in [
    (Shift { request: 1, trip: 1 }, min(request_room, trip_room)),
    (Shift { request: 1, trip: 0 }, request_room),
    (Shift { request: 0, trip: 1 }, min(trip_room, gap_room)),
  ] {
    if room <= 0 { continue }
    ticks = whole_periods(members, @level, unit, room)
    shift = Shift { request: unit.request * ticks, trip: unit.trip * ticks }
    if @is_no_worse(members, cases, shift, longest) { return true }
  }

  false
}

// Returns a time of up to `room` that's a multiple of as many periods as fit, of the tasks that a
// shift in this direction affects.
fn whole_periods(members: [Member], level: Int, unit: Shift, room: Int) -> Int {
  require room >= 1
  claim 1 <= result <= room

  var common = 1
  for Member { task, role, .. } in members {
    if task.priority < level or unit.growth(role) == 0 or task.period > room { continue }
    factor = task.period / task.period.gcd(common)
    if factor <= room / common { common *= factor }
  }

  room.round_down(common)
}

// Whether each case passes if the one that's `shift` earlier does.
//
// A task that's started later only loses jobs if the busy period lasts long enough to hold them. So
// this iterates with the least demand of the earlier cases, to a length that each of their busy
// periods reaches. It looks no further than `longest`.
fn Search.is_no_worse(self, members: [Member], cases: Cases, shift: Shift, longest: Int) -> Bool {
  proved require can_shift(cases, shift, @due.least_gap)
  claim if result {
    every request in cases.requests.first..=cases.requests.last {
      every trip in cases.trips.first..=cases.trips.last {
        if overruns(members, @level, @due, request, trip) {
          overruns(members, @level, @due, request - shift.request, trip - shift.trip)
        }
      }
    }
  }

  if @added_work(members, cases, shift, longest) > 0 { return false }

  lightest = cases.earlier_by(shift).lightest(@due.least_gap)
  shortest = busy_period(members, @level, lightest, longest) else longest

  // Each earlier case has at least the lightest's work, so its busy period lasts as long.
  prove every request in cases.requests.first..=cases.requests.last {
    every trip in max(cases.trips.first, request + @due.least_gap)..=cases.trips.last {
      is_busy_until(members, @level, request - shift.request, trip - shift.trip, shortest)
    }
  }

  @added_work(members, cases, shift, shortest) <= 0
}

fn Cases.earlier_by(self, shift: Shift) -> Cases {
  Cases { requests: @requests.earlier_by(shift.request), trips: @trips.earlier_by(shift.trip) }
}

fn Range.earlier_by(self, ticks: Int) -> Range {
  Range { first: @first - ticks, last: @last - ticks }
}

// Returns the most that any of the cases has more demand than the one that's `shift` earlier, in a
// stretch of `length` ticks or longer.
fn Search.added_work(self, members: [Member], cases: Cases, shift: Shift, length: Int) -> Int {
  proved require can_shift(cases, shift, @due.least_gap)
  claim @adds_at_most(members, cases, shift, length, result)

  var total = 0
  for at, member in members {
    invariant @adds_at_most(members[..at], cases, shift, length, total)

    if member.task.priority < @level { continue }
    total += added_jobs(member, cases, shift, @due.least_gap, length) * member.task.cost
  }

  total
}

fn added_jobs(member: Member, cases: Cases, shift: Shift, least_gap: Ticks, length: Int) -> Int {
  proved require can_shift(cases, shift, least_gap)
  claim every request in cases.requests.first..=cases.requests.last {
    every trip in max(cases.trips.first, request + least_gap)..=cases.trips.last {
      every longer: i128 {
        if longer >= length {
          jobs_of(member, request, trip, longer)
            <= jobs_of(member, request - shift.request, trip - shift.trip, longer) + result
        }
      }
    }
  }

  period = member.task.period
  growth = shift.growth(member.role)
  least = active_ticks(member, cases.earlier_by(shift).lightest(least_gap), length)
  end = max(cases.requests.last, cases.trips.last) + 1
  most = active_ticks(member, cases.heaviest(), end)
  added = if growth <= 0 {
    -(min(-growth, least) / period)
  } else {
    // A slow task adds nothing if it has no release in all this time.
    min(growth.ceil_div(period), most.ceil_div(period) - least.ceil_div(period))
  }

  prove every request in cases.requests.first..=cases.requests.last {
    every trip in max(cases.trips.first, request + least_gap)..=cases.trips.last {
      every longer: i128 {
        if longer >= length {
          jobs_of(member, request, trip, longer)
            <= jobs_of(member, request - shift.request, trip - shift.trip, longer) + added
        }
      }
    }
  } by {
    earlier = ticks_of(member, request - shift.request, trip - shift.trip, longer)
    jobs_change(earlier, ticks_of(member, request, trip, longer), period, growth, least, most)
  }

  added
}
