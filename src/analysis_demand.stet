// Counts the work of many cases at once, and finds how long it keeps the processor busy.
part of analysis

// Stands in for all of some cases, with at least as much work as any of them, or with at most as
// much. It does that by starting tasks as one case does, and stopping them as another does.
data Extreme {
  starts: Times,      // when the events come, for the tasks that they start
  stops: Times,       // when they come, for the old tasks that they stop
  passing_stop: Int,  // when the trip comes, for the tasks that the request has started
}

// Tasks release the most jobs if they start at the first times and stop at the last.
fn Cases.heaviest(self) -> Extreme {
  Extreme { starts: @first(), stops: @last(), passing_stop: @trips.last }
}

// They release the fewest if they start at the last times and stop at the first. But a passing task
// can't have both the last request and a trip that's less than `least_gap` after it, since no such
// case matters. Without that, the count would leave out jobs that every case has.
fn Cases.lightest(self, least_gap: Ticks) -> Extreme {
  passing_stop = max(@trips.first, @requests.last + least_gap)
  Extreme { starts: @last(), stops: @first(), passing_stop }
}

// Returns the first length that has room for all of its work at this level, or none if that's over
// the limit. This is the usual iteration to the least fixed point, if it starts `from` 1.
fn busy_period(members: [Member], level: Int, extreme: Extreme, limit: Int, from: Int = 1) -> Int? {
  require from >= 1
  claim if result is some(length) {
    from <= length <= limit and range_demand(members, level, extreme, length) <= length
  }

  claim if result is some(length) {
    every shorter in from..length { range_demand(members, level, extreme, shorter) > shorter }
  }

  claim if result is none {
    every length in from..=limit { range_demand(members, level, extreme, length) > length }
  }

  var length = from, steps = 0, mark = from
  while length <= limit {
    invariant from <= mark <= length

    // Demand only grows with length, so jumping ahead to it skips no stretch that has room.
    invariant every shorter in from..length {
      range_demand(members, level, extreme, shorter) > shorter
    }

    work = work_released(members, level, extreme, length)
    if work <= length { return length }
    prove every longer in length..work {
      range_demand(members, level, extreme, longer) >= work
    } by {
      demand_grows(members, level, extreme, length, longer)
    }

    // The mark moves up ever more rarely, so that a cycle of any number of steps is found.
    steps += 1
    if steps.is_power_of_two() { mark = length }
    length = work
    if steps > usual_steps {
      stretch = Stretch { start: mark, ticks: length - mark }
      end = steady_until(extreme, length, limit)
      if steady_work(members, level, extreme, stretch, end) >= stretch.ticks {
        prove every longer in mark..=end {
          range_demand(members, level, extreme, longer) > longer
        } by {
          full_stretch_repeats(members, level, extreme, stretch, end, longer)
        }

        length = max(length, end + 1)
        mark = length
        steps = 0
      }
    }
  }

  none
}

// Returns the work that's released at this level in the first `length` ticks.
fn work_released(members: [Member], level: Int, extreme: Extreme, length: Int) -> Int {
  require length >= 0
  claim result == range_demand(members, level, extreme, length)

  var total = 0
  for member in members {
    if member.task.priority < level { continue }
    ticks = active_ticks(member, extreme, length)

    // Most of the planner's time goes here, and this is quicker than `ceil_div`.
    if ticks > 0 {
      total += ((ticks - 1) / member.task.period + 1) * member.task.cost
    }
  }

  total
}

// Returns how many of the first `length` ticks come between the member's start and its stop.
fn active_ticks(member: Member, extreme: Extreme, length: Int) -> Int {
  Extreme { starts, stops, passing_stop } = extreme
  ticks = match member.role {
    :outgoing => min(length, stops.request + 1)
    :shared => length
    :incoming => length - max(starts.request + member.delay, 0)
    :trip_outgoing => min(length, stops.trip + 1)
    :passing => min(length, passing_stop + 1) - max(starts.request + member.delay, 0)
    :trip_incoming => length - max(starts.trip + member.delay, 0)
  }

  max(ticks, 0)
}
