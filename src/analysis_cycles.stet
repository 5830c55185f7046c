// If some tasks fill the processor exactly, the iteration goes round in a cycle, and would creep up
// to its limit a few ticks at a time. It can jump ahead as soon as it has crossed a stretch that
// those tasks fill, since they fill each later stretch of that length too, until an event stops
// them.
part of analysis

// Nearly every iteration ends within this many steps, and is spared the search for a cycle.
const usual_steps = 32

data Stretch { start: Int, ticks: Int }

// Returns how far the tasks that are running at `length` carry on, up to `limit`.
fn steady_until(extreme: Extreme, length: Int, limit: Int) -> Int {
  var end = limit
  for stop in [extreme.stops.request + 1, extreme.stops.trip + 1] {
    if stop >= length { end = min(end, stop) }
  }

  end
}

// Returns work that's sure to be released in this stretch, and in any later one that's as long and
// ends by `limit`.
fn steady_work(
  members: [Member],
  level: Int,
  extreme: Extreme,
  stretch: Stretch,
  limit: Int,
) -> Int {
  require stretch.start >= 0, stretch.ticks >= 0
  claim always_adds(members, level, extreme, stretch, limit, result)

  Extreme { starts, stops, passing_stop } = extreme
  var total = 0
  for at, member in members {
    invariant always_adds(members[..at], level, extreme, stretch, limit, total)

    is_steady = match member.role {
      :outgoing => limit <= stops.request + 1
      :shared => true
      :incoming => starts.request + member.delay <= stretch.start
      :trip_outgoing => limit <= stops.trip + 1
      :passing => starts.request + member.delay <= stretch.start and limit <= passing_stop + 1
      :trip_incoming => starts.trip + member.delay <= stretch.start
    }

    if is_steady and member.task.priority >= level {
      total += stretch.ticks / member.task.period * member.task.cost
    }
  }

  total
}

spec fn always_adds(
  members: [Member],
  level: Int,
  extreme: Extreme,
  stretch: Stretch,
  limit: Int,
  work: Int,
) -> Bool {
  every end in stretch.start + stretch.ticks..=limit {
    range_demand(members, level, extreme, end)
      >= range_demand(members, level, extreme, end - stretch.ticks) + work
  }
}

proof fn full_stretch_repeats(
  members: [Member],
  level: Int,
  extreme: Extreme,
  stretch: Stretch,
  limit: Int,
  length: Int,
) {
  require stretch.ticks > 0, 0 <= stretch.start <= length <= limit
  require always_adds(members, level, extreme, stretch, limit, stretch.ticks)
  require every inside in stretch.start..stretch.start + stretch.ticks {
    range_demand(members, level, extreme, inside) > inside
  }

  claim range_demand(members, level, extreme, length) > length

  if length >= stretch.start + stretch.ticks {
    full_stretch_repeats(members, level, extreme, stretch, limit, length - stretch.ticks)
  }
}
