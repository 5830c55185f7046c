// Why the analysis may test a whole range of times at once. Nothing here is built.
part of analysis

spec fn member_range_demand(member: Member, level: Int, extreme: Extreme, length: Int) -> Int {
  Extreme { starts, stops, passing_stop } = extreme
  trip = if member.role is :passing { passing_stop } else { stops.trip }
  end = end_of(member, stops.request, trip, length)
  work_in(member, level, end - start_of(member, starts.request, starts.trip))
}

spec fn range_demand(members: [Member], level: Int, extreme: Extreme, length: Int) -> Int {
  members.sum(member => member_range_demand(member, level, extreme, length))
}

// A range covers each time in it, and each later one if the range reaches the end of the stretch.
spec fn covers(range: Range, time: Int, length: Int) -> Bool {
  time >= range.first and (time <= range.last or length <= range.last + 1)
}

proof fn range_covers(
  members: [Member],
  level: Int,
  cases: Cases,
  request: Int,
  trip: Int,
  length: Int,
) {
  require length >= 0, covers(cases.requests, request, length), covers(cases.trips, trip, length)
  claim demand(members, level, request, trip, length)
    <= range_demand(members, level, cases.heaviest(), length)
}

proof fn demand_grows(members: [Member], level: Int, extreme: Extreme, length: Int, longer: Int) {
  require 0 <= length <= longer
  claim range_demand(members, level, extreme, length)
    <= range_demand(members, level, extreme, longer)
}

// No task at this level that the event stops releases a job after the range's first time and up to
// its last.
spec fn has_no_stopped_release(
  members: [Member],
  level: Int,
  event: Event,
  request: Int,
  range: Range,
) -> Bool {
  every member in members {
    if member.role.stops_at == event and member.task.priority >= level {
      start = start_of(member, request, 0)
      range.last
        < start + jobs_in(max(range.first + 1 - start, 0), member.task.period) * member.task.period
    }
  }
}
