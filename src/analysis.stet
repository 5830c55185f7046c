// Integer response-time analysis for fixed priorities on one processor, across a mode change.
//
// A *busy period* at some level is a stretch of time in which jobs of that priority or higher are
// always waiting or running. A job is done by the end of the busy period that it's released in, so
// every question here is about how long one can last. Times count from the start of the busy
// period, and `request` and `trip` are when those events come on that clock. A change that has no
// trip is analysed as one whose tasks take no notice of it.
part analysis_cycles
part analysis_demand
part analysis_ranges
part analysis_repeats
part analysis_search
part analysis_skips

import ./controller { PositiveTicks, Task, Ticks, max_ticks }
import ./transition { Event, Member, Role }

// A change that has no trip ends in its new mode, so for it the last two are the same.
pub type Side = old_mode | new_mode | trip_mode

// There are two kinds of busy period. The first starts by the tick of the request, with the old
// mode's tasks. The second starts after it, and is judged as if the request were `long_ago`, with
// the new mode's tasks in any phase.
pub type Onset = before_request | after_request

pub data Times { request: Int, trip: Int }

// Returns the kind of busy period that has these times on its clock.
pub fn Times.onset(self) -> Onset {
  if @request >= 0 { :before_request } else { :after_request }
}

// A busy period has to be over `ticks` after an event, or if there's none, after its own start. It
// doesn't matter if the trip comes less than `least_gap` after the request.
pub data Due { after: Event?, ticks: Int, least_gap: Ticks = 0 }

// When each kind of busy period at one level has to be over. The second kind may not matter.
pub data Goal { level: Int, before_request: Due, after_request: Due? }

pub fn Goal.due(self, onset: Onset) -> Due? {
  match onset {
    :before_request => @before_request
    :after_request => @after_request
  }
}

// A busy period at this level lasts until the processor has nothing left to do.
pub const whole_processor = Int.min_value()

// A range of times for an event, including both ends.
data Range { first: Int, last: Int }

// Each request in one range, with each trip in another.
data Cases { requests: Range, trips: Range }

fn Range.width(self) -> Int { @last - @first }

fn Cases.first(self) -> Times { Times { request: @requests.first, trip: @trips.first } }

fn Cases.last(self) -> Times { Times { request: @requests.last, trip: @trips.last } }

// An event this far ahead leaves only the mode before it running, and one this far back only the
// mode after it.
pub const not_yet = max_ticks
pub const long_ago = -max_ticks

// No limit that's tried is this long.
const far_off = 1000 * max_ticks

// When the member releases its first job, at the earliest.
pub spec fn start_of(member: Member, request: Int, trip: Int) -> Int {
  match member.role.starts_at {
    none => 0
    some(:request) => max(request + member.delay, 0)
    some(:trip) => max(trip + member.delay, 0)
  }
}

// When the member has stopped releasing jobs, if that's within the first `length` ticks.
pub spec fn end_of(member: Member, request: Int, trip: Int, length: Int) -> Int {
  match member.role.stops_at {
    none => length
    some(:request) => min(length, request + 1)
    some(:trip) => min(length, trip + 1)
  }
}

// The most work that one member can release at this level in the first `length` ticks.
pub spec fn member_demand(member: Member, level: Int, request: Int, trip: Int, length: Int) -> Int {
  work_in(member, level, end_of(member, request, trip, length) - start_of(member, request, trip))
}

pub spec fn work_in(member: Member, level: Int, ticks: Int) -> Int {
  if member.task.priority < level { return 0 }
  jobs_in(max(ticks, 0), member.task.period) * member.task.cost
}

// How many jobs a task releases in the first `ticks` ticks from its first release.
pub spec fn jobs_in(ticks: Int, period: PositiveTicks) -> Int { (ticks + period - 1) / period }

pub spec fn demand(members: [Member], level: Int, request: Int, trip: Int, length: Int) -> Int {
  members.sum(member => member_demand(member, level, request, trip, length))
}

// The test of response-time analysis: some stretch within the limit has room for all of its work.
pub spec fn ends_within(
  members: [Member],
  level: Int,
  request: Int,
  trip: Int,
  limit: Int,
) -> Bool {
  any length in 1..=limit { demand(members, level, request, trip, length) <= length }
}

pub spec fn limit_of(due: Due, request: Int, trip: Int) -> Int {
  match due.after {
    none => due.ticks
    some(:request) => request + due.ticks
    some(:trip) => trip + due.ticks
  }
}

// The test fails for these times, and they're ones that matter.
pub spec fn overruns(members: [Member], level: Int, due: Due, request: Int, trip: Int) -> Bool {
  trip >= max(request + due.least_gap, 0)
    and not ends_within(members, level, request, trip, limit_of(due, request, trip))
}

// The analysis tries this request for this kind of busy period.
pub spec fn Onset.has(self, request: Int) -> Bool {
  if self is :before_request { request >= 0 } else { request == long_ago }
}

// The test passes for this kind of busy period, with any request and any trip.
pub spec fn never_overruns(members: [Member], level: Int, due: Due, onset: Onset) -> Bool {
  every request: Int {
    every trip: Int {
      not onset.has(request) or not overruns(members, level, due, request, trip)
    }
  }
}

pub spec fn Goal.is_met(self, members: [Member], onset: Onset) -> Bool {
  due = @due(onset) else return true
  never_overruns(members, @level, due, onset)
}

pub spec fn Goal.is_missed_at(self, members: [Member], times: Times) -> Bool {
  due = @due(times.onset()) else return false
  overruns(members, @level, due, times.request, times.trip)
}

// The member passes the test in a busy period that starts before the request, between the request
// and the trip, or after both. An event that comes late enough leaves the mode before it
// undisturbed, so that's covered too.
pub spec fn is_on_time(members: [Member], member: Member) -> Bool {
  level = member.task.priority
  never_overruns(members, level, job_due(member, :before_request), :before_request)
    and (member.role is :outgoing
      or never_overruns(members, level, job_due(member, :after_request), :after_request))
    and (member.role.stops_at is not none or fits_mode(members, member.task, :trip_mode))
}

// The task passes the test while one mode runs undisturbed.
pub spec fn fits_mode(members: [Member], task: Task, side: Side) -> Bool {
  Times { request, trip } = side.times()
  ends_within(members, task.priority, request, trip, task.deadline)
}

// Returns the times that leave this mode undisturbed.
pub table Side.times(self) -> Times {
  :old_mode  => Times { request: not_yet, trip: not_yet }
  :new_mode  => Times { request: long_ago, trip: not_yet }
  :trip_mode => Times { request: long_ago, trip: long_ago }
}

pub table Side.has(self, role: Role) -> Bool {
  :old_mode  | :outgoing or :shared or :trip_outgoing => true
  :new_mode  | :shared or :incoming or :trip_outgoing or :passing => true
  :trip_mode | :shared or :incoming or :trip_incoming => true
  _          | _                                      => false
}

// Returns the longest that the task's jobs can take while one mode runs undisturbed, or none if
// that's past its deadline.
pub fn response_time(members: [Member], task: Task, side: Side) -> Int? {
  claim (result is not none) == fits_mode(members, task, side)
  claim if result is some(ticks) and side is :trip_mode {
    ticks <= task.deadline
      and ends_within(members, task.priority, long_ago, long_ago, ticks)
      and not ends_within(members, task.priority, long_ago, long_ago, ticks - 1)
  }

  length_at(members, task.priority, side.times(), task.deadline)
}

// Returns how long a busy period can last for just these times, or none if that's over the limit.
fn length_at(members: [Member], level: Int, times: Times, limit: Int) -> Int? {
  claim (result is not none) == ends_within(members, level, times.request, times.trip, limit)
  claim if result is some(ticks) {
    ticks <= limit
      and ends_within(members, level, times.request, times.trip, ticks)
      and not ends_within(members, level, times.request, times.trip, ticks - 1)
  }

  exact = Cases { requests: only(times.request), trips: only(times.trip) }.heaviest()
  prove every length in 1..=limit {
    range_demand(members, level, exact, length)
      == demand(members, level, times.request, times.trip, length)
  }

  busy_period(members, level, exact, limit)
}

fn only(time: Int) -> Range { Range { first: time, last: time } }

// The goal that keeps the member's jobs on time. An outgoing task has none after the request.
pub fn job_goal(member: Member) -> Goal {
  Goal {
    level: member.task.priority,
    before_request: job_due(member, :before_request),
    after_request: if member.role is :outgoing { none } else { job_due(member, :after_request) },
  }
}

// The goal of catching up within `ticks` of the last event. Only a trip can come in a busy period
// that starts after the request.
pub fn catch_up_goal(last_event: Event, ticks: Int) -> Goal {
  due = Due { after: last_event, ticks }
  Goal {
    level: whole_processor,
    before_request: due,
    after_request: if last_event is :trip { due } else { none },
  }
}

// Returns when a busy period has to be over, if the member's job in it is to be on time. A task
// that's already running may have a job as old as the busy period. One that an event starts has no
// job until its delay has passed, and none at all if the trip stops it first.
pub fn job_due(member: Member, onset: Onset) -> Due {
  Member { task, role, delay } = member
  is_running = role.starts_at is none or (role.starts_at == :request and onset is :after_request)
  if is_running { return Due { after: none, ticks: task.deadline } }
  Due {
    after: role.starts_at,
    ticks: delay + task.deadline,
    least_gap: if role is :passing { delay } else { 0 },
  }
}

pub fn Due.limit(self, request: Int, trip: Int) -> Int {
  match @after {
    none => @ticks
    some(:request) => request + @ticks
    some(:trip) => trip + @ticks
  }
}

// Returns some times at which a busy period misses the goal, or none if there are none. It looks at
// these kinds, in this order. The modes have to fit the processor, and if the goal counts from the
// trip, the change has to be safe without one.
pub fn any_overrun(members: [Member], goal: Goal, onsets: [Onset] = Onset.all) -> Times? {
  claim if result is some(times) {
    times.onset().has(times.request) and goal.is_missed_at(members, times)
  } else {
    every onset in onsets { goal.is_met(members, onset) }
  }

  for onset in onsets {
    due = goal.due(onset) else continue
    requests = requests_to_try(members, goal.level, due, onset)
    if any_overrun_for(members, goal.level, due, requests) is some(times) { return times }
  }

  none
}

// The same, but for the first kind that has any, it returns the earliest request, with that
// request's earliest trip.
pub fn earliest_overrun(members: [Member], goal: Goal, onsets: [Onset] = Onset.all) -> Times? {
  claim if result is some(times) {
    times.onset().has(times.request) and goal.is_missed_at(members, times)
  } else {
    every onset in onsets { goal.is_met(members, onset) }
  }

  // The second kind has just one request, so it already has its earliest trip.
  found = try any_overrun(members, goal, onsets)
  if found.onset() is :after_request { return found }

  Goal { level, before_request: due, .. } = goal
  var first = 0, last = found.request
  while first < last {
    middle = first + (last - first) / 2
    match any_overrun_for(members, level, due, Range { first, last: middle }) {
      some(times) => last = times.request
      none => first = middle + 1
    }
  }

  any_overrun_for(members, level, due, only(last)) else panic("this request overruns")
}

// Whether the test passes for just these times.
pub fn passes_at(members: [Member], goal: Goal, times: Times) -> Bool {
  claim result == not goal.is_missed_at(members, times)

  due = goal.due(times.onset()) else return true
  Times { request, trip } = times
  if trip < max(request + due.least_gap, 0) { return true }
  length_at(members, goal.level, times, due.limit(request, trip)) is not none
}

// Returns the requests that can make this kind of busy period overrun.
fn requests_to_try(members: [Member], level: Int, due: Due, onset: Onset) -> Range {
  if onset is :after_request { return only(long_ago) }

  // Any later request comes after the busy period.
  longest = if due.after is none { min(due.ticks, max_ticks) } else { max_ticks }
  old_length =
    length_at(members, level, Side.old_mode.times(), longest) else panic("the old mode fits")
  Range { first: 0, last: old_length - 1 }
}

// Returns one of these requests and a trip that make a busy period overrun, or none if there's no
// such pair. If there's just one request, it's the earliest such trip.
fn any_overrun_for(members: [Member], level: Int, due: Due, requests: Range) -> Times? {
  require due.ticks >= 0
  proved require requests.first >= 0 or requests.first == requests.last
  claim if result is none {
    every request in requests.first..=requests.last {
      every trip: Int { not overruns(members, level, due, request, trip) }
    }
  }

  claim if result is some(Times { request, trip }) {
    requests.first <= request <= requests.last and overruns(members, level, due, request, trip)
  }

  // A later trip comes after the limit, or else after the busy period.
  last_trip = if due.after == :trip {
    end_with_no_trip(members, level, requests)
  } else {
    due.limit(requests.last, 0)
  }

  trips = Range { first: 0, last: max(last_trip, max(requests.last + due.least_gap, 0)) }
  any_overrun_among(members, level, due, Cases { requests, trips })
}

// Returns a time by which the busy period is over for each of these requests, if no trip comes.
fn end_with_no_trip(members: [Member], level: Int, requests: Range) -> Int {
  proved require requests.first >= 0 or requests.first == requests.last
  claim every request in requests.first..=requests.last {
    ends_within(members, level, request, result, result)
  }

  var end = 2 * max(requests.last, 1)
  loop {
    invariant end >= max(requests.last, 1)

    // In a safe change, the least urgent task's delay and deadline set a limit.
    if end > far_off { panic("the change is safe with no trip") }
    cases = Cases { requests, trips: only(end) }
    if any_overrun_among(members, level, Due { after: none, ticks: end }, cases) is none {
      return end
    }

    end *= 2
  }
}

// Returns the first time after `time` at which a task at this level that the event stops releases a
// job, if the old tasks start together. If there's no such task, it returns a time that's far off.
fn next_stopped_release(
  members: [Member],
  level: Int,
  event: Event,
  request: Int,
  time: Int,
) -> Int {
  require time >= 0
  claim result > time
  claim has_no_stopped_release(members, level, event, request, Range {
    first: time,
    last: result - 1,
  })

  var next = max(far_off, time + 1)
  for member in members {
    if member.role.stops_at == event and member.task.priority >= level {
      start = if member.role is :passing { max(request + member.delay, 0) } else { 0 }
      period = member.task.period
      next = min(next, start + max(time + 1 - start, 0).ceil_div(period) * period)
    }
  }

  next
}
