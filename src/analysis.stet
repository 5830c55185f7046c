// Integer response-time analysis for fixed priorities on one processor, across a mode change.
//
// A *busy period* at some level is a stretch of time in which jobs of that priority or higher are
// always waiting or running. A job is done by the end of the busy period that it's released in, so
// every question here is about how long one can last. Times count from the start of the busy
// period, and `request` is when the change is requested on that clock.
part analysis_cycles, analysis_ranges

import ./controller { PositiveTicks, Task, max_ticks }
import ./transition { Member }

pub type Side = old_mode | new_mode

// When a busy period has to be over.
pub type Due = after_start(Int) | after_request(Int)

// A busy period at this level lasts until the processor has nothing left to do.
pub const whole_processor = Int.min_value()

// A range of times for the request, including both ends.
data Requests { first: Int, last: Int }

// A request this far ahead leaves only the old mode running, and one this far back only the new.
pub const not_yet = max_ticks
pub const long_ago = -max_ticks

// The most work that one member can release at this level in the first `length` ticks.
pub spec fn member_demand(member: Member, level: Int, request: Int, length: Int) -> Int {
  if member.task.priority < level { return 0 }
  active_ticks = match member.role {
    :outgoing => min(length, max(request + 1, 0))
    :shared | :trip_outgoing => length
    :incoming | :passing => max(length - max(request + member.delay, 0), 0)
    :trip_incoming => 0
  }

  jobs_in(active_ticks, member.task.period) * member.task.cost
}

// How many jobs a task releases in the first `ticks` ticks from its first release.
pub spec fn jobs_in(ticks: Int, period: PositiveTicks) -> Int { (ticks + period - 1) / period }

pub spec fn demand(members: [Member], level: Int, request: Int, length: Int) -> Int {
  members.sum(member => member_demand(member, level, request, length))
}

// The test of response-time analysis: some stretch within the limit has room for all of its work.
pub spec fn ends_within(members: [Member], level: Int, request: Int, limit: Int) -> Bool {
  any length in 1..=limit { demand(members, level, request, length) <= length }
}

pub spec fn limit_of(due: Due, request: Int) -> Int {
  match due {
    :after_start(ticks) => ticks
    :after_request(ticks) => request + ticks
  }
}

// The test passes for a request at any time from the start of the busy period on.
pub spec fn never_overruns(members: [Member], level: Int, due: Due) -> Bool {
  every request: Int {
    if request >= 0 { ends_within(members, level, request, limit_of(due, request)) }
  }
}

// The member passes the test in the new mode, and around any request. A request that comes late
// enough leaves the old mode undisturbed, so that's covered too.
pub spec fn is_on_time(members: [Member], member: Member) -> Bool {
  Task { priority, deadline, .. } = member.task
  fits_new_mode = member.role is :outgoing or ends_within(members, priority, long_ago, deadline)
  fits_new_mode and never_overruns(members, priority, job_due(member))
}

// The task passes the test while one mode runs undisturbed.
pub spec fn fits_mode(members: [Member], task: Task, side: Side) -> Bool {
  request = if side is :old_mode { not_yet } else { long_ago }
  ends_within(members, task.priority, request, task.deadline)
}

// Returns the longest that the task's jobs can take while one mode runs undisturbed, or none if
// that's past its deadline.
pub fn response_time(members: [Member], task: Task, side: Side) -> Int? {
  claim (result is not none) == fits_mode(members, task, side)
  claim if result is some(ticks) and side is :new_mode {
    ticks <= task.deadline
      and ends_within(members, task.priority, long_ago, ticks)
      and not ends_within(members, task.priority, long_ago, ticks - 1)
  }

  request = if side is :old_mode { not_yet } else { long_ago }
  requests = Requests { first: request, last: request }
  prove every length in 1..=task.deadline {
    range_demand(members, task.priority, requests, length)
      == demand(members, task.priority, request, length)
  }

  busy_period(members, task.priority, requests, task.deadline)
}

// Returns when the busy period around the request has to be over, if the member's job in it is to
// be on time. An old task's job may be as old as the busy period, but an incoming task has no job
// until its delay has passed.
pub fn job_due(member: Member) -> Due {
  if member.role is :incoming {
    :after_request(member.delay + member.task.deadline)
  } else {
    :after_start(member.task.deadline)
  }
}

fn Due.limit(self, request: Int) -> Int {
  match self {
    :after_start(ticks) => ticks
    :after_request(ticks) => request + ticks
  }
}

// Returns the earliest request that makes a busy period at this level overrun, or none if no
// request does. The old mode has to fit the processor.
//
// There can be millions of times to try, so it clears a whole range of them at once. The range
// starts as the old mode's longest busy period, shrinks while it can't be cleared, and grows again
// when it can.
pub fn overrunning_request(members: [Member], level: Int, due: Due) -> Int? {
  claim if result is none { never_overruns(members, level, due) }
  claim if result is some(request) {
    request >= 0 and not ends_within(members, level, request, limit_of(due, request))
  }

  var first = 0
  var stride = busy_period(members, level, Requests { first: not_yet, last: not_yet }, max_ticks)
    else panic("the old mode fits")
  loop {
    invariant first >= 0 and stride >= 0
    invariant every request in 0..first {
      ends_within(members, level, request, limit_of(due, request))
    }

    // Until the next outgoing job, a later request is no worse, so those times cost nothing to add.
    last = next_outgoing_release(members, level, first + stride) - 1
    if busy_period(members, level, Requests { first, last }, due.limit(first)) is some(length) {
      prove every request: Int {
        if request >= first and (request <= last or length <= last + 1) {
          ends_within(members, level, request, limit_of(due, request))
        }
      } by {
        range_covers(members, level, Requests { first, last }, request, length)
      }

      if length <= last + 1 { return none }  // Any later request comes after the busy period.
      first = last + 1
      stride = 2 * stride + 1
    } else if stride > 0 {
      stride /= 2
    } else {
      prove every length in 1..=limit_of(due, first) {
        demand(members, level, first, length) > length
      } by {
        range_is_exact(members, level, Requests { first, last }, length)
      }

      return first
    }
  }
}

// Returns the first time after `time` at which an outgoing task at this level releases a job, if
// they all start together. If there's no such task, it returns a time that's far off.
fn next_outgoing_release(members: [Member], level: Int, time: Int) -> Int {
  require time >= 0
  claim result > time
  claim has_no_outgoing_release(members, level, Requests { first: time, last: result - 1 })

  var next = time + max_ticks
  for member in members {
    if member.role is :outgoing and member.task.priority >= level {
      next = min(next, (time / member.task.period + 1) * member.task.period)
    }
  }

  next
}

// Returns a length that no busy period at this level exceeds, for any of the requests, or none if
// that's over the limit. This is the usual iteration to the least fixed point.
fn busy_period(members: [Member], level: Int, requests: Requests, limit: Int) -> Int? {
  claim if result is some(length) {
    1 <= length <= limit and range_demand(members, level, requests, length) <= length
  }

  claim if result is some(length) {
    every shorter in 1..length { range_demand(members, level, requests, shorter) > shorter }
  }

  claim if result is none {
    every length in 1..=limit { range_demand(members, level, requests, length) > length }
  }

  var length = 1, steps = 0, mark = 1
  while length <= limit {
    invariant 1 <= mark <= length

    // Demand only grows with length, so jumping ahead to it skips no stretch that has room.
    invariant every shorter in 1..length {
      range_demand(members, level, requests, shorter) > shorter
    }

    work = most_demand(members, level, requests, length)
    if work <= length { return length }
    prove every longer in length..work {
      range_demand(members, level, requests, longer) >= work
    } by {
      demand_grows(members, level, requests, length, longer)
    }

    // The mark moves up ever more rarely, so that a cycle of any number of steps is found.
    steps += 1
    if steps.is_power_of_two() { mark = length }
    length = work
    if steps > usual_steps {
      stretch = Stretch { start: mark, ticks: length - mark }
      if steady_work(members, level, requests, stretch, limit) >= stretch.ticks {
        prove every longer in mark..=limit {
          range_demand(members, level, requests, longer) > longer
        } by {
          full_stretch_repeats(members, level, requests, stretch, limit, longer)
        }

        return none
      }
    }
  }

  none
}

// Returns the most work that can be released at this level in the first `length` ticks. The last
// request leaves the most outgoing jobs, and the first one lets in the most incoming jobs.
fn most_demand(members: [Member], level: Int, requests: Requests, length: Int) -> Int {
  require length >= 0
  claim result == range_demand(members, level, requests, length)

  var total = 0
  for at, member in members {
    invariant total == range_demand(members[..at], level, requests, length)

    if member.task.priority < level { continue }
    active_ticks = match member.role {
      :outgoing => min(length, max(requests.last + 1, 0))
      :shared | :trip_outgoing => length
      :incoming | :passing => max(length - max(requests.first + member.delay, 0), 0)
      :trip_incoming => 0
    }

    total += active_ticks.ceil_div(member.task.period) * member.task.cost
  }

  total
}
