// Integer response-time analysis for fixed priorities on one processor, across a mode change.
//
// A *busy period* at some level is a stretch of time in which jobs of that priority or higher are
// always waiting or running. A job is done by the end of the busy period that it's released in, so
// every question here is about how long one can last. Times count from the start of the busy
// period, and `request` is when the change is requested on that clock.
import ./controller { Task, max_ticks }
import ./transition { Member }

pub type Side = old_mode | new_mode

// A range of times for the request, including both ends.
data Requests { first: Int, last: Int }

// A request this far ahead leaves only the old mode running, and one this far back only the new.
const not_yet = max_ticks
const long_ago = -max_ticks

// Returns the longest that the task's jobs can take while one mode runs undisturbed, or none if
// that's past its deadline.
pub fn response_time(members: [Member], task: Task, side: Side) -> Int? {
  request = if side is :old_mode { not_yet } else { long_ago }
  busy_period(members, task.priority, Requests { first: request, last: request }, task.deadline)
}

// Returns a length that no busy period at this level exceeds, for any of the requests, or none if
// that's over the limit. This is the usual iteration to the least fixed point.
fn busy_period(members: [Member], level: Int, requests: Requests, limit: Int) -> Int? {
  var length = 1
  while length <= limit {
    work = most_demand(members, level, requests, length)
    if work <= length { return length }
    length = work
  }

  none
}

// Returns the most work that can be released at this level in the first `length` ticks. The last
// request leaves the most outgoing jobs, and the first one lets in the most incoming jobs.
fn most_demand(members: [Member], level: Int, requests: Requests, length: Int) -> Int {
  members.sum(member => {
    if member.task.priority < level { return 0 }
    active_ticks = match member.role {
      :outgoing => min(length, max(requests.last + 1, 0))
      :shared => length
      :incoming => max(length - max(requests.first + member.delay, 0), 0)
    }

    active_ticks.ceil_div(member.task.period) * member.task.cost
  })
}
