// Chooses the release delays for one change, or finds the task that stands in its way.
import ./analysis { Side }
import ./controller { Ticks }
import ./transition { Member }

pub type Verdict = safe(Plan) | unsafe(Hazard)

pub data Plan {
  members: List<Member>,  // with their delays
}

pub data Hazard {
  members: List<Member>,  // with the longest delays that are allowed
  offender: Size,         // the index of a member that can miss its deadline
  cause: Cause,
}

pub type Cause =
  | overloaded(Side)  // that mode doesn't fit even alone
  | request_at(Int)   // the change is requested this long after the old tasks start together

// Plans a change in which no task waits longer than `max_delay`, or than its own limit.
//
// A longer delay never makes any task later. So if the longest delays aren't safe, none are. If
// they are, each incoming task in turn gets the shortest delay that keeps them safe, and so the
// order of the members says who has first call on the spare time.
pub fn plan(take members: List<Member>, max_delay: Ticks) -> Verdict {
  for edit member in members {
    if member.role is :incoming { member.delay = min(member.task.max_delay, max_delay) }
  }

  if find_offender(members) is some((offender, cause)) {
    return :unsafe(Hazard { members, offender, cause })
  }

  for index in 0..members.size {
    if members[index].role is :incoming { shorten_delay(edit members, index) }
  }

  // The search only proposes delays. This check is what makes the verdict safe.
  if find_offender(members) is not none { panic("the delays that were found aren't safe") }
  :safe(Plan { members })
}

// Returns the first member that can miss a deadline, and why. The modes come first, since the
// analysis of the change takes for granted that they fit.
fn find_offender(members: [Member]) -> (Size, Cause)? {
  for index, member in members {
    if member.role is not :incoming and not fits(members, member, :old_mode) {
      return (index, :overloaded(:old_mode))
    }

    if member.role is not :outgoing and not fits(members, member, :new_mode) {
      return (index, :overloaded(:new_mode))
    }
  }

  for index, member in members {
    if late_request(members, member) is some(request) { return (index, :request_at(request)) }
  }

  none
}

fn fits(members: [Member], member: Member, side: Side) -> Bool {
  analysis.response_time(members, member.task, side) is not none
}

fn late_request(members: [Member], member: Member) -> Int? {
  analysis.overrunning_request(members, member.task.priority, analysis.job_due(member))
}

// Gives one member the shortest delay that keeps every task on time, as its present delay does.
fn shorten_delay(edit members: [Member], index: Size) {
  safe_delay = members[index].delay
  members[index].delay = 0
  for other in 0..members.size {
    if members[other].task.priority > members[index].task.priority { continue }
    if late_request(members, members[other]) is none { continue }

    shortest = least_that_passes(members[index].delay + 1, safe_delay, delay => {
      members[index].delay = delay
      late_request(members, members[other]) is none
    })

    members[index].delay = shortest
  }
}

// Returns the least number from `low` to `high` that passes. `high` has to pass, and so does every
// number above one that passes.
fn least_that_passes(low: Int, high: Int, passes: fn(Int) -> Bool) -> Int {
  var first = low, last = high
  while first < last {
    middle = first + (last - first) / 2
    if passes(middle) { last = middle } else { first = middle + 1 }
  }

  last
}
