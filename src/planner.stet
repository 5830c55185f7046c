// Chooses the release delays for one change, or finds the task that stands in its way.
part planner_delays

import ./analysis {
  Due, Side, Times, demand, ends_within, fits_mode, is_on_time, job_due, later_job_due, long_ago,
  never_overruns, never_overruns_later, overruns, whole_processor,
}
import ./controller { Ticks, max_ticks }
import ./transition { Member }

pub type Verdict = safe(Plan) | unsafe(Hazard)

pub data Plan {
  members: List<Member>,  // with their delays

  // The change is over this long after the request, at the latest. By then the processor has caught
  // up with all of its work at least once, and each incoming task has finished its first job.
  bound: Int,

  // Of the requests after the old tasks start together, the one that takes longest to catch up.
  slowest_request: Int,
}

pub data Hazard {
  members: List<Member>,  // with the longest delays that are allowed
  offender: Size,         // the index of a member that can miss its deadline
  cause: Cause,
}

pub type Cause =
  | overloaded(Side)  // that mode doesn't fit even alone
  | request_at(Int)   // the change is requested this long after the old tasks start together

// The members are the same tasks in the same roles, and only their delays may differ.
pub spec fn have_same_tasks(a: [Member], b: [Member]) -> Bool {
  a.size == b.size and every i in 0..a.size { a[i].task == b[i].task and a[i].role == b[i].role }
}

// `other` is the same change as `given`, with any delays that the limits allow.
pub spec fn is_allowed(other: [Member], given: [Member], max_delay: Int) -> Bool {
  have_same_tasks(other, given)
    and every i in 0..given.size { other[i].delay <= longest_delay(given[i], max_delay) }
}

pub spec fn longest_delay(member: Member, max_delay: Int) -> Int {
  if member.role is :incoming { min(member.task.max_delay, max_delay) } else { member.delay }
}

pub spec fn are_all_on_time(members: [Member]) -> Bool {
  every member in members { is_on_time(members, member) }
}

// `other` gives the member at `index` a shorter delay, and no member before it a longer one.
pub spec fn improves_on(other: [Member], members: [Member], index: Int) -> Bool {
  0 <= index < min(other.size, members.size)
    and other[index].delay < members[index].delay
    and every i in 0..index { other[i].delay <= members[i].delay }
}

pub spec fn overloads(members: [Member], member: Member, side: Side) -> Bool {
  side.has(member.role) and not fits_mode(members, member.task, side)
}

pub spec fn fits_its_modes(members: [Member], member: Member) -> Bool {
  not overloads(members, member, :old_mode) and not overloads(members, member, :new_mode)
}

// The cause is true of the offender, and no earlier member could have been named. A mode that
// doesn't fit comes before any trouble with the change.
pub spec fn is_first_offender(members: [Member], offender: Size, cause: Cause) -> Bool {
  member = members.get(offender) else return false
  match cause {
    :overloaded(side) => {
      overloads(members, member, side)
        and every i in 0..offender { fits_its_modes(members, members[i]) }
    }
    :request_at(request) => {
      request >= 0
        and overruns(members, member.task.priority, job_due(member), request, request)
        and (every other in members { fits_its_modes(members, other) })
        and every i in 0..offender { is_on_time(members, members[i]) }
    }
  }
}

// The processor catches up within the bound, and the bound leaves room for each first job.
pub spec fn is_over_within(members: [Member], bound: Int) -> Bool {
  never_overruns(members, whole_processor, Due { after: :request, ticks: bound })
    and every member in members { has_room_for_first_job(members, member, bound) }
}

pub spec fn has_room_for_first_job(members: [Member], member: Member, bound: Int) -> Bool {
  member.role is not :incoming
    or ends_within(members, member.task.priority, long_ago, long_ago, bound - member.delay)
}

// Plans a change in which no task waits longer than `max_delay`, or than its own limit.
//
// A longer delay never makes any task later. So if the longest delays aren't safe, none are. If
// they are, each incoming task in turn gets the shortest delay that keeps them safe, and so the
// order of the members says who has first call on the spare time.
pub fn plan(take members: List<Member>, max_delay: Ticks) -> Verdict {
  // A safe plan is for the tasks that were given, and passes the analysis. guarantees.stet proves
  // what follows from that.
  claim if result is :safe(found) {
    have_same_tasks(found.members, old members)
      and is_over_within(found.members, found.bound)
      and are_all_on_time(found.members)
  }

  claim if result is :safe(found) {
    every member in found.members {
      if member.role is :incoming { member.delay <= min(member.task.max_delay, max_delay) }
    }
  }

  // The next change isn't held up needlessly: the analysis can't show a shorter bound.
  claim if result is :safe(found) { not is_over_within(found.members, found.bound - 1) }

  // No task waits needlessly: it could only wait less if one that comes before it waited longer.
  claim if result is :safe(found) {
    every other: List<Member> {
      every index in 0..found.members.size {
        if is_allowed(other, old members, max_delay) and improves_on(other, found.members, index) {
          not are_all_on_time(other)
        }
      }
    }
  }

  // An unsafe verdict is for the tasks that were given, with the longest delays that are allowed,
  // and it names the first task that fails the analysis.
  claim if result is :unsafe(hazard) {
    have_same_tasks(hazard.members, old members)
      and is_first_offender(hazard.members, hazard.offender, hazard.cause)
      and every i in 0..hazard.members.size {
        hazard.members[i].delay == longest_delay((old members)[i], max_delay)
      }
  }

  // No change is refused needlessly: that task fails with any other delays that are allowed, too.
  claim if result is :unsafe(hazard) {
    every other: List<Member> {
      if is_allowed(other, old members, max_delay) { not is_on_time(other, other[hazard.offender]) }
    }
  }

  for edit member in members {
    if member.role is :incoming { member.delay = min(member.task.max_delay, max_delay) }
  }

  if find_offender(members) is some((offender, cause)) {
    prove every other: List<Member> {
      if is_only_shortened(other, members) { not is_on_time(other, other[offender]) }
    } by {
      longer_delays_never_hurt(other, members, offender)
    }

    return :unsafe(Hazard { members, offender, cause })
  }

  shorten_delays(edit members, 0, members.size)

  // The search only proposes delays. This check is what makes the verdict safe.
  if find_offender(members) is not none { panic("the delays that were found aren't safe") }

  (catch_up, slowest_request) = longest_catch_up(members)
  bound = max(catch_up, first_jobs_done(members))
  :safe(Plan { members, bound, slowest_request })
}

// Returns the first member that can miss a deadline, and why. The modes come first, since the
// analysis of the change takes for granted that they fit.
fn find_offender(members: [Member]) -> (Size, Cause)? {
  claim if result is none { are_all_on_time(members) }
  claim if result is some((offender, cause)) {
    is_first_offender(members, offender, cause) and not is_on_time(members, members[offender])
  }

  for index, member in members {
    if member.role is not :incoming and not fits(members, member, :old_mode) {
      return (index, :overloaded(:old_mode))
    }

    if member.role is not :outgoing and not fits(members, member, :new_mode) {
      return (index, :overloaded(:new_mode))
    }
  }

  for index, member in members {
    if late_request(members, member) is some(request) { return (index, :request_at(request)) }
  }

  none
}

fn fits(members: [Member], member: Member, side: Side) -> Bool {
  analysis.response_time(members, member.task, side) is not none
}

fn late_request(members: [Member], member: Member) -> Int? {
  analysis.overrun(members, member.task.priority, job_due(member))?.request
}

spec fn is_only_shortened(after: [Member], before: [Member]) -> Bool {
  have_same_tasks(after, before) and every i in 0..after.size { after[i].delay <= before[i].delay }
}

// Shortens the delays of the members in `start..end`, in order. Most tasks need no delay, so it
// tries that for the whole group before it spends a search on each of them.
fn shorten_delays(edit members: [Member], start: Size, end: Size) {
  claim is_only_shortened(members, old members)
  claim every i in 0..members.size { start <= i < end or members[i] == (old members)[i] }
  claim every other: List<Member> {
    every index in start..end {
      if is_only_shortened(other, old members) and improves_on(other, members, index) {
        not are_all_on_time(other)
      }
    }
  }

  group = copy members[start..end]
  if group.all(member => member.delay == 0) { return }
  if group.size == 1 { return shorten_delay(edit members, start) }

  for edit member in members[start..end] { member.delay = 0 }
  if members.all(member => late_request(members, member) is none) { return }

  for index, member in group { members[start + index].delay = member.delay }
  middle = start + group.size / 2
  shorten_delays(edit members, start, middle)
  shorten_delays(edit members, middle, end)
}

// Gives one member the shortest delay that keeps every task on time, as its present delay does.
fn shorten_delay(edit members: [Member], index: Size) {
  claim is_only_shortened(members, old members)
  claim every i in 0..members.size { i == index or members[i] == (old members)[i] }
  claim is_needed(old members, index, members[index].delay)

  safe_delay = members[index].delay
  members[index].delay = 0
  for other in 0..members.size {
    invariant differs_only_in_delay(members, old members, index)

    // The delay only ever rises as far as some task needs it to.
    invariant is_needed(old members, index, members[index].delay)

    if members[other].task.priority > members[index].task.priority { continue }
    if late_request(members, members[other]) is none { continue }

    proof late_task_needs_longer_delay(members, old members, index, other)
    var shortest = members[index].delay + 1
    raise_until_it_passes(edit shortest, safe_delay, delay => {
      invariant is_needed(old members, index, shortest)

      members[index].delay = delay
      proof late_task_needs_longer_delay(members, old members, index, other)
      late_request(members, members[other]) is none
    })

    members[index].delay = shortest
  }
}

// Returns how long the processor can stay busy after the request, and a request that takes so long.
fn longest_catch_up(members: [Member]) -> (Int, Int) {
  claim never_overruns(members, whole_processor, Due { after: :request, ticks: result.0 })
  claim result.0 >= 1
    and not never_overruns(members, whole_processor, Due { after: :request, ticks: result.0 - 1 })

  // In a safe change, the least urgent task's delay and deadline already set a limit.
  var ticks = 1
  raise_until_it_passes(edit ticks, 2 * max_ticks, limit => slow_request(members, limit) is none)
  if slow_request(members, ticks) is not none { panic("the processor never catches up") }
  (ticks, slow_request(members, ticks - 1) else panic("a shorter bound holds too"))
}

// Returns a request after which the processor can stay busy for more than `ticks`.
fn slow_request(members: [Member], ticks: Int) -> Int? {
  analysis.overrun(members, whole_processor, Due { after: :request, ticks })?.request
}

// Returns how long after the request the incoming tasks' first jobs are done, apart from any that
// are released before the processor has caught up. Those are done by the time that it has.
fn first_jobs_done(members: [Member]) -> Int {
  claim every member in members { has_room_for_first_job(members, member, result) }
  claim result == 0
    or any member in members { not has_room_for_first_job(members, member, result - 1) }

  var latest = 0
  for member in members {
    if member.role is not :incoming { continue }
    response =
      analysis.response_time(members, member.task, :new_mode) else panic("the new mode doesn't fit")
    latest = max(latest, member.delay + response)
  }

  latest
}

// Raises `first` to the least number up to `high` that passes. `high` has to pass, and so does
// every number above one that passes. `first` only moves past numbers that have been ruled out.
//
// It doubles its way up before it bisects, so it never tries a number far above the answer. With a
// full processor, trying a time can take as many steps as that time has ticks.
fn raise_until_it_passes(edit first: Int, high: Int, passes: fn(Int) -> Bool) {
  require 0 <= first <= high
  claim old first <= first <= high

  var last = first
  while last < high and not passes(last) {
    first = last + 1
    last = min(2 * first, high)
  }

  while first < last {
    middle = first + (last - first) / 2
    if passes(middle) { last = middle } else { first = middle + 1 }
  }
}
