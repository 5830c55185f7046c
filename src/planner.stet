// Chooses the release delays for one change, with or without a trip, or finds the task that stands
// in its way.
part planner_delays

import ./analysis {
  Due, Onset, Side, Times, catch_up_goal, demand, ends_within, fits_mode, is_on_time, job_due,
  job_goal, long_ago, never_overruns, overruns, whole_processor,
}
import ./controller { PositiveTicks, Ticks, max_ticks }
import ./transition { Event, Member }

// Trying one pair of times is far quicker than trying them all, and the first few pairs that fail
// usually settle a delay or a bound. A search answers this many one at a time, before it bisects.
const single_objections = 16

pub type Verdict = safe(Plan) | unsafe(Hazard)

pub data Plan {
  members: List<Member>,  // with their delays

  last_event: Event = :request,  // It's the trip, if the plan has one.

  // The change is over this long after its last event, at the latest. By then the processor has
  // caught up with all of its work at least once, and each task that starts and stays has finished
  // its first job.
  bound: Int,

  // Of the times after the old tasks start together, those that take longest to catch up.
  slowest: Times,
}

pub data Hazard {
  members: List<Member>,  // with the longest delays that are allowed
  offender: Size,         // the index of a member that can miss its deadline
  cause: Cause,
  max_delay: Ticks = max_ticks,  // the limit that was set for all tasks, before any rounding
}

pub type Cause =
  | overloaded(Side)  // that mode doesn't fit even alone
  | overrun(Times)    // the events come this long after the old tasks start together

// The members are the same tasks in the same roles, and only their delays may differ.
pub spec fn have_same_tasks(a: [Member], b: [Member]) -> Bool {
  a.size == b.size and every i in 0..a.size { a[i].task == b[i].task and a[i].role == b[i].role }
}

// A timer with this step can count each delay.
pub spec fn are_countable(members: [Member], step: PositiveTicks) -> Bool {
  every member in members { member.delay % step == 0 }
}

// `other` is the same change as `given`, with any delays that the limits and the timer allow.
pub spec fn is_allowed(
  other: [Member],
  given: [Member],
  max_delay: Int,
  step: PositiveTicks,
) -> Bool {
  have_same_tasks(other, given)
    and are_countable(other, step)
    and every i in 0..given.size { other[i].delay <= delay_limit(given[i], max_delay) }
}

pub spec fn delay_limit(member: Member, max_delay: Int) -> Int {
  if member.role.starts_at is not none {
    min(member.task.max_delay, max_delay)
  } else {
    member.delay
  }
}

pub spec fn are_all_on_time(members: [Member]) -> Bool {
  every member in members { is_on_time(members, member) }
}

// `other` gives the member at `index` a shorter delay, and no member before it a longer one.
pub spec fn improves_on(other: [Member], members: [Member], index: Int) -> Bool {
  0 <= index < min(other.size, members.size)
    and other[index].delay < members[index].delay
    and every i in 0..index { other[i].delay <= members[i].delay }
}

pub spec fn overloads(members: [Member], member: Member, side: Side) -> Bool {
  side.has(member.role) and not fits_mode(members, member.task, side)
}

pub spec fn fits_its_modes(members: [Member], member: Member) -> Bool {
  every side: Side { not overloads(members, member, side) }
}

pub spec fn is_late_at(members: [Member], member: Member, times: Times) -> Bool {
  Times { request, trip } = times
  onset = times.onset()
  onset.has(request)
    and (onset is :before_request or member.role is not :outgoing)
    and overruns(members, member.task.priority, job_due(member, onset), request, trip)
}

// The cause is true of the offender, and no earlier member could have been named. A mode that
// doesn't fit comes before any trouble with the change.
pub spec fn is_first_offender(members: [Member], offender: Size, cause: Cause) -> Bool {
  member = members.get(offender) else return false
  match cause {
    :overloaded(side) => {
      overloads(members, member, side)
        and every i in 0..offender { fits_its_modes(members, members[i]) }
    }
    :overrun(times) => {
      is_late_at(members, member, times)
        and (every other in members { fits_its_modes(members, other) })
        and every i in 0..offender { is_on_time(members, members[i]) }
    }
  }
}

// The processor catches up within the bound, and the bound leaves room for each first job.
pub spec fn is_over_within(members: [Member], last_event: Event, bound: Int) -> Bool {
  catches_up_within(members, last_event, bound)
    and every member in members { has_room_for_first_job(members, member, bound) }
}

// A trip may come in a busy period that starts after the request.
pub spec fn catches_up_within(members: [Member], last_event: Event, ticks: Int) -> Bool {
  due = Due { after: last_event, ticks }
  never_overruns(members, whole_processor, due, :before_request)
    and (last_event is :request or never_overruns(members, whole_processor, due, :after_request))
}

// A task that a trip keeps has its whole delay still to go, if the trip comes with the request.
pub spec fn has_room_for_first_job(members: [Member], member: Member, bound: Int) -> Bool {
  member.role is not :incoming | :trip_incoming
    or ends_within(members, member.task.priority, long_ago, long_ago, bound - member.delay)
}

// Plans a change in which no task waits longer than `max_delay`, or than its own limit, and each
// delay is a multiple of `step`.
//
// A longer delay never makes any task later. So if the longest delays aren't safe, none are. If
// they are, each incoming task in turn gets the shortest delay that keeps them safe, and so the
// order of the members says who has first call on the spare time.
//
// If there's a trip, the change has to be safe without it.
pub fn plan(
  take members: List<Member>,
  max_delay: Ticks,
  last_event: Event = :request,
  step: PositiveTicks = 1,
) -> Verdict {
  // A safe plan is for the tasks that were given, and passes the analysis. guarantees.stet proves
  // what follows from that.
  claim if result is :safe(found) {
    have_same_tasks(found.members, old members)
      and found.last_event == last_event
      and is_over_within(found.members, last_event, found.bound)
      and are_all_on_time(found.members)
  }

  claim if result is :safe(found) {
    every member in found.members {
      if member.role.starts_at is not none { member.delay <= min(member.task.max_delay, max_delay) }
    }
  }

  claim if result is :safe(found) { are_countable(found.members, step) }

  // The next change isn't held up needlessly: the analysis can't show a shorter bound.
  claim if result is :safe(found) {
    not is_over_within(found.members, last_event, found.bound - 1)
  }

  // No task waits needlessly: it could only wait less if one that comes before it waited longer.
  claim if result is :safe(found) {
    every other: List<Member> {
      every index in 0..found.members.size {
        if is_allowed(other, old members, max_delay, step)
            and improves_on(other, found.members, index) {
          not are_all_on_time(other)
        }
      }
    }
  }

  // An unsafe verdict is for the tasks that were given, with the longest delays that are allowed,
  // and it names the first task that fails the analysis.
  claim if result is :unsafe(hazard) {
    is_allowed(hazard.members, old members, max_delay, step)
      and is_first_offender(hazard.members, hazard.offender, hazard.cause)
      and every i in 0..hazard.members.size {
        hazard.members[i].delay + step > delay_limit((old members)[i], max_delay)
      }
  }

  // No change is refused needlessly: that task fails with any other delays that are allowed, too.
  claim if result is :unsafe(hazard) {
    every other: List<Member> {
      if is_allowed(other, old members, max_delay, step) {
        not is_on_time(other, other[hazard.offender])
      }
    }
  }

  for edit member in members {
    if member.role.starts_at is not none { member.delay = min(member.task.max_delay, max_delay) }
    member.delay = member.delay.round_down(step)
  }

  if find_offender(members) is some((offender, cause)) {
    prove every other: List<Member> {
      if is_only_shortened(other, members) { not is_on_time(other, other[offender]) }
    } by {
      longer_delays_never_hurt(other, members, offender)
    }

    return :unsafe(Hazard { members, offender, cause, max_delay })
  }

  shorten_delays(edit members, 0, members.size, step, worth_watching(members))
  :safe(checked_plan(members, last_event))
}

// Returns the plan that has these delays. They have to be safe.
pub fn checked_plan(take members: List<Member>, last_event: Event) -> Plan {
  claim result.members == old members and result.last_event == last_event
  claim are_all_on_time(result.members) and is_over_within(result.members, last_event, result.bound)
  claim not is_over_within(result.members, last_event, result.bound - 1)

  // A search only proposes delays. This check is what makes the verdict safe.
  if find_offender(members) is not none { panic("the delays that were found aren't safe") }

  (catch_up, slowest) = longest_catch_up(members, last_event)
  bound = max(catch_up, first_jobs_done(members))
  Plan { members, last_event, bound, slowest }
}

// Returns the first member that can miss a deadline, and why. The modes come first, since the
// analysis of the change takes for granted that they fit.
pub fn find_offender(members: [Member]) -> (Size, Cause)? {
  claim if result is none { are_all_on_time(members) }
  claim if result is some((offender, cause)) {
    is_first_offender(members, offender, cause) and not is_on_time(members, members[offender])
  }

  for index, member in members {
    if overloaded_side(members, member) is some(side) { return (index, :overloaded(side)) }
  }

  for index, member in members {
    if analysis.earliest_overrun(members, job_goal(member)) is some(times) {
      return (index, :overrun(times))
    }
  }

  none
}

fn overloaded_side(members: [Member], member: Member) -> Side? {
  claim if result is some(side) {
    overloads(members, member, side)
  } else {
    fits_its_modes(members, member)
  }

  for side in Side.all {
    if side.has(member.role) and analysis.response_time(members, member.task, side) is none {
      return side
    }
  }

  none
}

// Returns times at which the delays let the member miss a deadline. The modes have to fit, so a
// busy period that starts after the request only needs a look if a trip starts a task in it.
fn objection(members: [Member], member: Member) -> Times? {
  claim if result is some(times) { is_late_at(members, member, times) }

  goal = job_goal(member)
  if members.any(other => other.role is :trip_incoming) {
    // That kind has only one request to try, so it's the quicker one to find fault with.
    analysis.any_overrun(members, goal, [:after_request, :before_request])
  } else {
    analysis.any_overrun(members, goal, [:before_request])
  }
}

spec fn is_only_shortened(after: [Member], before: [Member]) -> Bool {
  have_same_tasks(after, before) and every i in 0..after.size { after[i].delay <= before[i].delay }
}

// Returns the indexes of the members that a search for delays has to keep on time. An old task is
// sure to be if another in its role is, that's no more urgent and has no more time.
fn worth_watching(members: [Member]) -> List<Size> {
  var watched = List<Size>()
  for index, Member { task, role, .. } in members {
    is_covered = role.starts_at is none and members[index + 1..].any(other => {
      other.role == role
        and other.task.priority <= task.priority
        and other.task.deadline <= task.deadline
    })

    if not is_covered { watched.push(index) }
  }

  watched
}

// Returns those of the watched members that the delays may make late. One that the trip starts can
// only be analysed while the change is safe, so after any objection it's kept without a look.
fn at_risk(members: [Member], watched: [Size]) -> List<Size> {
  var found = List<Size>()
  for index in watched {
    member = members[index]
    if (member.role is :trip_incoming and not found.is_empty())
        or objection(members, member) is not none {
      found.push(index)
    }
  }

  found
}

// Shortens the delays of the members in `start..end`, in order. Only the `watched` members can be
// made late by that.
//
// It first tries the whole group with no delay. Most tasks are on time even then, and since a
// longer delay makes no task later, the searches within the group needn't look at those again.
fn shorten_delays(
  edit members: [Member],
  start: Size,
  end: Size,
  step: PositiveTicks,
  watched: [Size],
) {
  proved require are_countable(members, step)
  claim is_only_shortened(members, old members) and are_countable(members, step)
  claim every i in 0..members.size { start <= i < end or members[i] == (old members)[i] }
  claim every other: List<Member> {
    every index in start..end {
      if is_only_shortened(other, old members)
          and are_countable(other, step)
          and improves_on(other, members, index) {
        not are_all_on_time(other)
      }
    }
  }

  group = copy members[start..end]
  if group.all(member => member.delay == 0) { return }
  if group.size == 1 { return shorten_delay(edit members, start, step, watched) }

  for edit member in members[start..end] { member.delay = 0 }
  still_watched = at_risk(members, watched)
  if still_watched.is_empty() { return }

  for index, member in group { members[start + index].delay = member.delay }
  middle = start + group.size / 2
  shorten_delays(edit members, start, middle, step, still_watched)
  shorten_delays(edit members, middle, end, step, still_watched)
}

// Gives one member the shortest multiple of `step` that keeps the watched ones on time, as its
// present delay does.
fn shorten_delay(edit members: [Member], index: Size, step: PositiveTicks, watched: [Size]) {
  proved require are_countable(members, step)
  claim is_only_shortened(members, old members) and are_countable(members, step)
  claim every i in 0..members.size { i == index or members[i] == (old members)[i] }
  claim is_needed(old members, index, members[index].delay - step + 1)

  safe_delay = members[index].delay
  members[index].delay = 0
  for other in watched {
    invariant differs_only_in_delay(members, old members, index)
    invariant members[index].delay <= safe_delay

    // The delay only ever rises as far as some task needs it to.
    invariant is_needed(old members, index, members[index].delay)

    if members[other].task.priority > members[index].task.priority { continue }

    var answered = 0
    while objection(members, members[other]) is some(times) {
      proof late_task_needs_longer_delay(members, old members, index, other)
      answered += 1

      var shortest = members[index].delay + 1
      raise_until_it_passes(edit shortest, safe_delay, delay => {
        invariant is_needed(old members, index, shortest)

        members[index].delay = delay
        proof late_task_needs_longer_delay(members, old members, index, other)
        analysis.passes_at(members, job_goal(members[other]), times)
          and (answered <= single_objections or objection(members, members[other]) is none)
      })

      members[index].delay = shortest
    }
  }

  // The searches for later members see the rounded delay, which may leave them more room.
  members[index].delay = members[index].delay.round_up(step)
}

// Returns how long the processor can stay busy after the last event, and times that take so long.
fn longest_catch_up(members: [Member], last_event: Event) -> (Int, Times) {
  claim catches_up_within(members, last_event, result.0)
  claim result.0 >= 1 and not catches_up_within(members, last_event, result.0 - 1)

  var ticks = 1, answered = 0
  while analysis.any_overrun(members, catch_up_goal(last_event, ticks)) is some(times) {
    answered += 1
    ticks += 1

    // In a safe change, the least urgent task's delay and deadline already set a limit.
    raise_until_it_passes(edit ticks, 2 * max_ticks, limit => {
      goal = catch_up_goal(last_event, limit)
      analysis.passes_at(members, goal, times)
        and (answered <= single_objections or analysis.any_overrun(members, goal) is none)
    })
  }

  slowest = analysis.earliest_overrun(members, catch_up_goal(last_event, ticks - 1))
  (ticks, slowest else panic("a shorter bound holds too"))
}

// Returns how long after the last event the first jobs of the tasks that start and stay are done,
// apart from any that are released before the processor has caught up. Those are done by the time
// that it has.
fn first_jobs_done(members: [Member]) -> Int {
  claim every member in members { has_room_for_first_job(members, member, result) }
  claim result == 0
    or any member in members { not has_room_for_first_job(members, member, result - 1) }

  var latest = 0
  for member in members {
    if member.role is not :incoming | :trip_incoming { continue }
    response = analysis.response_time(members, member.task, :trip_mode)
      else panic("the last mode doesn't fit")
    latest = max(latest, member.delay + response)
  }

  latest
}

// Raises `first` to the least number up to `high` that passes. `high` has to pass, and so does
// every number above one that passes. `first` only moves past numbers that have been ruled out.
//
// It doubles its way up before it bisects, so it never tries a number far above the answer. With a
// full processor, trying a time can take as many steps as that time has ticks.
fn raise_until_it_passes(edit first: Int, high: Int, passes: fn(Int) -> Bool) {
  require 0 <= first <= high
  claim old first <= first <= high

  var last = first
  while last < high and not passes(last) {
    first = last + 1
    last = min(2 * first, high)
  }

  while first < last {
    middle = first + (last - first) / 2
    if passes(middle) { last = middle } else { first = middle + 1 }
  }
}
