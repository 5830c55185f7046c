// Chooses the release delays for one change, with or without a trip, or finds the task that stands
// in its way.
part planner_bound, planner_delays, planner_lemmas, planner_rules, planner_search

import ./analysis {
  Due, Goal, Onset, Side, Times, catch_up_goal, demand, ends_within, fits_mode, is_on_time, job_due,
  job_goal, long_ago, never_overruns, overruns, whole_processor,
}
import ./controller { PositiveTicks, Ticks, max_ticks }
import ./transition { Event, Member }

pub type Verdict = safe(Plan) | unsafe(Hazard)

pub data Plan {
  members: List<Member>,  // with their delays

  last_event: Event = :request,  // It's the trip, if the plan has one.

  // The change is over this long after its last event, at the latest. By then the processor has
  // caught up with all of its work at least once, and each task that starts and stays has finished
  // its first job.
  bound: Int,

  // Of the times after the old tasks start together, those that take longest to catch up.
  slowest: Times,
}

pub data Hazard {
  members: List<Member>,         // with the longest delays that are allowed
  last_event: Event = :request,  // It's the trip, if it's a trip that's unsafe.
  offender: Size,                // the index of a member that can miss its deadline
  cause: Cause,
  max_delay: Ticks = max_ticks,  // the limit that was set for all tasks, before any rounding
}

pub type Cause =
  | overloaded(Side)  // that mode doesn't fit even alone
  | overrun(Times)    // the events come this long after the old tasks start together

// Plans a change in which no task waits longer than `max_delay`, or than its own limit, and each
// delay is a multiple of `step`.
//
// A longer delay never makes any task later. So if the longest delays aren't safe, none are. If
// they are, each incoming task in turn gets the shortest delay that keeps them safe, and so the
// order of the members says who has first call on the spare time.
//
// If there's a trip, the change has to be safe without it.
pub fn plan(
  take members: List<Member>,
  max_delay: Ticks,
  last_event: Event = :request,
  step: PositiveTicks = 1,
) -> Verdict {
  // A safe plan is for the tasks that were given, and passes the analysis. guarantees.stet proves
  // what follows from that.
  claim if result is :safe(found) {
    have_same_tasks(found.members, old members)
      and found.last_event == last_event
      and is_over_within(found.members, last_event, found.bound)
      and are_all_on_time(found.members)
  }

  claim if result is :safe(found) {
    every member in found.members {
      if member.role.starts_at is not none { member.delay <= min(member.task.max_delay, max_delay) }
    }
  }

  claim if result is :safe(found) { are_countable(found.members, step) }

  // The next change isn't held up needlessly: the analysis can't show a shorter bound.
  claim if result is :safe(found) {
    not is_over_within(found.members, last_event, found.bound - 1)
  }

  // No task waits needlessly: it could only wait less if one that comes before it waited longer.
  claim if result is :safe(found) {
    every other: List<Member> {
      every index in 0..found.members.size {
        if is_allowed(other, old members, max_delay, step)
            and improves_on(other, found.members, index) {
          not are_all_on_time(other)
        }
      }
    }
  }

  // An unsafe verdict is for the tasks that were given, with the longest delays that are allowed,
  // and it names the first task that fails the analysis.
  claim if result is :unsafe(hazard) {
    is_allowed(hazard.members, old members, max_delay, step)
      and hazard.last_event == last_event
      and is_first_offender(hazard.members, hazard.offender, hazard.cause)
      and every i in 0..hazard.members.size {
        hazard.members[i].delay + step > delay_limit((old members)[i], max_delay)
      }
  }

  // No change is refused needlessly: that task fails with any other delays that are allowed, too.
  claim if result is :unsafe(hazard) {
    every other: List<Member> {
      if is_allowed(other, old members, max_delay, step) {
        not is_on_time(other, other[hazard.offender])
      }
    }
  }

  for edit member in members {
    if member.role.starts_at is not none { member.delay = min(member.task.max_delay, max_delay) }
    member.delay = member.delay.round_down(step)
  }

  if find_offender(members) is some((offender, cause)) {
    prove every other: List<Member> {
      if is_only_shortened(other, members) { not is_on_time(other, other[offender]) }
    } by {
      longer_delays_never_hurt(other, members, offender)
    }

    return :unsafe(Hazard { members, last_event, offender, cause, max_delay })
  }

  shorten_delays(edit members, 0, members.size, step, worth_watching(members))
  :safe(checked_plan(members, last_event))
}

// Returns the plan that has these delays. They have to be safe.
pub fn checked_plan(take members: List<Member>, last_event: Event) -> Plan {
  claim result.members == old members and result.last_event == last_event
  claim are_all_on_time(result.members) and is_over_within(result.members, last_event, result.bound)
  claim not is_over_within(result.members, last_event, result.bound - 1)

  // A search only proposes delays. This check is what makes the verdict safe.
  if find_offender(members) is not none { panic("the delays that were found aren't safe") }

  (catch_up, slowest) = longest_catch_up(members, last_event)
  bound = max(catch_up, first_jobs_done(members))
  Plan { members, last_event, bound, slowest }
}

// Returns the first member that can miss a deadline, and why. The modes come first, since the
// analysis of the change takes for granted that they fit.
pub fn find_offender(members: [Member]) -> (Size, Cause)? {
  claim if result is none { are_all_on_time(members) }
  claim if result is some((offender, cause)) {
    is_first_offender(members, offender, cause) and not is_on_time(members, members[offender])
  }

  for index, member in members {
    if overloaded_side(members, member) is some(side) { return (index, :overloaded(side)) }
  }

  for index, member in members {
    if analysis.earliest_overrun(members, job_goal(member)) is some(times) {
      return (index, :overrun(times))
    }
  }

  none
}

fn overloaded_side(members: [Member], member: Member) -> Side? {
  claim if result is some(side) {
    overloads(members, member, side)
  } else {
    fits_its_modes(members, member)
  }

  for side in Side.all {
    if side.has(member.role) and analysis.response_time(members, member.task, side) is none {
      return side
    }
  }

  none
}
