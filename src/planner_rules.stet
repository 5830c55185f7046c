// The terms that the planner's claims use. Nothing here is built.
part of planner

// The members are the same tasks in the same roles, and only their delays may differ.
pub spec fn have_same_tasks(a: [Member], b: [Member]) -> Bool {
  a.size == b.size and every i in 0..a.size { a[i].task == b[i].task and a[i].role == b[i].role }
}

spec fn is_only_shortened(after: [Member], before: [Member]) -> Bool {
  have_same_tasks(after, before) and every i in 0..after.size { after[i].delay <= before[i].delay }
}

// A timer with this step can count each delay.
pub spec fn are_countable(members: [Member], step: PositiveTicks) -> Bool {
  every member in members { member.delay % step == 0 }
}

// `other` is the same change as `given`, with any delays that the limits and the timer allow.
pub spec fn is_allowed(
  other: [Member],
  given: [Member],
  max_delay: Int,
  step: PositiveTicks,
) -> Bool {
  have_same_tasks(other, given)
    and are_countable(other, step)
    and every i in 0..given.size { other[i].delay <= delay_limit(given[i], max_delay) }
}

pub spec fn delay_limit(member: Member, max_delay: Int) -> Int {
  if member.role.starts_at is not none {
    min(member.task.max_delay, max_delay)
  } else {
    member.delay
  }
}

pub spec fn are_all_on_time(members: [Member]) -> Bool {
  every member in members { is_on_time(members, member) }
}

// `other` gives the member at `index` a shorter delay, and no member before it a longer one.
pub spec fn improves_on(other: [Member], members: [Member], index: Int) -> Bool {
  0 <= index < min(other.size, members.size)
    and other[index].delay < members[index].delay
    and every i in 0..index { other[i].delay <= members[i].delay }
}

pub spec fn overloads(members: [Member], member: Member, side: Side) -> Bool {
  side.has(member.role) and not fits_mode(members, member.task, side)
}

pub spec fn fits_its_modes(members: [Member], member: Member) -> Bool {
  every side: Side { not overloads(members, member, side) }
}

pub spec fn is_late_at(members: [Member], member: Member, times: Times) -> Bool {
  Times { request, trip } = times
  onset = times.onset()
  onset.has(request)
    and (onset is :before_request or member.role is not :outgoing)
    and overruns(members, member.task.priority, job_due(member, onset), request, trip)
}

// The cause is true of the offender, and no earlier member could have been named. A mode that
// doesn't fit comes before any trouble with the change.
pub spec fn is_first_offender(members: [Member], offender: Size, cause: Cause) -> Bool {
  member = members.get(offender) else return false
  match cause {
    :overloaded(side) => {
      overloads(members, member, side)
        and every i in 0..offender { fits_its_modes(members, members[i]) }
    }
    :overrun(times) => {
      is_late_at(members, member, times)
        and (every other in members { fits_its_modes(members, other) })
        and every i in 0..offender { is_on_time(members, members[i]) }
    }
  }
}

// The processor catches up within the bound, and the bound leaves room for each first job.
pub spec fn is_over_within(members: [Member], last_event: Event, bound: Int) -> Bool {
  catches_up_within(members, last_event, bound)
    and every member in members { has_room_for_first_job(members, member, bound) }
}

// A trip may come in a busy period that starts after the request.
pub spec fn catches_up_within(members: [Member], last_event: Event, ticks: Int) -> Bool {
  due = Due { after: last_event, ticks }
  never_overruns(members, whole_processor, due, :before_request)
    and (last_event is :request or never_overruns(members, whole_processor, due, :after_request))
}

// A task that a trip keeps has its whole delay still to go, if the trip comes with the request.
pub spec fn has_room_for_first_job(members: [Member], member: Member, bound: Int) -> Bool {
  member.role is not :incoming | :trip_incoming
    or ends_within(members, member.task.priority, long_ago, long_ago, bound - member.delay)
}
