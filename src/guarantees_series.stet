// The same guarantees for any series of changes and trips, through any modes. Nothing here is
// built.
part of guarantees

// One change of a series, with its trip if one comes, and the plan for them.
pub spec data Leg { members: List<Member>, last_event: Event, bound: Int, run: Run }

// Each change has a safe plan, starts from the tasks that the one before it left running, and is
// requested no sooner than that one's bound.
pub spec fn is_safe_series(legs: [Leg]) -> Bool {
  (every leg in legs {
    0 <= leg.bound <= Int.max_value()
      and are_all_on_time(leg.members)
      and is_over_within(leg.members, leg.last_event, leg.bound)
      and is_run_of(leg.run, leg.last_event)
  }) and every k in 1..legs.size { follows(legs[k], legs[k - 1]) }
}

pub spec fn follows(next: Leg, leg: Leg) -> Bool {
  next.run.request >= leg.run.trip + leg.bound and carries_on(next.members, leg.members)
}

pub spec fn carries_on(next: [Member], members: [Member]) -> Bool {
  every member in members {
    member.role.stops_at is not none
      or any kept in next { kept.task == member.task and kept.role.starts_at is none }
  }
}

// The plan for a change out of a mode can follow the plan for any change into it.
pub proof fn plans_carry_on(into: Change, out_of: Change, first: [Member], second: [Member]) {
  require into.to == out_of.from
  claim if have_same_tasks(first, transition.members(into))
      and have_same_tasks(second, transition.members(out_of)) {
    carries_on(second, first)
  }
}

// A change's modes are the only ones that release jobs between the event before it and the request
// after it. In the very tick of an event, the modes on both sides of it may.
pub spec fn leg_start(legs: [Leg], k: Int) -> Int {
  if 0 < k <= legs.size { legs[k - 1].run.trip + 1 } else { 0 }
}

pub spec fn leg_end(legs: [Leg], k: Int, work: [Int]) -> Int {
  if 0 < k + 1 < legs.size { legs[k + 1].run.request } else { work.size }
}

// `work` is what's really released at this level, until the last change is over or later.
pub spec fn is_work_of(work: [Int], legs: [Leg], level: Int) -> Bool {
  every k, leg in legs {
    leg.run.trip + leg.bound <= work.size
      and is_within_costs_between(
        work,
        leg.members,
        leg.run,
        level,
        leg_start(legs, k),
        leg_end(legs, k, work),
      )
  }
}

// Two changes in a row both describe the ticks that they share. This shows that they agree there,
// so `is_work_of` rules out no real run.
pub proof fn legs_agree(
  legs: [Leg],
  k: Size,
  member: Member,
  kept: Member,
  work: [Int],
  tick: Int,
) {
  require k + 1 < legs.size, leg_start(legs, k + 1) <= tick < leg_end(legs, k, work)
  require every leg in legs { leg.run.request <= leg.run.trip }
  claim if member.role.stops_at is not none { not releases_at(member, legs[k].run, tick) }
  claim if kept.role.starts_at is not none { not releases_at(kept, legs[k + 1].run, tick) }
  claim if member.role.stops_at is none
      and kept.role.starts_at is none
      and kept.task == member.task
      and first_release(kept, legs[k + 1].run) == first_release(member, legs[k].run) {
    releases_at(kept, legs[k + 1].run, tick) == releases_at(member, legs[k].run, tick)
  }
}

// Every job finishes by its deadline, however many changes are requested while it waits. A job
// counts as part of the last change that was requested by its release, or else of the first.
pub proof fn series_misses_no_deadline(
  legs: [Leg],
  k: Size,
  member: Member,
  work: [Int],
  release: Size,
) {
  require is_safe_series(legs), is_work_of(work, legs, member.task.priority)
  require k < legs.size, legs[k].members.has(member), releases_at(member, legs[k].run, release)
  require k == 0 or release >= legs[k].run.request
  require release < leg_end(legs, k, work), release + member.task.deadline <= work.size
  claim is_done_by(work, release, release + member.task.deadline)

  // If a later request comes before the deadline, the job may just be done by a catch-up before it.
  level = member.task.priority
  leg = legs[k]
  series_catches_up(legs, k, level, work)
  start = busy_start(work, release)
  if release + member.task.deadline <= leg_end(legs, k, work) {
    job_is_on_time(leg.members, leg.run, member, work, release)
  } else if start > leg.run.trip {
    // The processor had caught up, so to the next change this is just one of its old mode's jobs.
    next = legs[k + 1]
    series_catches_up(legs, k + 1, level, work)
    if release + member.task.deadline <= leg_end(legs, k + 1, work)
        and next.members.first_where(
          kept => kept.task == member.task and kept.role.starts_at is none
        ) is some(kept) {
      job_is_on_time(next.members, next.run, kept, work, release)
    }
  }
}

// The work at any level, or of the whole processor, has caught up within each change's bound.
pub proof fn series_catches_up(legs: [Leg], k: Size, level: Int, work: [Int]) {
  require is_safe_series(legs), is_work_of(work, legs, level), k < legs.size
  claim is_done_by(work, legs[k].run.trip, legs[k].run.trip + legs[k].bound)
  claim busy_start(work, legs[k].run.request) >= leg_start(legs, k)

  if k > 0 { series_catches_up(legs, k - 1, level, work) }

  level_catches_up(legs[k].members, legs[k].last_event, legs[k].run, legs[k].bound, level, work)
}

// Each task that starts and stays finishes its first job within its change's bound.
pub proof fn series_finishes_first_jobs(legs: [Leg], k: Size, member: Member, work: [Int]) {
  require is_safe_series(legs), is_work_of(work, legs, member.task.priority)
  require k < legs.size, legs[k].members.has(member), member.role is :incoming | :trip_incoming
  claim is_done_by(work, first_release(member, legs[k].run), legs[k].run.trip + legs[k].bound)

  series_catches_up(legs, k, member.task.priority, work)
  first_job_is_done(legs[k].members, legs[k].last_event, legs[k].run, legs[k].bound, member, work)
}
