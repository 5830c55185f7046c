// The same guarantees for any series of changes, through any modes. Nothing here is built.
part of guarantees

// One change of a series, with its plan.
pub spec data Leg { members: List<Member>, bound: Int, run: Run }

// Each change has a safe plan, starts from the tasks that the one before it left running, and is
// requested no sooner than that one's bound.
pub spec fn is_safe_series(legs: [Leg]) -> Bool {
  (every leg in legs {
    are_all_on_time(leg.members)
      and is_over_within(leg.members, leg.bound)
      and 0 <= leg.run.request <= Int.max_value()
  }) and every k in 1..legs.size { follows(legs[k], legs[k - 1]) }
}

pub spec fn follows(next: Leg, leg: Leg) -> Bool {
  next.run.request >= leg.run.request + leg.bound and every member in leg.members {
    member.role is :outgoing
      or any kept in next.members { kept.task == member.task and kept.role is not :incoming }
  }
}

// A change's two modes are the ones that release jobs from just after the request before it, up to
// and including the request after it.
pub spec fn leg_start(legs: [Leg], k: Int) -> Int {
  if 0 < k <= legs.size { legs[k - 1].run.request + 1 } else { 0 }
}

pub spec fn leg_end(legs: [Leg], k: Int, work: [Int]) -> Int {
  if 0 < k + 1 < legs.size { legs[k + 1].run.request + 1 } else { work.size }
}

// `work` is what's really released at this level, until the last change is over or later.
pub spec fn is_work_of(work: [Int], legs: [Leg], level: Int) -> Bool {
  every k, leg in legs {
    leg.run.request + leg.bound <= work.size
      and is_within_costs_between(
        work,
        leg.members,
        leg.run,
        level,
        leg_start(legs, k),
        leg_end(legs, k, work),
      )
  }
}

// Every job finishes by its deadline, however many changes are requested while it waits. A job
// counts as part of the last change that was requested before its release, or else of the first.
pub proof fn series_misses_no_deadline(
  legs: [Leg],
  k: Size,
  member: Member,
  work: [Int],
  release: Size,
) {
  require is_safe_series(legs), is_work_of(work, legs, member.task.priority)
  require k < legs.size, legs[k].members.has(member), releases_at(member, legs[k].run, release)
  require k == 0 or release > legs[k].run.request
  require release < leg_end(legs, k, work), release + member.task.deadline <= work.size
  claim is_done_by(work, release, release + member.task.deadline)

  level = member.task.priority
  leg = legs[k]
  series_catches_up(legs, k, level, work)
  start = busy_start(work, release)
  if release + member.task.deadline <= leg_end(legs, k, work) {
    job_is_on_time(leg.members, leg.run, member, work, release)
  } else if start > leg.run.request {
    // The processor had caught up, so to the next change this is just one of its old mode's jobs.
    next = legs[k + 1]
    series_catches_up(legs, k + 1, level, work)
    if release + member.task.deadline <= leg_end(legs, k + 1, work)
        and next.members.first_where(
          kept => kept.task == member.task and kept.role is not :incoming
        ) is some(kept) {
      job_is_on_time(next.members, next.run, kept, work, release)
    }
  }
}

// The work at any level, or of the whole processor, has caught up within each change's bound.
pub proof fn series_catches_up(legs: [Leg], k: Size, level: Int, work: [Int]) {
  require is_safe_series(legs), is_work_of(work, legs, level), k < legs.size
  claim is_done_by(work, legs[k].run.request, legs[k].run.request + legs[k].bound)
  claim busy_start(work, legs[k].run.request) >= leg_start(legs, k)

  if k > 0 { series_catches_up(legs, k - 1, level, work) }

  level_catches_up(legs[k].members, legs[k].run, legs[k].bound, level, work)
}

// Each incoming task finishes its first job within its change's bound.
pub proof fn series_finishes_first_jobs(legs: [Leg], k: Size, member: Member, work: [Int]) {
  require is_safe_series(legs), is_work_of(work, legs, member.task.priority)
  require k < legs.size, legs[k].members.has(member), member.role is :incoming
  claim is_done_by(work, legs[k].run.request + member.delay, legs[k].run.request + legs[k].bound)

  series_catches_up(legs, k, member.task.priority, work)
  first_job_is_done(legs[k].members, legs[k].run, legs[k].bound, member, work)
}
