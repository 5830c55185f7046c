// Proofs that a plan from the planner does what a user needs. Nothing here is built.
//
// They're about a model of a fixed-priority processor, which looks at one priority level at a time.
// Each tick, some work is released at that level or above, and the processor does one tick of it if
// there's any, since less urgent work never gets in its way. When none is left, every job that was
// released at that level has finished.
part guarantees_series

import ./analysis {
  demand, ends_within, is_on_time, jobs_in, job_due, limit_of, long_ago, member_demand,
  never_overruns, whole_processor,
}
import ./controller { Change }
import ./planner { are_all_on_time, have_same_tasks, is_over_within }
import ./transition { Event, Member }

// One run of the controller through a change and its trip. If the change has no trip, then no task
// takes notice of one, and it may as well come with the request.
pub spec data Run {
  phases: Map<Text, Int>,  // When each old task releases its first job. It's 0 if it's not listed.
  request: Int,
  trip: Int,
}

pub spec fn is_in_order(run: Run) -> Bool { 0 <= run.request <= run.trip <= Int.max_value() }

spec fn time_of(event: Event, run: Run) -> Int {
  if event is :request { run.request } else { run.trip }
}

spec fn first_release(member: Member, run: Run) -> Int {
  if member.role.starts_at is some(event) {
    time_of(event, run) + member.delay
  } else {
    run.phases.get(member.task.name) else 0
  }
}

pub spec fn releases_at(member: Member, run: Run, tick: Int) -> Bool {
  since_first = tick - first_release(member, run)
  has_stopped = member.role.stops_at is some(event) and tick > time_of(event, run)
  since_first >= 0 and since_first % member.task.period == 0 and not has_stopped
}

spec fn declared_cost(member: Member, run: Run, level: Int, tick: Int) -> Int {
  if member.task.priority >= level and releases_at(member, run, tick) {
    member.task.cost
  } else {
    0
  }
}

// `work` is what's really released at this level in each tick, and no job overruns its cost.
pub spec fn is_within_costs(work: [Int], members: [Member], run: Run, level: Int) -> Bool {
  is_within_costs_between(work, members, run, level, 0, work.size)
}

pub spec fn is_within_costs_between(
  work: [Int],
  members: [Member],
  run: Run,
  level: Int,
  start: Int,
  end: Int,
) -> Bool {
  0 <= start and end <= work.size and every tick in start..end {
    0 <= work[tick] <= members.sum(member => declared_cost(member, run, level, tick))
  }
}

// The work that's unfinished at `time`, of what was released before then.
pub spec fn backlog(work: [Int], time: Int) -> Int {
  claim result >= 0

  if time <= 0 or time > work.size { return 0 }
  max(backlog(work, time - 1) + work[time - 1] - 1, 0)
}

// All the work that's released up to and including `tick` is finished by `due`.
pub spec fn is_done_by(work: [Int], tick: Int, due: Int) -> Bool {
  any time in tick + 1..=due { backlog(work, time) == 0 }
}

// Every job of every task finishes by its deadline, before, during and after the change.
pub proof fn no_deadline_is_missed(
  members: [Member],
  run: Run,
  member: Member,
  work: [Int],
  release: Size,
) {
  require is_on_time(members, member), is_in_order(run)
  require is_within_costs(work, members, run, member.task.priority)
  require releases_at(member, run, release), release + member.task.deadline <= work.size
  claim is_done_by(work, release, release + member.task.deadline)

  job_is_on_time(members, run, member, work, release)
}

// The run has the plan's events, and the bound counts from the last of them.
pub spec fn is_run_of(run: Run, last_event: Event) -> Bool {
  is_in_order(run) and (last_event is :trip or run.trip == run.request)
}

// The processor catches up with all of its work within the bound.
pub proof fn catches_up_within_bound(
  members: [Member],
  last_event: Event,
  run: Run,
  bound: Int,
  work: [Int],
) {
  require is_over_within(members, last_event, bound), is_run_of(run, last_event)
  require is_within_costs(work, members, run, whole_processor), run.trip + bound <= work.size
  claim is_done_by(work, run.trip, run.trip + bound)

  level_catches_up(members, last_event, run, bound, whole_processor, work)
}

// Each task that the change or the trip starts, and that stays, finishes its first job within the
// bound.
pub proof fn first_job_is_within_bound(
  members: [Member],
  last_event: Event,
  run: Run,
  bound: Int,
  member: Member,
  work: [Int],
) {
  require is_over_within(members, last_event, bound), is_run_of(run, last_event)
  require members.has(member), member.role is :incoming | :trip_incoming
  require is_within_costs(work, members, run, member.task.priority), run.trip + bound <= work.size
  claim is_done_by(work, first_release(member, run), run.trip + bound)

  first_job_is_done(members, last_event, run, bound, member, work)
}

// These three lemmas say the same of any run whose work is as declared from the start of one busy
// period on, whatever came before.
proof fn job_is_on_time(members: [Member], run: Run, member: Member, work: [Int], release: Int) {
  require is_on_time(members, member), is_in_order(run), release >= 0
  require if member.role.starts_at is some(event) { release >= time_of(event, run) + member.delay }
  require if member.role.stops_at is some(event) { release <= time_of(event, run) }
  require is_within_costs_between(
    work,
    members,
    run,
    member.task.priority,
    busy_start(work, release),
    release + member.task.deadline,
  )
  claim is_done_by(work, release, release + member.task.deadline)

  level = member.task.priority
  start = busy_start(work, release)
  request = run.request - start
  trip = run.trip - start
  if trip < 0 {
    // The busy period began after both events, so it holds only the last mode's jobs.
    past_is_like_long_ago(members, level, request, trip, long_ago, member.task.deadline)
    busy_period_ends(members, run, level, work, release, member.task.deadline)
  } else if request < 0 {
    // It began between them, and the analysis has tried every time for the trip.
    limit = limit_of(job_due(member, :after_request), long_ago, trip)
    past_is_like_long_ago(members, level, request, trip, trip, limit)
    busy_period_ends(members, run, level, work, release, limit)
  } else {
    // Both come in the busy period or after it, and the analysis has tried every such pair.
    limit = limit_of(job_due(member, :before_request), request, trip)
    busy_period_ends(members, run, level, work, release, limit)
  }
}

proof fn level_catches_up(
  members: [Member],
  last_event: Event,
  run: Run,
  bound: Int,
  level: Int,
  work: [Int],
) {
  require is_over_within(members, last_event, bound), is_run_of(run, last_event)
  require is_within_costs_between(
    work,
    members,
    run,
    level,
    busy_start(work, run.trip),
    run.trip + bound,
  )
  claim is_done_by(work, run.trip, run.trip + bound)

  request = run.request - busy_start(work, run.trip)
  trip = run.trip - busy_start(work, run.trip)
  if request < 0 {
    past_is_like_long_ago(members, whole_processor, request, trip, trip, trip + bound)
  }

  level_is_part_of_whole(members, level, request, trip, trip + bound)
  busy_period_ends(members, run, level, work, run.trip, trip + bound)
}

proof fn first_job_is_done(
  members: [Member],
  last_event: Event,
  run: Run,
  bound: Int,
  member: Member,
  work: [Int],
) {
  require is_over_within(members, last_event, bound), is_run_of(run, last_event)
  require members.has(member), member.role is :incoming | :trip_incoming
  require is_within_costs_between(
    work,
    members,
    run,
    member.task.priority,
    busy_start(work, run.trip),
    run.trip + bound,
  )
  claim is_done_by(work, first_release(member, run), run.trip + bound)

  level = member.task.priority
  release = first_release(member, run)
  start = busy_start(work, release)
  if start > run.trip {
    past_is_like_long_ago(
      members,
      level,
      run.request - start,
      run.trip - start,
      long_ago,
      bound - member.delay,
    )
    busy_period_ends(members, run, level, work, release, bound - member.delay)
  } else {
    level_catches_up(members, last_event, run, bound, level, work)
  }
}

// The last time, up to `tick`, at which there was no backlog.
spec fn busy_start(work: [Int], tick: Int) -> Int {
  claim if tick >= 0 { 0 <= result <= tick and backlog(work, result) == 0 }
  claim every time in result + 1..=tick { backlog(work, time) > 0 }

  if tick <= 0 or backlog(work, tick) == 0 { tick } else { busy_start(work, tick - 1) }
}

// The heart of the matter: if the test passes, the busy period around `tick` ends within its limit.
proof fn busy_period_ends(
  members: [Member],
  run: Run,
  level: Int,
  work: [Int],
  tick: Int,
  limit: Int,
) {
  require tick >= 0
  require is_within_costs_between(
    work,
    members,
    run,
    level,
    busy_start(work, tick),
    busy_start(work, tick) + limit,
  )
  require ends_within(
    members,
    level,
    run.request - busy_start(work, tick),
    run.trip - busy_start(work, tick),
    limit,
  )
  claim is_done_by(work, tick, busy_start(work, tick) + limit)

  start = busy_start(work, tick)
  prove every length in 1..=limit {
    if demand(members, level, run.request - start, run.trip - start, length) <= length {
      is_done_by(work, tick, start + limit)
    }
  } by {
    work_is_within_demand(members, run, level, work, start, length)
    backlog_drains(work, start, length)
  }
}

// If a stretch starts with no backlog, the backlog runs out in it, or all of its ticks go to work.
proof fn backlog_drains(work: [Int], start: Int, length: Int) {
  require start >= 0, length >= 0, start + length <= work.size, backlog(work, start) == 0
  claim is_done_by(work, start, start + length)
    or backlog(work, start + length) == work[start..start + length].sum() - length

  if length > 0 { backlog_drains(work, start, length - 1) }
}

// Whatever the phases, no stretch of a run holds more work than the analysis allows for.
proof fn work_is_within_demand(
  members: [Member],
  run: Run,
  level: Int,
  work: [Int],
  start: Int,
  length: Int,
) {
  require length >= 0, is_within_costs_between(work, members, run, level, start, start + length)
  claim work[start..start + length].sum()
    <= demand(members, level, run.request - start, run.trip - start, length)

  work_is_within_declared(members, run, level, work, start, length)
  prove every member in members {
    declared_between(member, run, level, start, start + length)
      <= member_demand(member, level, run.request - start, run.trip - start, length)
  }
}

spec fn jobs_before(member: Member, run: Run, time: Int) -> Int {
  end = if member.role.stops_at is some(event) { min(time, time_of(event, run) + 1) } else { time }
  jobs_in(max(end - first_release(member, run), 0), member.task.period)
}

spec fn declared_between(member: Member, run: Run, level: Int, start: Int, end: Int) -> Int {
  if member.task.priority < level { return 0 }
  (jobs_before(member, run, end) - jobs_before(member, run, start)) * member.task.cost
}

proof fn work_is_within_declared(
  members: [Member],
  run: Run,
  level: Int,
  work: [Int],
  start: Int,
  length: Int,
) {
  require length >= 0, is_within_costs_between(work, members, run, level, start, start + length)
  claim work[start..start + length].sum()
    <= members.sum(member => declared_between(member, run, level, start, start + length))

  if length > 0 {
    tick = start + length - 1
    work_is_within_declared(members, run, level, work, start, length - 1)
    prove every member in members {
      declared_between(member, run, level, start, start + length)
        == declared_between(member, run, level, start, tick)
          + declared_cost(member, run, level, tick)
    }
  }
}

// A busy period that starts after an event is no worse than if the event were long ago.
// `judged_trip` is the time that the analysis has for the trip.
proof fn past_is_like_long_ago(
  members: [Member],
  level: Int,
  request: Int,
  trip: Int,
  judged_trip: Int,
  limit: Int,
) {
  require request < 0, judged_trip == if trip < 0 { long_ago } else { trip }
  require ends_within(members, level, long_ago, judged_trip, limit)
  claim ends_within(members, level, request, trip, limit)

  prove every length in 1..=limit {
    demand(members, level, request, trip, length)
      <= demand(members, level, long_ago, judged_trip, length)
  }
}

proof fn level_is_part_of_whole(
  members: [Member],
  level: Int,
  request: Int,
  trip: Int,
  limit: Int,
) {
  require ends_within(members, whole_processor, request, trip, limit)
  claim ends_within(members, level, request, trip, limit)

  prove every length in 1..=limit {
    demand(members, level, request, trip, length)
      <= demand(members, whole_processor, request, trip, length)
  }
}
