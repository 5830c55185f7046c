// Chooses when the trip comes in each run.
part of exercise

// To line tasks up, a run may wait for this many releases of the slowest of them.
const max_releases_to_line_up = 1000

// Adds the trip to a run of the change. Chance seldom finds the worst case for a first job among
// the times of two events, so the second run aims at that.
fn with_trip(edit rng: random.Rng, plan: Plan, change: Scenario, span: Int, run: Int) -> Scenario {
  started = plan.members.filter(member => member.role.starts_at == :request)
  longest_delay = started.map(member => member.delay).max() else 0
  if run == 0 {
    if plan.slowest.onset() is :before_request {
      return Scenario { ..change, trip: plan.slowest.trip }
    }

    time = meeting_time(plan.members, started, longest_delay)
    return lined_up(plan.members, time, trip: time + plan.slowest.trip)
  }

  if run == 1 and slowest_first_job(plan.members) is some(scenario) { return scenario }

  // The trip may come with the request, while tasks are waiting, or after they have all started.
  reach = [1, longest_delay + 1, longest_delay + span + plan.bound][rng.below(3)]
  time = change.request + rng.below(reach)
  trip = if change.has_short_jobs {
    time
  } else {
    stopped_release(edit rng, plan.members, change.request, time)
  }

  Scenario { ..change, trip }
}

// Moves a trip back to when a task that it stops has just released a job, since those times leave
// the most work. The old tasks start together.
fn stopped_release(edit rng: random.Rng, members: [Member], request: Int, time: Int) -> Int {
  stopped = members.filter(member => member.role.stops_at == :trip)
  Member { task, role, delay } = rng.choice(stopped) else return time
  start = if role is :passing { request + delay } else { 0 }
  if time < start { time } else { max(time - (time - start) % task.period, request) }
}

// Returns a run that holds up the first job that can end last, or none if the trip waits for none.
fn slowest_first_job(members: [Member]) -> Scenario? {
  last = try members
    .filter(member => member.role.starts_and_stays())
    .max_by(
      member => member.delay
        + (analysis.response_time(members, member.task, :trip_mode)
          else panic("a safe trip's mode fits"))
    )
  if last.role is :incoming { return lined_up(members, last.delay, trip: 0) }

  kept = members.filter(
    member => member.role is :incoming and member.task.priority >= last.task.priority
  )
  time = meeting_time(members, kept, last.delay)
  lined_up(members, time, trip: time - last.delay)
}

// The change is requested at once, and the old tasks' phases give each of them a release at `time`.
fn lined_up(members: [Member], time: Int, trip: Int) -> Scenario {
  Scenario { phases: members.map(member => time % member.task.period), request: 0, trip }
}

// Returns a time, from `earliest` on, at which the `started` tasks release their jobs as nearly
// together as their delays allow. The change is requested at once, and waiting for that time takes
// no more than one run's share of the jobs.
fn meeting_time(members: [Member], started: [Member], earliest: Int) -> Int {
  slowest = started.max_by(member => member.task.period) else return earliest
  first = earliest + wait_for_release(slowest, earliest)
  change = common_start(members, 0)
  var best = earliest
  for release in 0..max_releases_to_line_up {
    time = first + release * slowest.task.period
    if jobs_before(members, change, time) > max_default_jobs / default_runs { break }
    if total_wait(started, time) < total_wait(started, best) { best = time }
  }

  best
}

fn total_wait(started: [Member], time: Int) -> Int {
  started.sum(member => wait_for_release(member, time))
}

fn wait_for_release(member: Member, time: Int) -> Int {
  max(member.delay - time, (member.delay - time).floor_mod(member.task.period))
}
