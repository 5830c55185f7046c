import ./analysis { Times }
import ./controller { max_ticks }
import ./model { crowded_change, member }
import ./planner { safe_plan }
import ./transition { Role }

fn request_at(request: Int) -> Times { Times { request, trip: request } }

test "a delay that's one tick too short is caught" {
  var plan = safe_plan(crowded_change())
  expect longest_duration(plan, 20) == :complete(14)
  plan.members[1].delay -= 1
  expect longest_duration(plan, 20) fails :missed_deadline("shared1")
}

test "a bound that's too short is caught" {
  plan = Plan { ..safe_plan(crowded_change()), bound: each(1, 13) }
  expect longest_duration(plan, 20) fails :bound_exceeded
}

test "the random runs find a bad request that the analysis didn't point to" {
  // Only a request at the outgoing task's third job makes the shared one late.
  members = [member(:outgoing, 3, 4, 2), member(:incoming, 2, 20, 4), member(:shared, 1, 14, 6)]
  plan = Plan { members, bound: 20, slowest: request_at(0) }
  expect longest_duration(plan, 1) == :complete(12)
  expect longest_duration(plan, 100) fails :missed_deadline("shared1")
}

test "a miss that comes after the change is over is caught" {
  // The change is over at 11, and the shared task's second job is late at 20.
  members = [member(:incoming, 2, 10, 5, delay: 6), member(:shared, 1, 10, 6)]
  expect longest_duration(
    Plan { members, bound: 11, slowest: request_at(0) },
    1,
  ) fails :missed_deadline("shared1")
}

test "the longest run is reported, and not the last" {
  expect longest_duration(safe_plan(crowded_change()), each(1..=10)) == :complete(14)

  plan = safe_plan([member(:outgoing, 1, 10, 6)], 0)
  expect longest_duration(plan, each(1..=10)) == :complete(6)
}

test "the scattered runs vary the phases and the costs" {
  var rng = random.new(0)
  members = [member(:incoming, 2, 20, 4), member(:shared, 1, 20, 3)]
  plan = Plan { members, bound: 20, slowest: request_at(0) }
  scenarios = List.filled_by(100, _ => scattered_start(edit rng, members, 3))
  expect Set.of(scenarios.map(scenario => scenario.phases[1])) == Set.of([0, 1, 2])

  // At its declared cost, the incoming job alone takes 4.
  expect scenarios.any(scenario => duration(edit rng, plan, scenario, 50) is some(0..=3))
}

test "the kernel agrees with every verdict" (seed: u64, has_ties: Bool) {
  var rng = random.new(seed)
  var members = model.random_members(edit rng, has_ties)

  // One more task may overload either mode.
  if rng.chance(0.3) {
    members.push(Member {
      task: model.random_task(edit rng, "extra", 0),
      role: model.random_role(edit rng),
    })
  }

  match planner.plan(members, if rng.chance(0.5) { max_ticks } else { rng.below(4) }) {
    :safe(plan) => expect longest_duration(plan, 50) is :complete(ticks) and ticks <= plan.bound
    :unsafe(hazard) => expect has_ties or replay(hazard) == :missed
  }
}

// The slow task may be in either mode or both, so its jobs may come before the request or after it.
test "a safe change is simulated promptly, however far apart the periods are" (seed: u64) {
  var rng = random.new(seed)
  period = max_ticks / rng.between(1, 10)
  members = [
    member(model.random_role(edit rng), 3, rng.between(8, 50), 1),
    member(:shared, 2, rng.between(4, 50), 1),
    member(model.random_role(edit rng), 1, period, period / rng.between(2, 10)),
  ]

  _ = longest_duration(safe_plan(members), 100, max_jobs: 1000)
}

// Lists the jobs that the model releases up to and including `end`.
fn model_jobs(plan: Plan, scenario: Scenario, end: Int) -> List<model.Job> {
  model.jobs_of_trip(
    plan.members,
    scenario.phases,
    scenario.request,
    scenario.trip else end,
    end + 1,
  ).filter(job => job.release <= end)
}

test "a run finishes just if its jobs fit in what the runs before it have left" (seed: u64) {
  var rng = random.new(seed)
  members = model.random_members(edit rng, has_ties: rng.chance(0.5))
  expect_jobs_to_be_counted(safe_plan(members))
}

test "the jobs of a trip's runs are counted in the same way" (seed: u64) {
  var rng = random.new(seed)
  expect_jobs_to_be_counted(
    safe_trip(model.random_members(edit rng, has_ties: rng.chance(0.5), :trip))
  )
}

fn expect_jobs_to_be_counted(plan: Plan) {
  var jobs = 0, longest: Int? = none
  for run in 0..6 {
    var stream = random.stream(0, run)
    scenario = scenario_of_run(edit stream, plan, old_busy_period(plan.members), run)
    own_jobs =
      model_jobs(plan, scenario, (scenario.trip else scenario.request) + 2 * plan.bound).size
    jobs += own_jobs
    if own_jobs > 0 {
      expect longest_duration(plan, 6, max_jobs: jobs - 1) == :cut_off(longest)
    }

    :complete(ticks) = longest_duration(plan, run + 1) else panic("there's no limit")
    expect longest_duration(plan, run + 1, max_jobs: jobs) == :complete(ticks)
    longest = ticks
  }
}

test "a run that's cut off just at its bound is held to it" {
  // The fast task's jobs are a tick apart from the request on, so each job buys one tick.
  members = [member(:incoming, 2, 1, 1), member(:outgoing, 1, 100, 1)]
  plan = Plan { members, bound: 5, slowest: request_at(0) }
  expect longest_duration(plan, 100, max_jobs: 6) == :cut_off(none)
  expect longest_duration(plan, 100, max_jobs: 7) fails :bound_exceeded
}

// These plans are made up, so many of them are wrong.
test "a run that's cut off finds just what the model finds with those jobs" (seed: u64) {
  var rng = random.new(seed)
  var drawn = model.unfitted_members(edit rng, count: rng.between(1, 5), priorities: 4)
  drawn[0].role = :shared
  members = model.with_random_delays(edit rng, drawn)
  if not model.fit_alone(members.filter(one => one.role != :incoming).map(one => one.task)) {
    return
  }

  request = rng.below(30)
  plan = Plan { members, bound: rng.between(1, 40), slowest: request_at(request) }
  scenario = common_start(members, request)
  jobs = model_jobs(plan, scenario, request + 2 * plan.bound).sorted_by(job => job.release)

  for max_jobs, first_refused in jobs {
    end = first_refused.release - 1
    schedule = model.run(model_jobs(plan, scenario, end), end)
    is_over = schedule.duration(members, request) is some(ticks) and ticks <= plan.bound
    if schedule.has_miss() {
      expect longest_duration(plan, 100, max_jobs) fails :missed_deadline(_)
    } else if end >= request + plan.bound and not is_over {
      expect longest_duration(plan, 100, max_jobs) fails :bound_exceeded
    } else {
      expect longest_duration(plan, 100, max_jobs) == :cut_off(none)
    }
  }
}

// Carries out the case in the tick-by-tick model, for several of the longest periods.
fn hazard_misses_in_model(hazard: Hazard) -> Bool {
  end = 6 * model.max_period
  jobs = match hazard.cause {
    :overrun(Times { request, .. }) => {
      model.jobs_of_change(hazard.members, List.filled(hazard.members.size, 0), request, end)
    }
    :overloaded(side) => hazard.members
      .filter(one => if side is :old_mode { one.role != :incoming } else { one.role != :outgoing })
      .flat_map(one => model.jobs_at(0, one.task, model.every_period(one.task, 0, end)))
  }

  model.run(jobs, end).has_miss()
}

test "a replay hides no miss, whichever task and job it falls on" (seed: u64) {
  var rng = random.new(seed)
  members = model.unfitted_members(edit rng, count: rng.between(2, 5), priorities: 2)
  :unsafe(hazard) = planner.plan(members, rng.below(4)) else return
  if hazard_misses_in_model(hazard) { expect replay(hazard) == :missed }
}

test "a task that wins its ties in the kernel isn't seen to miss" {
  members = [member(:shared, 1, 4, 2), member(:shared, 1, 20, 3)]
  :unsafe(hazard) = planner.plan(members, max_ticks) else panic("the first task may lose a tie")
  expect hazard.offender == 0 and replay(hazard) == :no_miss
}

// Returns fast tasks that together take exactly all of the processor's time.
fn full_load(edit rng: random.Rng, roles: [Role]) -> List<Member> {
  frame = rng.between(1, 50)
  var members = List<Member>(), left = frame
  while left > 0 {
    share = rng.between(1, left)
    frames = 2.pow(rng.below(4))
    members.push(member(roles[rng.below(roles.size)], 9 - frames, frame * frames, share * frames))
    left -= share
  }

  members
}

test "the slightest overload is reported promptly, however far apart the periods are" (seed: u64) {
  var rng = random.new(seed)
  roles = [Role.shared, model.random_role(edit rng)]
  var members = full_load(edit rng, roles)
  for _ in 0..rng.between(1, 3) {
    period = max_ticks / rng.between(1, 10)
    members.push(member(roles[rng.below(2)], rng.below(2), period, rng.between(1, 3)))
  }

  rng.shuffle(edit members)
  :unsafe(hazard) = planner.plan(members, max_ticks) else panic("a mode is overloaded")
  expect hazard.cause is :overloaded(_)
  _ = replay(hazard, max_jobs: 1000)
}

test "a replay is cut off only if it needs more jobs than it's allowed" {
  // Before the shared job is due, there's that one, one outgoing job and nine incoming ones.
  members = [
    member(:outgoing, 3, 5, 1),
    member(:incoming, 2, 10, 5, delay: 10),
    member(:shared, 1, 100, 55),
  ]

  hazard = Hazard { members, offender: 2, cause: :overrun(request_at(0)) }
  expect replay(hazard, max_jobs: 11) == :missed
  expect replay(hazard, max_jobs: 10) == :cut_off
}

// The planner wants the change's members first.
fn plan_trip(members: [Member], max_delay: Int) -> planner.Verdict {
  planner.plan(members.sorted_by(one => one.role is :trip_incoming), max_delay, :trip)
}

fn safe_trip(members: [Member]) -> Plan {
  :safe(plan) = plan_trip(members, max_ticks) else panic("each mode fits")
  plan
}

test "the kernel agrees with every verdict on a trip" (seed: u64, has_ties: Bool) {
  var rng = random.new(seed)
  var members = model.random_members(edit rng, has_ties, :trip)
  for edit one in members {
    if one.role is :trip_incoming and rng.chance(0.5) { one.task.max_delay = rng.below(4) }
  }

  // One more task may overload the trip's mode.
  if rng.chance(0.3) {
    members.push(Member { task: model.random_task(edit rng, "extra", 0), role: :trip_incoming })
  }

  match plan_trip(members, max_ticks) {
    :safe(plan) => expect longest_duration(plan, 50) is :complete(ticks) and ticks <= plan.bound
    :unsafe(hazard) => expect has_ties or replay(hazard) == :missed
  }
}

test "a trip's first run is the one that the analysis found slowest" (seed: u64) {
  var rng = random.new(seed)
  plan = safe_trip(model.random_members(edit rng, has_ties: rng.chance(0.5), :trip))
  Times { request, trip } = plan.slowest
  if plan.slowest.onset() is :after_request { return }
  ticks =
    model.trip_from_common_start(plan.members, request, trip).duration(plan.members, trip, :trip)
  expect ticks is some(expected) and longest_duration(plan, 1) == :complete(expected)
}

test "if the slowest busy period starts after the request, the first run waits for it" {
  // The two tasks first release jobs together at 40.
  members = [member(:passing, 2, 10, 3), member(:passing, 1, 11, 4, delay: 7)]
  plan = planner.checked_plan(members, :trip)
  expect plan.bound == 7 and longest_duration(plan, 1) == :complete(7)
}

test "a trip's second run holds up the first job that sets its bound" {
  members = [
    member(:shared, 3, 97, 2),
    member(:incoming, 2, 89, 3),
    member(:trip_incoming, 1, 100, 4, delay: 50),
  ]
  plan = planner.checked_plan(members, :trip)
  expect plan.bound == 59 and longest_duration(plan, 2) == :complete(59)
}

test "a trip comes with the request, while a task is waiting, and after it has started" {
  plan = planner.checked_plan(
    [member(:passing, 2, 10, 3, delay: 20), member(:outgoing, 1, 10, 6)],
    :trip,
  )
  gaps = List.filled_by(100, run => {
    var rng = random.stream(0, run)
    scenario = scenario_of_run(edit rng, plan, old_busy_period(plan.members), run)
    (scenario.trip else panic("each run has a trip")) - scenario.request
  })

  expect gaps.min() == 0 and gaps.any(gap => 0 < gap < 20) and gaps.any(gap => gap > 20)
}

test "a trip delay or a trip's bound that's one tick too short is caught" {
  members = [
    member(:trip_outgoing, 3, 10, 4),
    member(:shared, 1, 10, 6),
    member(:trip_incoming, 2, 10, 4),
  ]
  var plan = safe_trip(members)
  expect longest_duration(plan, 20) == :complete(14)
  expect longest_duration(Plan { ..plan, bound: 13 }, 20) fails :bound_exceeded
  plan.members[2].delay -= 1
  expect longest_duration(plan, 20) fails :missed_deadline("shared1")
}
