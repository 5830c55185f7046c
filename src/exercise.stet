// Puts the planner's verdicts to the test in the simulated kernel.
part exercise_trips

import random
import ./analysis { Times }
import ./controller { PositiveTicks }
import ./kernel { Kernel }
import ./planner { Hazard, Plan }
import ./transition { Member }

// A way in which a run contradicts a plan. Either one means a bug in this program.
pub type Contradiction = missed_deadline(Text) | bound_exceeded

// The longest that a safe change took in the kernel. If the simulation was cut off, that's of the
// runs that finished, and there may be none.
pub type Timing = complete(Int) | cut_off(Int?)

// What the kernel made of an unsafe change. A replay is cut off if it would take too many jobs.
pub type Replay = missed | no_miss | cut_off

// Unless the user asks for a number of runs, a safe change gets this many, with this many jobs
// among them. The verdict doesn't rest on them, so the table shouldn't wait long.
pub const default_runs = 100
pub const max_default_jobs = 50_000_000

// If the offender's first job is on time, a replay goes on for this many periods of the slowest
// task.
const replay_periods = 100

// This many take about a second. The verdict doesn't rest on the replay, so it shouldn't wait long.
const max_replay_jobs = 10_000_000

data Scenario {
  phases: List<Int>,
  request: Int,
  trip: Int? = none,
  has_short_jobs: Bool = false,  // Whether some jobs take less than their declared cost.
}

// When the last event comes, from which the bound counts.
fn Scenario.last_time(self) -> Int { @trip else @request }

// Carries out the change and any trip `runs` times, and returns the longest that it took. Together
// the runs release at most `max_jobs`: one that needs more goes as far as it may, and is the last.
pub fn longest_duration(plan: Plan, runs: Int, max_jobs: Size? = none) -> Timing {
  require runs >= 1

  // No run's contradiction is passed over, even in a run that's cut off.
  claim if succeeds { duration never failed }

  // Only a limit cuts a simulation off. One that's called complete had every run, each to its end.
  claim if succeeds and max_jobs is none { result is :complete(_) }
  claim if succeeds and result is :complete(_) {
    duration.calls.size == runs and every duration(_, tried, scenario, end) returned _ {
      tried == plan and end == scenario.last_time() + 2 * plan.bound
    }
  }

  span = old_busy_period(plan.members)
  var longest = 0, jobs: i128 = 0
  for run in 0..runs {
    var rng = random.stream(0, run)
    scenario = scenario_of_run(edit rng, plan, span, run)

    // A run lasts for twice the bound, so that the new mode is tried for a while too.
    end = scenario.last_time() + 2 * plan.bound
    own_jobs = jobs_before(plan.members, scenario, end + 1)
    if max_jobs is some(limit) and jobs + own_jobs > limit {
      last = last_tick_within(plan.members, scenario, end, limit - jobs)
      if last >= 0 { _ = duration(edit rng, plan, scenario, last) }
      return :cut_off(if run > 0 { longest } else { none })
    }

    ticks = duration(edit rng, plan, scenario, end) else panic("the run went past its bound")
    longest = max(longest, ticks)
    jobs += own_jobs
  }

  :complete(longest)
}

// Replays the case that the analysis objects to, to see whether any job really misses its deadline.
// Usually the offender's first job does. But the analysis assumes that it loses ties, and if it
// wins one here, the miss may fall on another task or a later job, or not come at all.
pub fn replay(hazard: Hazard, max_jobs: Size = max_replay_jobs) -> Replay {
  offender = hazard.members[hazard.offender]
  (members, times, due) = match hazard.cause {
    :overloaded(side) =>
      (mode_alone(hazard.members, side), Times { request: 0, trip: 0 }, offender.task.deadline)
    :overrun(found) => {
      (members, times) = from_start_of_busy_period(hazard.members, found)
      (members, times, analysis.job_due(offender, found.onset()).limit(times.request, times.trip))
    }
  }

  // If the change has no trip, none of its tasks takes notice of this one.
  scenario = Scenario { ..common_start(members, times.request), trip: times.trip }
  longest_period = members.map(member => member.task.period).max() else panic("the offender runs")

  for wanted_end in [due, due + replay_periods * longest_period] {
    var end = wanted_end
    while jobs_before(members, scenario, end) > max_jobs { end /= 2 }
    kernel = carry_out(members, scenario, end, (owner, _) => members[owner].task.cost)
    if any owner in 0..members.size { kernel.has_missed(owner) } { return :missed }
    if end < wanted_end { return :cut_off }
  }

  :no_miss
}

// Runs a scenario up to `end`, which may come before either event.
fn carry_out(
  members: [Member],
  scenario: Scenario,
  end: Int,
  cost_of: fn(Size, Int) -> PositiveTicks,
) -> Kernel {
  var kernel = Kernel(members, scenario.phases)
  if scenario.request <= end {
    kernel.run_until(scenario.request, cost_of)
    kernel.signal(:request)
  }

  if scenario.trip is some(trip) and trip <= end {
    kernel.run_until(trip, cost_of)
    kernel.signal(:trip)
  }

  kernel.run_until(end, cost_of)
  kernel
}

// Returns how many jobs a scenario releases before `end`.
fn jobs_before(members: [Member], scenario: Scenario, end: Int) -> i128 {
  trip = scenario.trip else end
  var jobs: i128 = 0
  for owner, Member { task, role, delay } in members {
    active_ticks = match role {
      :outgoing => min(end, scenario.request + 1) - scenario.phases[owner]
      :shared => end - scenario.phases[owner]
      :incoming => end - scenario.request - delay
      :trip_outgoing => min(end, trip + 1) - scenario.phases[owner]
      :passing => min(end, trip + 1) - scenario.request - delay
      :trip_incoming => end - trip - delay
    }

    jobs += max(active_ticks, 0).ceil_div(task.period)
  }

  jobs
}

// Returns the last tick that a scenario can reach with `max_jobs`, or -1 if it can't even start.
// They have to be too few to reach `end`.
fn last_tick_within(members: [Member], scenario: Scenario, end: Int, max_jobs: i128) -> Int {
  var within = -1, beyond = end
  while beyond - within > 1 {
    middle = within + (beyond - within) / 2
    if jobs_before(members, scenario, middle + 1) <= max_jobs {
      within = middle
    } else {
      beyond = middle
    }
  }

  within
}

// Runs one scenario up to `end`. Returns how long the change
// took, or none if the run stops short of the bound.
fn duration(edit rng: random.Rng, plan: Plan, scenario: Scenario, end: Int) -> Int? {
  kernel = carry_out(plan.members, scenario, end, (owner, _) => {
    cost = plan.members[owner].task.cost
    if scenario.has_short_jobs and rng.below(4) == 0 { rng.between(1, cost) } else { cost }
  })

  for index, member in plan.members {
    if kernel.has_missed(index) { fail Contradiction.missed_deadline(member.task.name) }
  }

  if end < scenario.last_time() + plan.bound { return none }
  ticks = kernel.change_duration() else fail Contradiction.bound_exceeded
  if ticks > plan.bound { fail Contradiction.bound_exceeded }
  ticks
}

// The first run is the one that the analysis found slowest. The others are random, but the same
// every time.
fn scenario_of_run(edit rng: random.Rng, plan: Plan, span: Int, run: Int) -> Scenario {
  change = if run == 0 {
    common_start(plan.members, plan.slowest.request)
  } else if run % 2 == 1 {
    common_start(plan.members, outgoing_release(edit rng, plan.members, span))
  } else {
    scattered_start(edit rng, plan.members, span)
  }

  if plan.last_event is :request { change } else { with_trip(edit rng, plan, change, span, run) }
}

fn common_start(members: [Member], request: Int) -> Scenario {
  Scenario { phases: List.filled(members.size, 0), request }
}

fn scattered_start(edit rng: random.Rng, members: [Member], span: Int) -> Scenario {
  phases = members.map(member => rng.below(min(member.task.period, span)))
  Scenario { phases, request: rng.below(2 * span), has_short_jobs: true }
}

// Picks a time at which an outgoing task has just released a job, since those leave the most work.
fn outgoing_release(edit rng: random.Rng, members: [Member], span: Int) -> Int {
  time = rng.below(span)
  periods = members.filter(member => member.role is :outgoing).map(member => member.task.period)
  period = rng.choice(periods) else return time
  time - time % period
}

// Returns the longest that the old mode keeps the processor busy, and at least one tick. Scenarios
// are drawn on this scale, so that a task that runs once an hour doesn't make each last an hour.
fn old_busy_period(members: [Member]) -> Int {
  least_urgent = members
      .filter(member => member.role.starts_at is none)
      .min_by(member => member.task.priority)
    else return 1
  analysis.response_time(members, least_urgent.task, :old_mode)
    else panic("the old mode of a safe change fits")
}

// Returns one mode's tasks, as members that take no notice of a request.
fn mode_alone(members: [Member], side: analysis.Side) -> List<Member> {
  members
    .filter(member => side.has(member.role))
    .map(member => Member { task: member.task, role: :shared })
}

// Returns the members and the times for a run that begins with the busy period that has these
// times.
fn from_start_of_busy_period(members: [Member], times: Times) -> (List<Member>, Times) {
  match times.onset() {
    :before_request => (members, times)
    :after_request => (without_old_mode(members), Times { ..times, request: 0 })
  }
}

// Returns a trip's members as they are once the change is long over.
fn without_old_mode(members: [Member]) -> List<Member> {
  members.filter(member => member.role is not :outgoing).map(member => Member {
    ..member,
    delay: if member.role is :trip_incoming { member.delay } else { 0 },
  })
}
