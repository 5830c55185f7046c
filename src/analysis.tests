import random
import ./model { member }

fn response_times(members: [Member], side: Side) -> List<Int?> {
  members.map(each_member => response_time(members, each_member.task, side))
}

test "response times, worked by hand" {
  // The last task's iteration goes 11, 14, 17, 20, which just meets its deadline.
  members = [member(:shared, 3, 7, 3), member(:shared, 2, 12, 3), member(:shared, 1, 20, 5)]
  expect response_times(members, each(Side.all)) == [3, 6, 20]
}

test "a task can miss its deadline though the processor has time to spare" {
  members = [member(:shared, 3, 30, 10), member(:shared, 2, 40, 10), member(:shared, 1, 50, 12)]
  expect response_times(members, :old_mode) == [10, 20, none]
}

test "tasks of equal priority each wait for the other" {
  expect response_times([member(:shared, 1, 10, 3), member(:shared, 1, 10, 4)], :old_mode) == [7, 7]
}

test "each mode counts only its own tasks, however long the delay" {
  members = [
    member(:outgoing, 3, 10, 2),
    member(:incoming, 2, 10, 5, each(0, max_ticks)),
    member(:shared, 1, 10, 1),
  ]

  expect response_time(members, members[2].task, :old_mode) == 3
  expect response_time(members, members[2].task, :new_mode) == 6
}

fn overrun_for(members: [Member], index: Int) -> Int? {
  earliest_overrun(members, job_goal(members[index]), [:before_request])?.request
}

test "two modes that fit alone can overload the change, until the new task is delayed" {
  // The shared job has 4 ticks to spare, and both of the others want 4.
  delay = each(0..=10)
  members = [
    member(:outgoing, 3, 10, 4),
    member(:incoming, 2, 10, 4, delay),
    member(:shared, 1, 10, 6),
  ]
  expect overrun_for(members, 2) == if delay < 10 { 0 } else { none }
}

test "the worst request needn't be the first" {
  // By the outgoing task's third job, it has taken 6 ticks, and there's no room for 4 more.
  members = [member(:outgoing, 3, 4, 2), member(:incoming, 2, 20, 4), member(:shared, 1, 14, 6)]
  expect overrun_for(members, 2) == 8
}

// With distinct priorities the analysis is exact, so this tests it in both directions.
test "it finds the first request that makes a task miss in the model" (seed: u64) {
  var rng = random.new(seed)
  members = model.with_random_delays(edit rng, model.random_members(edit rng, has_ties: false))
  schedules = model.schedules_from_common_start(members)
  for index in 0..members.size {
    expect overrun_for(members, index) == schedules.find_where(schedule => schedule.misses(index))
  }
}

test "a task that a trip stops before it starts has no deadline to miss" {
  // A trip at 0 keeps the processor busy until 10. One that lets the last task start, at 5, starts
  // nothing until that task's job is done.
  members = [
    member(:trip_incoming, 3, 20, 5, delay: 4),
    member(:outgoing, 2, 20, 5),
    member(:passing, 1, 4, 1, delay: 5),
  ]

  var goal = job_goal(members[2])
  expect earliest_overrun(members, goal, [:before_request]) is none
  goal.before_request.least_gap = 0
  expect earliest_overrun(members, goal, [:before_request]) == Times { request: 0, trip: 0 }
}

test "it finds a request and a trip that make a task miss, just if the model does" (seed: u64) {
  var rng = random.new(seed)
  members =
    model.with_random_delays(edit rng, model.random_members(edit rng, has_ties: false, :trip))
  schedules = model.times_from_common_start(members)
    .map(((request, trip)) => model.trip_from_common_start(members, request, trip))
  from_new_mode = List.filled_by(model.max_period, trip => model.trip_from_new_mode(members, trip))

  for index, each_member in members {
    goal = job_goal(each_member)
    if earliest_overrun(members, goal, [:before_request]) is some(Times { request, trip }) {
      expect model.trip_from_common_start(members, request, trip).misses(index)
      return  // The search for a less urgent task takes for granted that the change is safe.
    }

    first_trip = earliest_overrun(members, goal, [:after_request])?.trip
    expect first_trip == from_new_mode.find_where(schedule => schedule.misses(index))
    if first_trip is none { expect not schedules.any(schedule => schedule.misses(index)) }
  }
}

// Returns a change and its trip whose busy periods hold hundreds of jobs. Each mode's fast tasks
// have periods that divide 12, so loads are often equal, and a slow task has little to spare.
fn members_with_long_busy_periods(edit rng: random.Rng) -> List<Member> {
  most = rng.between(4, 10)  // Loads are in twelfths.
  var members = List<Member>()
  roles: List<Role> = [
    :outgoing,
    if rng.chance(0.8) { :passing } else { :incoming },
    :trip_incoming,
  ]
  for role in roles {
    var load = if rng.chance(0.7) { most } else { rng.below(most) }
    if role is :trip_incoming and members.any(other => other.role is :incoming) { break }
    while load > 0 {
      period = [2, 3, 4, 6, 12][rng.below(5)]
      if 12 / period > load { continue }
      cost = rng.between(1, load * period / 12)
      members.push(member(role, 2, period, cost, if role is :outgoing { 0 } else { rng.below(30) }))
      load -= cost * 12 / period
    }
  }

  cycles = rng.between(10, 25)
  members.push(member(:shared, 1, 12 * cycles, cycles * (12 - most) - rng.below(6)))
  members
}

// Tries every request and every trip in turn, up to `end`.
fn first_overrun_by_hand(members: [Member], goal: Goal, end: Int) -> Times? {
  for request in 0..end {
    for trip in request..=end {
      if not passes_at(members, goal, Times { request, trip }) { return Times { request, trip } }
    }
  }

  none
}

test "it finds the first times that overrun, however long the busy period" (seed: u64) {
  set_time_limit(120s)
  var rng = random.new(seed)
  members = members_with_long_busy_periods(edit rng)
  slow = members[members.size - 1]
  goal = job_goal(slow)
  expect earliest_overrun(members, goal, [:before_request])
    == first_overrun_by_hand(members, goal, slow.task.period)
}
