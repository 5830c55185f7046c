import random
import ./controller { Change, Mode, Task, max_ticks }
import ./model { crowded_change, member }
import ./transition

pub fn safe_plan(
  members: List<Member>,
  max_delay: Ticks = max_ticks,
  step: PositiveTicks = 1,
) -> Plan {
  :safe(found) = plan(members, max_delay, :request, step) else panic("the change should be safe")
  found
}

fn delays(found: Plan) -> List<Int> { found.members.map(each_member => each_member.delay) }

test "an incoming task waits until the shared job is out of its way" {
  expect delays(safe_plan(crowded_change())) == [0, 10, 0]
}

test "nothing waits if there's room" {
  members = [member(:outgoing, 3, 10, 2), member(:incoming, 2, 10, 2), member(:shared, 1, 10, 6)]
  expect delays(safe_plan(members)) == [0, 0, 0]
}

test "the more urgent of two incoming tasks gets the spare time" {
  members = [member(:incoming, 3, 10, 3), member(:incoming, 2, 10, 3), member(:outgoing, 1, 10, 6)]
  expect delays(safe_plan(members)) == [0, 9, 0]
}

test "a less urgent task gets the spare time if it can't wait" {
  var members: List<Member> = [
    member(:incoming, 3, 10, 3),
    member(:incoming, 2, 10, 3),
    member(:outgoing, 1, 10, 6),
  ]
  members[1].task.max_delay = 0
  expect delays(safe_plan(members)) == [9, 0, 0]
}

test "a limit on the delay that's one tick too short names the task that would suffer" {
  expect delays(safe_plan(crowded_change(), max_delay: 10)) == [0, 10, 0]
  expect plan(crowded_change(), 9)
    is :unsafe(Hazard { offender: 2, cause: :overrun(Times { request: 0, .. }), .. })

  var members = crowded_change()
  members[1].task.max_delay = 9
  expect plan(members, max_ticks)
    is :unsafe(Hazard { offender: 2, cause: :overrun(Times { request: 0, .. }), .. })
}

test "a mode that doesn't fit alone is blamed" {
  expect plan([member(:outgoing, 2, 10, 5), member(:shared, 1, 10, 6)], max_ticks)
    is :unsafe(Hazard { offender: 1, cause: :overloaded(:old_mode), .. })
  expect plan([member(:shared, 2, 10, 5), member(:incoming, 1, 10, 6)], max_ticks)
    is :unsafe(Hazard { offender: 1, cause: :overloaded(:new_mode), .. })
}

test "the most urgent task that could miss is named, unless a mode doesn't fit" {
  var members: List<Member> = [
    member(:outgoing, 4, 10, 4),
    member(:incoming, 3, 10, 4),
    member(:shared, 2, 10, 3),
    member(:shared, 1, 10, 3),
  ]

  expect plan(members, 0)
    is :unsafe(Hazard { offender: 2, cause: :overrun(Times { request: 0, .. }), .. })

  members.push(member(:incoming, 0, 10, 1))
  expect plan(members, 0) is :unsafe(Hazard { offender: 4, cause: :overloaded(:new_mode), .. })
}

test "a safe plan misses no deadline in the model, whatever the phases and costs" (seed: u64) {
  var rng = random.new(seed)
  found = safe_plan(model.random_members(edit rng, has_ties: rng.chance(0.5)))
  expect not model.some_request_misses(found.members)
  for _ in 0..20 {
    expect not model.random_schedule(edit rng, found.members).0.has_miss()
  }
}

test "one tick off any delay makes the model miss a deadline" (seed: u64) {
  var rng = random.new(seed)
  found = safe_plan(model.random_members(edit rng, has_ties: false))
  for index, each_member in found.members {
    if each_member.delay == 0 { continue }
    var hurried = copy found.members
    hurried[index].delay -= 1
    expect model.some_request_misses(hurried)
  }
}

test "limits on delays are kept, and a change is refused only if they force a miss" (seed: u64) {
  var rng = random.new(seed)
  var members = model.random_members(edit rng, has_ties: false)
  for edit each_member in members { each_member.task.max_delay = rng.below(12) }

  match plan(members, 8) {
    :safe(found) => {
      expect found.members.all(planned => planned.delay <= min(planned.task.max_delay, 8))
      expect not model.some_request_misses(found.members)
    }
    :unsafe(hazard) => {
      :overrun(Times { request, .. }) = hazard.cause else panic("both modes fit")
      expect model.schedules_from_common_start(hazard.members)[request].misses(hazard.offender)
    }
  }
}

test "the bound, worked by hand" {
  // The incoming job is released at 10, and takes 4.
  expect safe_plan(crowded_change()).bound == 14

  // With nothing coming in, it's the time that the leftover jobs take.
  expect safe_plan([member(:outgoing, 2, 10, 4), member(:outgoing, 1, 10, 5)]).bound == 9
}

// Such a mode never works off a backlog, and a search that began with a huge bound once hung on it.
test "a new mode that fills the processor exactly is planned" {
  var members: List<Member> = [
    member(:outgoing, 4, 13, 6),
    member(:incoming, 3, 2, 1),
    member(:outgoing, 2, 17, 7),
    member(:incoming, 1, 2, 1),
  ]

  members[0].task.deadline = 8
  found = safe_plan(members)
  expect not model.some_request_misses(found.members)

  // The 7-tick job has room for four incoming jobs, at 9, 11, 13 and 15, and then ends at 17.
  expect delays(found) == [0, 9, 0, 17] and found.bound == 19
}

test "a leftover job that a full new mode would starve gets to finish first" (seed: u64) {
  var rng = random.new(seed)
  period = rng.between(2, 20)
  cost = rng.between(1, period - 1)
  periods = rng.between(1, 3)
  members = [
    member(:incoming, 3, period, cost),
    member(:incoming, 2, periods * period, periods * (period - cost)),
    member(:outgoing, 1, max_ticks, rng.between(1, 9)),
  ]

  expect plan(members, 0)
    is :unsafe(Hazard { offender: 2, cause: :overrun(Times { request: 0, .. }), .. })

  jobs = model.jobs_of_change(safe_plan(members).members, [0, 0, 0], 0, 300)
  expect model.run(jobs, 300).jobs.any(job => job.owner == 2 and job.work_left == 0)
}

test "no change in the model takes longer than its bound" (seed: u64) {
  var rng = random.new(seed)
  found = safe_plan(model.random_members(edit rng, has_ties: rng.chance(0.5)))
  for request, schedule in model.schedules_from_common_start(found.members) {
    expect schedule.duration(found.members, request) is some(ticks) and ticks <= found.bound
  }

  for _ in 0..20 {
    (schedule, request) = model.random_schedule(edit rng, found.members)
    expect schedule.duration(found.members, request) is some(ticks) and ticks <= found.bound
  }
}

test "the slowest request reaches the bound, unless a first job's response time sets it" (
  seed: u64,
) {
  var rng = random.new(seed)
  found = safe_plan(model.random_members(edit rng, has_ties: false))
  schedule = model.schedules_from_common_start(found.members)[found.slowest.request]
  expect schedule.duration(found.members, found.slowest.request) == found.bound
    or found.bound == first_jobs_done(found.members)
}

// This is why the bound waits for the processor to catch up, and not just for the outgoing jobs.
test "changing back and forth, each time as soon as the bound allows, misses nothing" (seed: u64) {
  var rng = random.new(seed)
  members = model.random_members(edit rng, has_ties: rng.chance(0.5))
  plans = [safe_plan(members), safe_plan(model.reverse_change(members))]
  var requests: List<Int> = [rng.below(model.max_period)]
  for turn in 0..6 { requests.push(requests[turn] + plans[turn % 2].bound) }

  end = requests[6]
  var jobs = List<model.Job>()
  for owner, Member { task, role, .. } in members {
    if role is not :incoming {
      stop = if role is :shared { end } else { requests[0] + 1 }
      jobs.append(model.jobs_at(owner, task, model.every_period(task, 0, stop)))
    }

    for turn in 0..6 {
      planned = plans[turn % 2].members[owner]
      if planned.role is not :incoming { continue }
      releases = model.every_period(task, requests[turn] + planned.delay, requests[turn + 1] + 1)
      jobs.append(model.jobs_at(owner, task, releases))
    }
  }

  expect not model.run(jobs, end).has_miss()
}

// Goes through the modes in this order, and requests each change `slack` after the bound of the one
// before it.
fn tour(modes: [Mode], phases: Map<Text, Int>, first_request: Int, slack: Int) -> model.Schedule {
  var steps = List<model.Step>(), request = first_request
  for turn in 1..modes.size {
    found = safe_plan(transition.members(Change { from: modes[turn - 1], to: modes[turn] }))
    incoming = found.members.filter(planned => planned.role is :incoming)
    steps.push(model.Step {
      request,
      to: modes[turn],
      delays: Map.of(incoming, planned => (planned.task.name, Int(planned.delay))),
    })

    request += found.bound + slack
  }

  end = request + 2 * model.max_period
  model.run(model.jobs_of_tour(model.tasks_of(modes), phases, steps, end), end + model.max_period)
}

test "going on to other modes, each time as soon as the bound allows, misses nothing" (seed: u64) {
  var rng = random.new(seed)
  modes = model.random_modes(edit rng, has_ties: rng.chance(0.5))
  for _ in 0..4 {
    var at = rng.below(modes.size)
    route = List.filled_by(6, _ => {
      at = (at + rng.between(1, modes.size - 1)) % modes.size
      copy modes[at]
    })

    slack = if rng.chance(0.7) { 0 } else { rng.below(model.max_period) }
    phases = Map.of(route[0].tasks, task => {
      (task.name, if rng.chance(0.7) { 0 } else { rng.below(task.period) })
    })

    expect not tour(route, phases, rng.below(model.max_period), slack).has_miss()
  }
}

test "a third mode that's requested before the bound can meet the first mode's leftover work" {
  leftover = Task { name: "leftover", priority: 2, period: 20, cost: 8, deadline: 20 }
  hurried = Task { name: "hurried", priority: 1, period: 20, cost: 2, deadline: 2 }
  route = [
    Mode { name: "a", tasks: [leftover] },
    Mode { name: "b", tasks: [] },
    Mode { name: "c", tasks: [hurried] },
  ]

  phases: Map<Text, Int> = Map.of_pairs([("leftover", 0)])
  expect not tour(route, phases, 0, slack: 0).has_miss()
  expect tour(route, phases, 0, slack: -1).has_miss()
}

test "a trip's bound counts from the trip, and waits for a first job that the change planned" {
  var members: List<Member> = [member(:incoming, 2, 10, 4), member(:outgoing, 1, 10, 6)]
  members[1].task.deadline = 8
  :safe(found) = plan(members, max_ticks, :trip) else panic("the trip should be safe")
  expect delays(found) == [6, 0] and found.bound == 10
}

test "a trip may come in a busy period that starts after the request" {
  // Before the request there's nothing to do, and the two new tasks may be in any phase.
  var members: List<Member> = [member(:passing, 2, 10, 3), member(:passing, 1, 10, 4, delay: 8)]
  expect checked_plan(members, :trip) is Plan { bound: 7, slowest: Times { trip: 0, .. }, .. }
  expect checked_plan(members, :trip).slowest.request == long_ago

  members.push(member(:trip_incoming, 3, 10, 4))
  expect find_offender(members) == (1, :overrun(Times { request: long_ago, trip: 0 }))
}

test "a delay is the first multiple of the timer's step that's safe, and the bound follows it" {
  (step, delay) =
    each((5, 10), (3, 12), (25, 25), (max_ticks - 1, max_ticks - 1), (max_ticks, max_ticks))
  found = safe_plan(crowded_change(), step: step)
  expect delays(found) == [0, delay, 0] and found.bound == delay + 4
}

test "a delay that the timer lengthens can let a later one be shorter" {
  // The outgoing job has 3 ticks to spare. That's room for one of the first task's jobs, or for the
  // second task's.
  members = [member(:incoming, 3, 5, 2), member(:incoming, 2, 10, 2), member(:outgoing, 1, 9, 6)]
  expect delays(safe_plan(members)) == [3, 8, 0]
  expect delays(safe_plan(members, step: 8)) == [8, 0, 0]
}

test "a limit on the delay is rounded down to the timer's step" {
  expect delays(safe_plan(crowded_change(), max_delay: 12, step: 3)) == [0, 12, 0]

  (step, longest) = each((3, 9), (12, 0))
  :unsafe(hazard) = plan(crowded_change(), 11, step: step) else panic("the task has to wait 10")
  expect hazard.offender == 2 and hazard.members[1].delay == longest
}

// Counts each incoming task's delay up a step at a time until the model misses nothing, while those
// after it wait as long as they may. Returns none if even the longest delays miss.
fn model_delays(take members: List<Member>, step: Int) -> List<Int>? {
  for edit one in members {
    while one.role is :incoming and one.delay + step <= one.task.max_delay { one.delay += step }
  }

  if model.some_request_misses(members) { return none }
  for index in 0..members.size {
    members[index].delay = 0
    while model.some_request_misses(members) { members[index].delay += step }
  }

  members.map(one => Int(one.delay))
}

test "with a timer, the delays are the first that the model finds safe" (seed: u64) {
  var rng = random.new(seed)
  var members = model.random_members(edit rng, has_ties: false)
  for edit one in members {
    one.task.max_delay = if rng.chance(0.7) { 40 } else { rng.below(16) }
  }

  step = rng.between(2, 9)

  expected = model_delays(members, step)
  match plan(members, max_ticks, step: step) {
    :safe(found) => {
      expect expected == delays(found)
      for request, schedule in model.schedules_from_common_start(found.members) {
        expect schedule.duration(found.members, request) is some(ticks) and ticks <= found.bound
      }
    }
    :unsafe(_) => expect expected is none
  }
}
