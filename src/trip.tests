import random
import ./analysis
import ./controller { max_ticks }
import ./description
import ./model
import ./planner { Plan }

fn plan_first_change(text: Str) -> Verdicts {
  described = description.parse(text)
  plan(described.changes[0], described.trip, max_ticks)
}

// Returns the delay of each task that this event starts.
fn delays_after(event: transition.Event, members: [Member]) -> Map<Text, Int> {
  started = members.filter(member => member.role.starts_at == event)
  Map.of(started, member => (member.task.name, Int(member.delay)))
}

const hurried_brake = """
  task brake priority 4 period 12 cost 4 max_delay 0
  task pump  priority 3 period 15 cost 5
  task valve priority 2 period 15 cost 4
  task guard priority 1 period 20 cost 5
  mode start pump guard
  mode run   valve guard
  mode stop  brake guard
  change start run
  """

test "a change waits longer than it would alone, to leave room for a trip" {
  (trip_line, delay) = each(("", 0), ("trip stop", 6))
  :safe(found) = plan_first_change("{hurried_brake}\n{trip_line}").change else panic("it's safe")
  expect delays_after(:request, found.members) == Map.of_pairs([("valve", delay)])
}

test "nothing interrupts a change into the trip's mode" {
  expect plan_first_change("{hurried_brake}\ntrip run") == plan_first_change(hurried_brake)
}

test "an unsafe trip is judged with the longest delays, and not the change's printed ones" {
  // With the printed delay, `valve` could miss too.
  verdicts = plan_first_change(
    hurried_brake.replace(
      "mode stop  brake",
      """
        task lamp priority 0 period 60 cost 1 deadline 10 max_delay 0
        mode stop lamp brake
        """,
    ) + "\ntrip stop"
  )

  expect verdicts.change == plan_first_change(hurried_brake).change
  some(:unsafe(hazard)) = verdicts.trip else panic("the lamp can't wait")
  expect hazard.members[hazard.offender].task.name == "lamp"
  expect delays_after(:request, hazard.members) == Map.of_pairs([("valve", max_ticks)])
}

// Returns modes for a change and its trip. Some tasks can't wait long, and the trip may go back to
// the first mode.
fn random_trip(edit rng: random.Rng, has_ties: Bool) -> (Change, Mode) {
  var modes = model.random_modes(edit rng, has_ties), limits = Map<Text, Int>()
  for edit mode in modes {
    for edit task in mode.tasks {
      limit = if rng.chance(0.7) { 2 * model.max_period } else { rng.below(12) }
      task.max_delay = limits.get_or_insert(task.name, limit)
    }
  }

  (Change { from: modes[0], to: modes[1] }, modes[if rng.chance(0.2) { 0 } else { 2 }])
}

// The model is only given the modes and the printed delays, so this tests the roles too.
test "a safe trip misses nothing, and nor does a change that's requested at its bound" (seed: u64) {
  var rng = random.new(seed)
  (change, stop) = random_trip(edit rng, has_ties: rng.chance(0.5))
  step = each(1, rng.between(2, 9))
  Verdicts { change: :safe(first), trip: some(:safe(both)) } =
    plan(change, stop, max_ticks, step) else return
  next = plan(Change { from: stop, to: change.to }, none, max_ticks, step).change

  for _ in 0..60 {
    is_together = rng.chance(0.6)
    phases = Map.of(change.from.tasks, task => {
      (task.name, if is_together { 0 } else { rng.below(task.period) })
    })

    request = rng.below(rng.between(1, model.max_period))
    trip = request + rng.below(rng.between(1, 3 * model.max_period))
    var steps: List<model.Step> = [
      model.Step { request, to: change.to, delays: delays_after(:request, first.members) },
      model.Step { request: trip, to: stop, delays: delays_after(:trip, both.members) },
    ]

    if next is :safe(found) and rng.chance(0.5) {
      delays = delays_after(:request, found.members)
      steps.push(model.Step { request: trip + both.bound, to: change.to, delays })
    }

    end = trip + both.bound + 2 * model.max_period
    jobs = model.jobs_of_tour(model.tasks_of([change.from, change.to, stop]), phases, steps, end)
    expect not model.run(jobs, end + model.max_period).has_miss()
  }
}

test "a safe trip is over within its bound, which the slowest times reach" (seed: u64) {
  var rng = random.new(seed)
  (change, stop) = random_trip(edit rng, has_ties: rng.chance(0.5))
  step = each(1, rng.between(2, 9))
  some(:safe(Plan { members, bound, slowest, .. })) =
    plan(change, stop, max_ticks, step).trip else return
  for (request, trip) in model.times_from_common_start(members) {
    schedule = model.trip_from_common_start(members, request, trip)
    expect schedule.duration(members, trip, :trip) is some(ticks) and ticks <= bound
  }

  is_set_by_first_job = members.any(
    member => member.role is :incoming | :trip_incoming
      and analysis.response_time(members, member.task, :trip_mode) == bound - member.delay
  )
  if members.is_empty() or is_set_by_first_job or slowest.onset() is :after_request { return }
  schedule = model.trip_from_common_start(members, slowest.request, slowest.trip)
  expect schedule.duration(members, slowest.trip, :trip) == bound
}

// The analysis asks for more where tasks tie, so here the trip starts no task of the first mode.
test "a trip is refused, or a delay is kept, only if the model would miss otherwise" (seed: u64) {
  var rng = random.new(seed)
  (change, drawn) = random_trip(edit rng, has_ties: false)
  stop = Mode {
    name: "stop",
    tasks: drawn.tasks.filter(task => change.to.tasks.has(task) or not change.from.tasks.has(task)),
  }

  step = each(1, rng.between(2, 9))
  verdicts = plan(change, stop, max_ticks, step)
  verdict = verdicts.trip else return
  match verdict {
    :safe(both) => for index, member in both.members {
      expect member.delay <= member.task.max_delay and member.delay % step == 0
      if member.delay == 0 { continue }

      // It wouldn't help if all of the tasks after this one waited as long as they may.
      var hurried = with_longest_delays(both.members, from: index + 1, step)
      hurried[index].delay -= step
      expect model.some_trip_misses(hurried)
    }
    :unsafe(hazard) => {
      expect verdicts.change == planner.plan(transition.members(change), max_ticks, :request, step)

      // The task that's blamed misses even though every task waits as long as it may.
      expect hazard.members == with_longest_delays(hazard.members, from: 0, step)
      :overrun(times) = hazard.cause else panic("each mode fits")
      schedule = match times.onset() {
        :before_request => model.trip_from_common_start(hazard.members, times.request, times.trip)
        :after_request => model.trip_from_new_mode(hazard.members, times.trip)
      }

      expect schedule.misses(hazard.offender)
    }
  }
}

fn with_longest_delays(take members: List<Member>, from: Size, step: Int) -> List<Member> {
  for edit member in members[from..] {
    if member.role.starts_at is not none { member.delay = member.task.max_delay / step * step }
  }

  members
}

// A range of requests overstates the leftover work, and this new mode would never work it off.
test "a trip out of a mode that fills the processor exactly is planned" {
  verdicts = plan_first_change("""
    task fast  priority 5 period 4  cost 1
    task left  priority 4 period 2  cost 1
    task right priority 3 period 2  cost 1
    task slow  priority 6 period 40 cost 2
    task log   priority 2 period 40 cost 9
    task brake priority 1 period 40 cost 3
    mode start slow fast log
    mode run   left right
    mode stop  brake
    trip stop
    """)

  some(:safe(both)) = verdicts.trip else panic("the trip should be safe")
  expect not model.some_trip_misses(both.members)
}
