import random
import ./model { member }

fn Kernel.run_at_full_cost(edit self, members: [Member], end: Int) {
  @run_until(end, (owner, _) => members[owner].task.cost)
}

// Starts the old tasks together, requests the change, and runs up to `end`.
fn after_change(members: [Member], request: Int, end: Int) -> Kernel {
  var kernel = Kernel(members, List.filled(members.size, 0))
  kernel.run_at_full_cost(members, request)
  kernel.signal(:request)
  kernel.run_at_full_cost(members, end)
  kernel
}

test "a shared task keeps its release times, whenever the request comes" {
  members = [
    member(:incoming, 3, 5, 1, delay: 2),
    member(:outgoing, 2, 4, 1),
    member(:shared, 1, 7, 2),
  ]
  var kernel = Kernel(members, [0, 0, 3]), releases = List<Int>()
  for end in [each(0..20), 30] {
    kernel.run_until(end, (owner, release) => {
      if owner == 2 { releases.push(release) }
      members[owner].task.cost
    })

    if end < 30 { kernel.signal(:request) }
  }

  expect releases == [3, 10, 17, 24]
}

test "an outgoing job finishes, even after it's preempted, and no other follows it" {
  members = [member(:incoming, 2, 20, 3), member(:outgoing, 1, 10, 4)]
  kernel = after_change(members, 1, 50)
  expect kernel.slots[1] is Slot { released: 1, finished: 1, first_finish: some(7), .. }
  expect kernel.change_duration() == 6
}

test "an outgoing job that's due in the tick of the request is still released" {
  members = [member(:outgoing, 1, 10, 4)]
  expect after_change(members, 9, 50).slots[0].released == 1
  expect after_change(members, 10, 50).slots[0].released == 2
}

test "a trip stops one waiting task for good, and leaves the one that it keeps to start as planned" {
  members = [member(:passing, 2, 10, 1, delay: 5), member(:incoming, 1, 10, 1, delay: 7)]
  (trip, passing_jobs) = each((2, 0), (6, 0), (7, 1))
  var kernel = after_change(members, 2, trip)
  kernel.signal(:trip)
  kernel.run_at_full_cost(members, 30)
  expect kernel.slots[0].released == passing_jobs and kernel.slots[0].finished == passing_jobs
  expect kernel.slots[1] is Slot { first_release: 9, released: 3, .. }
}

test "a job that ends on its deadline is on time, and one tick later it's late" {
  for (cost, is_late) in [(4, false), (5, true)] {
    members = [member(:incoming, 2, 20, cost), member(:outgoing, 1, 10, 6)]
    expect not after_change(members, 0, 9).has_missed(1)
    expect after_change(members, 0, each(10, 11, 50)).has_missed(1) == is_late
  }
}

test "after any number of ticks, the kernel is where the model is" (seed: u64) {
  var rng = random.new(seed)
  request = rng.below(40)
  expect_same_as_model(edit rng, request, trip: none)
}

test "after a trip and any number of ticks, the kernel is where the model is" (seed: u64) {
  var rng = random.new(seed)
  request = rng.below(30)
  trip = request + rng.below(rng.between(1, 30))
  expect_same_as_model(edit rng, request, trip)
}

// Runs random tasks through these events, and on for a while. The tasks aren't made to fit, so that
// late jobs pile up too.
fn expect_same_as_model(edit rng: random.Rng, request: Int, trip: Int?) {
  last_event: Event = if trip is none { :request } else { :trip }
  tasks = model.unfitted_members(edit rng, count: rng.between(1, 6), priorities: 4, last_event)
  members = model.with_random_delays(edit rng, tasks)
  phases = members.map(each_member => rng.below(each_member.task.period))
  end = (trip else request) + rng.below(60)

  var kernel = Kernel(members, phases)
  kernel.run_at_varied_cost(members, request)
  kernel.signal(:request)
  if trip is some(time) {
    kernel.run_at_varied_cost(members, time)
    kernel.signal(:trip)
  }

  kernel.run_at_varied_cost(members, end)

  var jobs = model.jobs_of_trip(members, phases, request, trip else end, end + 1)
  for edit job in jobs { job.work_left = varied_cost(members[job.owner], job.release) }
  schedule = model.run(jobs, end)

  expect kernel.change_duration() == schedule.duration(members, trip else request, last_event)
  expect_same_jobs(kernel, schedule)
}

fn expect_same_jobs(kernel: Kernel, schedule: model.Schedule) {
  for owner, slot in kernel.slots {
    own_jobs = schedule.jobs.filter(job => job.owner == owner)
    expect List.filled_by(slot.released, job => slot.release_time(job))
      == own_jobs.map(job => job.release)
    expect slot.finished == own_jobs.count(job => job.work_left == 0)
    expect slot.work_left == (own_jobs.first_where(job => job.work_left > 0)?.work_left else 0)
    expect kernel.has_missed(owner) == schedule.misses(owner)
  }
}

fn Kernel.run_at_varied_cost(edit self, members: [Member], end: Int) {
  @run_until(end, (owner, release) => varied_cost(members[owner], release))
}

fn varied_cost(owner: Member, release: Int) -> PositiveTicks { 1 + release % owner.task.cost }
