// A slow and obvious model of the controller, for tests to compare with. It lists every job, and
// then runs the processor one tick at a time. It calls none of the program's functions.
import random
import ./controller { Mode, Task }
import ./transition { Event, Member, Role }

// The longest period in a random change.
pub const max_period = 24

pub data Job {
  owner: Int,  // The index of its task.
  priority: Int,
  release: Int,
  due: Int,
  work_left: Int,
  finish: Int? = none,
}

// The jobs that were released before `end`, and what had become of them by then.
pub data Schedule { jobs: List<Job>, end: Int }

pub fn member(role: Role, priority: Int, period: Int, cost: Int, delay: Int = 0) -> Member {
  task = Task { name: "{role}{priority}", priority, period, cost, deadline: period }
  Member { task, role, delay }
}

// The shared job has 4 ticks to spare, and both of the others want 4.
pub fn crowded_change() -> List<Member> {
  [member(:outgoing, 3, 10, 4), member(:incoming, 2, 10, 4), member(:shared, 1, 10, 6)]
}

// Returns a task's jobs at the given times, each taking its whole cost.
pub fn jobs_at(owner: Int, task: Task, releases: [Int]) -> List<Job> {
  releases.map(release => Job {
    owner,
    priority: task.priority,
    release,
    due: release + task.deadline,
    work_left: task.cost,
  })
}

pub fn every_period(task: Task, from: Int, before: Int) -> List<Int> {
  var times = List<Int>(), time = from
  while time < before {
    times.push(time)
    time += task.period
  }

  times
}

// Lists the jobs of a change. Each old task releases its first job at its phase.
pub fn jobs_of_change(members: [Member], phases: [Int], request: Int, end: Int) -> List<Job> {
  jobs_of_trip(members, phases, request, trip: end, end)
}

// Lists the jobs of a change that's interrupted by a trip.
pub fn jobs_of_trip(
  members: [Member],
  phases: [Int],
  request: Int,
  trip: Int,
  end: Int,
) -> List<Job> {
  var jobs = List<Job>()
  for owner, Member { task, role, delay } in members {
    releases = match role {
      :outgoing => every_period(task, phases[owner], request + 1)
      :shared => every_period(task, phases[owner], end)
      :incoming => every_period(task, request + delay, end)
      :trip_outgoing => every_period(task, phases[owner], trip + 1)
      :passing => every_period(task, request + delay, trip + 1)
      :trip_incoming => every_period(task, trip + delay, end)
    }

    jobs.append(jobs_at(owner, task, releases))
  }

  jobs
}

// Gives each tick to the most urgent job, and among equals to the one that has waited longest.
pub fn run(take jobs: List<Job>, end: Int) -> Schedule {
  jobs.sort_by(job => (-job.priority, job.release, job.owner))
  for now in 0..end {
    running = jobs.find_where(job => job.release <= now and job.work_left > 0) else continue
    jobs[running].work_left -= 1
    if jobs[running].work_left == 0 { jobs[running].finish = now + 1 }
  }

  Schedule { jobs, end }
}

fn Schedule.is_late(self, job: Job) -> Bool { (job.finish else @end + 1) > job.due }

pub fn Schedule.misses(self, owner: Int) -> Bool {
  @jobs.any(job => job.owner == owner and @is_late(job))
}

pub fn Schedule.has_miss(self) -> Bool { @jobs.any(job => @is_late(job)) }

// Returns how long after the last event, which came at `time`, the change was over. It's none if
// the change wasn't over when the schedule ended.
pub fn Schedule.duration(self, members: [Member], time: Int, last_event: Event = :request) -> Int? {
  started: Role = if last_event is :request { :incoming } else { :trip_incoming }
  var over = time
  while @jobs.any(job => {
    // A job that's released in the very tick of the event comes before it, unless it starts the
    // task.
    is_released = job.release < over or (job.release == time and members[job.owner].role != started)
    is_released and (job.finish is none or (job.finish is some(finish) and finish > over))
  }) {
    over += 1
    if over > @end { return none }
  }

  for owner, each_member in members {
    if each_member.role is not :incoming | :trip_incoming { continue }
    first_job = try @jobs.filter(job => job.owner == owner).min_by(job => job.release)
    over = max(over, try first_job.finish)
  }

  over - time
}

// Starts the old tasks together, and returns a schedule for a request at each tick from then on,
// until they must all have finished their first jobs.
pub fn schedules_from_common_start(members: [Member]) -> List<Schedule> {
  phases = List.filled(members.size, 0)
  List.filled_by(max_period, request => {
    end = end_after(members, request)
    run(jobs_of_change(members, phases, request, end), end)
  })
}

// Whether a deadline is missed for any request, if the old tasks start together.
pub fn some_request_misses(members: [Member]) -> Bool {
  schedules_from_common_start(members).any(schedule => schedule.has_miss())
}

// Returns a schedule with random phases in which some jobs finish early, and its request.
pub fn random_schedule(edit rng: random.Rng, members: [Member]) -> (Schedule, Int) {
  phases = members.map(each_member => rng.below(each_member.task.period))
  request = rng.below(3 * max_period)
  end = end_after(members, request)
  var jobs = jobs_of_change(members, phases, request, end)
  for edit job in jobs {
    if rng.chance(0.1) { job.work_left = rng.between(1, job.work_left) }
  }

  (run(jobs, end), request)
}

// Returns each request and trip that could come while the processor is still busy, if the old tasks
// start together.
pub fn times_from_common_start(members: [Member]) -> List<(Int, Int)> {
  waits = members.filter(each_member => each_member.role is :incoming | :passing)
  longest_wait = waits.map(each_member => each_member.delay).max() else 0
  var times = List<(Int, Int)>()
  for request in 0..max_period {
    for trip in request..request + longest_wait + max_period { times.push((request, trip)) }
  }

  times
}

pub fn trip_from_common_start(members: [Member], request: Int, trip: Int) -> Schedule {
  end = end_after(members, trip)
  run(jobs_of_trip(members, List.filled(members.size, 0), request, trip, end), end)
}

// Starts the new mode's tasks together, as if the change were long over, and then trips.
pub fn trip_from_new_mode(members: [Member], trip: Int) -> Schedule {
  at_once = members.map(each_member => Member {
    ..each_member,
    delay: if each_member.role is :trip_incoming { each_member.delay } else { 0 },
  })

  // The outgoing tasks' first jobs would come after the request, so they have none.
  phases = members.map(each_member => Int(each_member.role is :outgoing))
  end = end_after(at_once, trip)
  run(jobs_of_trip(at_once, phases, 0, trip, end), end)
}

// Whether a deadline is missed for any trip, if the old tasks start together or the new ones do.
pub fn some_trip_misses(members: [Member]) -> Bool {
  (any trip in 0..max_period { trip_from_new_mode(members, trip).has_miss() })
    or times_from_common_start(members)
      .any(((request, trip)) => trip_from_common_start(members, request, trip).has_miss())
}

// Returns a time by which every incoming task has been running for a while.
fn end_after(members: [Member], request: Int) -> Int {
  request + (members.map(each_member => each_member.delay).max() else 0) + 2 * max_period
}

pub fn random_task(edit rng: random.Rng, name: Str, priority: Int) -> Task {
  period = rng.between(2, max_period)
  cost = rng.between(1, period / 2)
  deadline = if rng.chance(0.7) { period } else { rng.between(cost, period) }
  Task { name, priority, period, cost, deadline }
}

// Whether the tasks meet their deadlines when they start together, which is their worst case. Any
// that tie have to fit in either order.
pub fn fit_alone(tasks: [Task]) -> Bool {
  for late, task in tasks {
    var jobs = jobs_at(late, Task { ..task, priority: 0 }, [0])
    for owner, other in tasks {
      if owner != late and other.priority >= task.priority {
        jobs.append(
          jobs_at(owner, Task { ..other, priority: 1 }, every_period(other, 0, max_period))
        )
      }
    }

    if run(jobs, max_period).misses(late) { return false }
  }

  true
}

// A change that has no trip has only three of the roles.
pub fn random_role(edit rng: random.Rng, last_event: Event = :request) -> Role {
  roles: List<Role> = if last_event is :request {
    [:outgoing, :shared, :incoming]
  } else {
    Role.all
  }

  roles[rng.below(roles.size)]
}

// Returns tasks that aren't made to fit, and that often tie, with priorities below `priorities`.
pub fn unfitted_members(
  edit rng: random.Rng,
  count: Int,
  priorities: Int,
  last_event: Event = :request,
) -> List<Member> {
  List.filled_by(count, index => Member {
    task: random_task(edit rng, "task{index}", priority: rng.below(priorities)),
    role: random_role(edit rng, last_event),
  })
}

// Returns a change, or a change and its trip, whose modes each fit alone, though often only just.
// No task is there twice.
pub fn random_members(
  edit rng: random.Rng,
  has_ties: Bool,
  last_event: Event = :request,
) -> List<Member> {
  mode_count = if last_event is :request { 2 } else { 3 }
  var members = List<Member>(), priority = 100
  for index in 0..rng.between(mode_count, 14) {
    if not has_ties or rng.chance(0.6) { priority -= 1 }
    role = random_role(edit rng, last_event)
    members.push(Member { task: random_task(edit rng, "task{index}", priority), role })
    modes = [
      members.filter(one => one.role is :outgoing | :shared | :trip_outgoing),
      members.filter(one => one.role is not :outgoing | :trip_incoming),
      members.filter(one => one.role is :shared | :incoming | :trip_incoming),
    ]

    if not modes[..mode_count].all(mode => fit_alone(mode.map(one => one.task))) {
      _ = members.pop()
    }
  }

  members
}

// Returns three or four modes that each fit alone, though often only just. They draw on the same
// few tasks, so a task may stay for several modes, or leave and come back.
pub fn random_modes(edit rng: random.Rng, has_ties: Bool) -> List<Mode> {
  var tasks = List<Task>(), priority = 100
  for index in 0..rng.between(3, 10) {
    if not has_ties or rng.chance(0.5) { priority -= 1 }
    tasks.push(random_task(edit rng, "task{index}", priority))
  }

  List.filled_by(rng.between(3, 4), index => {
    var chosen = List<Task>()
    rng.shuffle(edit tasks)
    for task in tasks {
      if rng.chance(0.8) and fit_alone(chosen + [task]) { chosen.push(task) }
    }

    Mode { name: "mode{index}", tasks: chosen }
  })
}

// Returns each task that's in any of the modes, once.
pub fn tasks_of(modes: [Mode]) -> List<Task> {
  var tasks = List<Task>()
  for mode in modes {
    for task in mode.tasks { _ = tasks.push_unique(task) }
  }

  tasks
}

// A request for another mode, and the delay of each task that it brings in.
pub data Step { request: Int, to: Mode, delays: Map<Text, Int> }

// Lists the jobs of a controller that takes these steps. `phases` has the first release of each
// task in the mode that it starts in.
pub fn jobs_of_tour(tasks: [Task], phases: Map<Text, Int>, steps: [Step], end: Int) -> List<Job> {
  var jobs = List<Job>()
  for owner, task in tasks {
    // When the task's present stay began, or none while it's not in the mode that's running.
    var since: Int? = phases.get(task.name)
    for step in steps {
      if step.to.tasks.has(task) {
        if since is none { since = step.request + step.delays[task.name] }
      } else if since.take() is some(start) {
        jobs.append(jobs_at(owner, task, every_period(task, start, step.request + 1)))
      }
    }

    if since is some(start) {
      jobs.append(jobs_at(owner, task, every_period(task, start, end)))
    }
  }

  jobs
}

pub fn with_random_delays(edit rng: random.Rng, take members: List<Member>) -> List<Member> {
  for edit each_member in members {
    if each_member.role is :incoming | :passing | :trip_incoming {
      each_member.delay = rng.below(rng.between(1, max_period))
    }
  }

  members
}

pub fn reverse_change(members: [Member]) -> List<Member> {
  members.map(each_member => Member {
    task: each_member.task,
    role: match each_member.role {
      :outgoing => :incoming
      :incoming => :outgoing
      else => each_member.role
    },
  })
}
