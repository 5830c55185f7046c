// A simulated kernel: one processor, fixed priorities and preemption. It jumps from one event to
// the next, so its speed depends on the number of jobs and not on the number of ticks.
//
// It shares no arithmetic with the analysis, so that each can catch the other's mistakes.
part kernel_rules

import ./controller { PositiveTicks, Task, Ticks }
import ./transition { Event, Member, Role }

// One task's control block. Its jobs run in order, so two counts describe its whole queue.
data Slot {
  role: Role,
  priority: Int,
  period: PositiveTicks,
  deadline: Int,
  delay: Ticks,
  first_release: Int,  // If an event starts the task, this is set when it comes.
  released: Int = 0,
  finished: Int = 0,
  work_left: Int = 0,  // of the oldest unfinished job
  first_finish: Int? = none,
  has_finished_late: Bool = false,
  history: ProofOnly<History> = proof_only(History { costs: [], ticks_run: 0 }),
}

// The cost of each job that the task has started, and the processor time that it has been given.
spec data History { costs: List<Int>, ticks_run: Int }

fn Slot.release_time(self, job: Int) -> Int { @first_release + job * @period }

fn Slot.start_job(edit self, cost: PositiveTicks) {
  @work_left = cost
  @history = proof_only(History { ..@history, costs: @history.costs + [cost] })
}

fn Slot.run_for(edit self, ticks: Int) {
  @work_left -= ticks
  @history = proof_only(History { ..@history, ticks_run: @history.ticks_run + ticks })
}

// A task's next release.
data Timer { time: Int, owner: Size }

fn fires_before(a: Timer, b: Timer) -> Bool { a.time < b.time }

// A task's oldest unfinished job.
data ReadyJob { priority: Int, release: Int, owner: Size }

// Among equal priorities, the job that has waited longest runs.
fn runs_before(a: ReadyJob, b: ReadyJob) -> Bool {
  (b.priority, a.release, a.owner) < (a.priority, b.release, b.owner)
}

// When each event came, if it has.
data Events { request: Int? = none, trip: Int? = none }

// There's no time for an event that hasn't come, or that a role doesn't have.
fn Events.time_of(self, event: Event?) -> Int? {
  match event {
    none => none
    some(:request) => @request
    some(:trip) => @trip
  }
}

pub type Kernel {
  slots: List<Slot>,
  timers: Heap<Timer> = Heap(),
  ready: Heap<ReadyJob> = Heap(),
  now: Int = 0,
  events: Events = Events {},
  caught_up_at: Int? = none,  // The first time, from the last event on, that no job was ready.
}
  claim @events.trip is none or @events.request is not none

  // No release is skipped or made early, whether before, at or after the request or the trip.
  claim every slot in @slots { keeps_its_period(slot, @now, @events) }

  // No job is dropped or cut short. It's in the ready queue until it has run for its whole cost.
  claim every slot in @slots { loses_no_work(slot) }
  claim every owner, slot in @slots { ready_count(@ready.items(), owner) == Int(has_job(slot)) }
  claim every job in @ready.items() { is_oldest_job(job, @slots) }
  claim is_heap(@ready.items(), runs_before)

  // Each task that's releasing jobs has one timer, which is set for its next release.
  claim is_heap(@timers.items(), fires_before)
  claim every timer in @timers.items() { is_set_right(timer, @slots, @now, @events) }
  claim every owner, slot in @slots { has_its_timer(@timers.items(), owner, slot, @events) }

// Starts the old mode. Each of its tasks releases its first job at its phase.
pub fn Kernel.new(members: [Member], phases: [Int]) -> Kernel {
  require phases.size == members.size, phases.all(phase => phase >= 0)
  claim result.now == 0 and result.events == Events {} and result.slots.size == members.size
  claim every owner, member in members { is_slot_for(result.slots[owner], member, phases[owner]) }

  var slots = List<Slot>(), timers = Heap<Timer>()
  for owner, Member { task, role, delay } in members {
    invariant slots.size == owner
    invariant every timer in timers.items() { is_set_right(timer, slots, 0, Events {}) }
    invariant every i, slot in slots { has_its_timer(timers.items(), i, slot, Events {}) }

    Task { priority, period, deadline, .. } = task
    slots.push(Slot { role, priority, period, deadline, delay, first_release: phases[owner] })

    if role.starts_at is none {
      timers.push(Timer { time: phases[owner], owner }, fires_before)
    }
  }

  Kernel { slots, timers }
}

// Runs up to `end`, and releases the jobs that are due just then. `cost_of` is given a task's index
// and a job's release time, and says how long that job runs.
pub fn Kernel.run_until(edit self, end: Int, cost_of: fn(Size, Int) -> PositiveTicks) {
  require end >= @now
  claim @now == end and @events == old @events

  // Every task has made all of its releases up to `end`, on the timetable that it had before.
  claim have_same_timetables(@slots, old @slots)
  claim @has_no_release_due()

  // If a job has waited all this time, the processor was never idle and ran no less urgent one.
  claim @has_served_since(old @now, old @slots)

  loop {
    // Each stretch between two timers adds to what has been served.
    invariant old @now <= @now and @has_served_since(old @now, old @slots)

    while @timers.peek() is some(timer) and timer.time == @now { @fire(timer.owner, cost_of) }

    // No timer is due before the first, so running up to that one skips no release.
    proof first_timer_is_earliest(@timers.items())
    if @now == end { return }
    @run_jobs(min(@timers.peek()?.time else end, end), cost_of)
  }
}

// Requests the change, or trips it. The timers of the tasks that this stops are left to lapse when
// they next fire.
pub fn Kernel.signal(edit self, event: Event) {
  require @events.trip is none, (@events.request is none) == (event is :request)
  proved require @has_no_release_due()  // Or a last job that's due just now would be lost.

  // It doesn't touch the tasks that it doesn't start: their release times, timers or jobs.
  claim @slots.size == (old @slots).size
  claim every owner, slot in old @slots {
    if slot.role.starts_at != event { @slots[owner] == slot }
  }

  claim every timer in (old @timers).items() { @timers.items().has(timer) }
  claim identical(@ready, old @ready) and @now == old @now

  // The first release of each task that it starts is that task's delay from now.
  claim every each_event: Event {
    @events.time_of(each_event)
      == if each_event == event { @now } else { (old @events).time_of(each_event) }
  }

  claim every owner, slot in old @slots {
    if slot.role.starts_at == event {
      @slots[owner] == Slot { ..slot, first_release: @now + slot.delay }
    }
  }

  match event {
    :request => @events.request = @now
    :trip => @events.trip = @now
  }

  @caught_up_at = if @ready.is_empty() { @now } else { none }
  for owner, edit slot in @slots {
    invariant is_heap(@timers.items(), fires_before)
    invariant every timer in @timers.items() { is_set_right(timer, @slots, @now, @events) }
    invariant every timer in @timers.items() {
      timer.owner < owner or (old @slots)[timer.owner].role.starts_at != event
    }

    invariant every i in 0..@slots.size {
      timer_count(@timers.items(), i)
        == timer_count((old @timers).items(), i)
          + Int(i < owner and (old @slots)[i].role.starts_at == event)
    }

    if slot.role.starts_at == event {
      slot.first_release = @now + slot.delay
      @timers.push(Timer { time: slot.first_release, owner }, fires_before)
    }
  }
}

// Whether any job of this task has passed its deadline unfinished.
pub fn Kernel.has_missed(self, owner: Size) -> Bool {
  slot = @slots[owner]
  is_overdue =
    slot.finished < slot.released and slot.release_time(slot.finished) + slot.deadline <= @now
  slot.has_finished_late or is_overdue
}

// Returns how long the change took from its request, or from its trip if it had one, or none if it
// isn't over.
pub fn Kernel.change_duration(self) -> Int? {
  var over_at = try @caught_up_at
  for slot in @slots {
    if slot.role.starts_and_stays() { over_at = max(over_at, try slot.first_finish) }
  }

  over_at - (@events.trip else try @events.request)
}

// Handles the first timer, which is this task's.
fn Kernel.fire(edit self, owner: Size, cost_of: fn(Size, Int) -> PositiveTicks) {
  proved require @timers.size > 0 and @timers.items()[0] == Timer { time: @now, owner }
  claim @now == old @now and @events == old @events
  claim have_same_timetables(@slots, old @slots)
  claim ticks_run(@slots) == ticks_run(old @slots)
  claim every i, slot in old @slots {
    @slots[i].finished == slot.finished and @slots[i].history.ticks_run == slot.history.ticks_run
  }

  edit slot = @slots[owner]
  if @events.time_of(slot.role.stops_at) is not none {
    @timers.pop(fires_before)
    return
  }

  if slot.release_time(slot.released) != @now { panic("a job was released off its period") }

  if slot.finished == slot.released {
    slot.start_job(cost_of(owner, @now))
    @ready.push(ReadyJob { priority: slot.priority, release: @now, owner }, runs_before)
  }

  slot.released += 1
  @timers.replace_first(Timer { time: slot.release_time(slot.released), owner }, fires_before)
}

// Gives the processor to the ready jobs up to `end`.
fn Kernel.run_jobs(edit self, end: Int, cost_of: fn(Size, Int) -> PositiveTicks) {
  proved require end >= @now, every timer in @timers.items() { end <= timer.time }
  claim @now == end and @events == old @events
  claim have_same_timetables(@slots, old @slots)
  claim every i, slot in old @slots { @slots[i].finished >= slot.finished }

  // The processor is never idle while a job waits, and never runs a less urgent one in its place.
  claim ticks_run(@slots) - ticks_run(old @slots) <= end - old @now
  claim every waiting in @slots {
    if has_job(waiting) {
      ticks_run(@slots) - ticks_run(old @slots) == end - old @now
        and are_untouched_below(waiting.priority, @slots, old @slots)
    }
  }

  while @ready.peek() is some(job) {
    invariant old @now <= @now <= end and @events == old @events
    invariant identical(@timers, old @timers) and have_same_timetables(@slots, old @slots)
    invariant ticks_run(@slots) - ticks_run(old @slots) == @now - old @now
    invariant every waiting in @slots {
      if has_job(waiting) { are_untouched_below(waiting.priority, @slots, old @slots) }
    }

    proof first_job_is_most_urgent(@ready.items())
    prove every i in 0..@slots.size {
      if has_job(@slots[i]) { @slots[i].priority <= job.priority }
    }

    edit slot = @slots[job.owner]
    if slot.work_left > end - @now {
      slot.run_for(end - @now)
      break
    }

    @finish(job, cost_of)
  }

  @now = end
}

// Runs the first ready job to its end. A late job isn't dropped, so its task may have another one
// waiting.
fn Kernel.finish(edit self, job: ReadyJob, cost_of: fn(Size, Int) -> PositiveTicks) {
  proved require @ready.size > 0 and @ready.items()[0] == job
  proved require every timer in @timers.items() { @now + @slots[job.owner].work_left <= timer.time }
  claim @now == old @now + (old @slots)[job.owner].work_left
  claim @events == old @events and identical(@timers, old @timers)
  claim have_same_timetables(@slots, old @slots)
  claim ticks_run(@slots) - ticks_run(old @slots) == @now - old @now
  claim every i in 0..@slots.size { i == job.owner or identical(@slots[i], (old @slots)[i]) }

  prove every other in @ready.items()[1..] { other.owner != job.owner }
  edit slot = @slots[job.owner]
  prove has_job(slot) and loses_no_work(slot)
  @now += slot.work_left
  slot.run_for(slot.work_left)
  if @now > job.release + slot.deadline { slot.has_finished_late = true }
  if slot.finished == 0 { slot.first_finish = @now }
  slot.finished += 1

  if slot.finished < slot.released {
    release = slot.release_time(slot.finished)
    slot.start_job(cost_of(job.owner, release))
    @ready.replace_first(ReadyJob { ..job, release }, runs_before)
  } else {
    @ready.pop(runs_before)
  }

  // These steps keep the proof of the type's claims short.
  prove loses_no_work(@slots[job.owner])
  prove every each_slot in @slots { loses_no_work(each_slot) }
  prove every other in @ready.items() { is_oldest_job(other, @slots) }
  prove every owner, each_slot in @slots {
    ready_count(@ready.items(), owner) == Int(has_job(each_slot))
  }

  if @ready.is_empty() and @events.request is not none and @caught_up_at is none {
    @caught_up_at = @now
  }
}
