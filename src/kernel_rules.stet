// The terms that the kernel's claims use. Nothing here is built.
part of kernel

// When the task releases a job, counting from job 0.
spec fn due_time(slot: Slot, job: Int) -> Int { slot.first_release + job * slot.period }

spec fn is_slot_for(slot: Slot, member: Member, phase: Int) -> Bool {
  Member { task, role, delay } = member
  Task { priority, period, deadline, .. } = task
  identical(slot, Slot { role, priority, period, deadline, delay, first_release: phase })
}

spec fn have_same_timetables(a: [Slot], b: [Slot]) -> Bool {
  a.size == b.size and every i in 0..a.size {
    a[i].role == b[i].role
      and a[i].first_release == b[i].first_release
      and a[i].period == b[i].period
      and a[i].delay == b[i].delay
      and a[i].priority == b[i].priority
      and a[i].deadline == b[i].deadline
  }
}

spec fn has_started(slot: Slot, events: Events) -> Bool {
  slot.role.starts_at is none or events.time_of(slot.role.starts_at) is not none
}

// Whether the task belongs to the mode that's now running.
spec fn is_releasing(slot: Slot, events: Events) -> Bool {
  has_started(slot, events) and events.time_of(slot.role.stops_at) is none
}

// The task has released just those jobs that are due up to and including `time`.
spec fn has_released_through(slot: Slot, time: Int) -> Bool {
  has_released_none_after(slot, time) and time < due_time(slot, slot.released)
}

spec fn has_released_none_after(slot: Slot, time: Int) -> Bool {
  slot.released == 0 or (slot.released > 0 and due_time(slot, slot.released - 1) <= time)
}

// A job that's due just now may still be waiting for its timer.
spec fn keeps_its_period(slot: Slot, now: Int, events: Events) -> Bool {
  if is_releasing(slot, events) {
    has_released_none_after(slot, now) and now <= due_time(slot, slot.released)
  } else if events.time_of(slot.role.stops_at) is some(stop) {
    has_released_through(slot, stop)
  } else {
    slot.released == 0
  }
}

pub spec fn Kernel.has_no_release_due(self) -> Bool {
  every slot in @slots {
    if is_releasing(slot, @events) { has_released_through(slot, @now) }
  }
}

spec fn is_set_right(timer: Timer, slots: [Slot], now: Int, events: Events) -> Bool {
  slot = slots.get(timer.owner) else return false
  now <= timer.time == due_time(slot, slot.released) and has_started(slot, events)
}

spec fn timer_count(timers: [Timer], owner: Int) -> Int {
  timers.count(timer => timer.owner == owner)
}

// A task's timer may outlast the event that stops it.
spec fn has_its_timer(timers: [Timer], owner: Int, slot: Slot, events: Events) -> Bool {
  if is_releasing(slot, events) {
    timer_count(timers, owner) == 1
  } else {
    timer_count(timers, owner) <= Int(has_started(slot, events))
  }
}

proof fn first_timer_is_earliest(timers: [Timer]) {
  require is_heap(timers, fires_before)
  claim every timer in timers { timers[0].time <= timer.time }
}

spec fn has_job(slot: Slot) -> Bool { slot.finished < slot.released }

// The task has started each job in its turn, and has run for all of their costs but what's left of
// an unfinished one.
spec fn loses_no_work(slot: Slot) -> Bool {
  0 <= slot.finished <= slot.released
    and slot.history.costs.size == slot.finished + Int(has_job(slot))
    and slot.history.ticks_run + slot.work_left == slot.history.costs.sum()
    and if has_job(slot) { slot.work_left > 0 } else { slot.work_left == 0 }
}

spec fn ready_count(ready: [ReadyJob], owner: Int) -> Int { ready.count(job => job.owner == owner) }

spec fn is_oldest_job(job: ReadyJob, slots: [Slot]) -> Bool {
  slot = slots.get(job.owner) else return false
  job.priority == slot.priority and job.release == due_time(slot, slot.finished)
}

spec fn ticks_run(slots: [Slot]) -> Int { slots.sum(slot => slot.history.ticks_run) }

spec fn are_untouched_below(priority: Int, after: [Slot], before: [Slot]) -> Bool {
  after.size == before.size and every i in 0..after.size {
    after[i].priority >= priority or identical(after[i], before[i])
  }
}

proof fn first_job_is_most_urgent(ready: [ReadyJob]) {
  require is_heap(ready, runs_before)
  claim every job in ready { job.priority <= ready[0].priority }
}

// For each job that was waiting at `start` and still is, every tick since then has gone to a job
// that's at least as urgent. `before` has the slots as they were then.
spec fn Kernel.has_served_since(self, start: Int, before: [Slot]) -> Bool {
  before.size == @slots.size and every i, slot in before {
    @slots[i].released >= slot.released
      and if @slots[i].finished < slot.released {
        ticks_run(@slots) - ticks_run(before) == @now - start and every j, other in before {
          other.priority >= slot.priority or @slots[j].history.ticks_run == other.history.ticks_run
        }
      }
  }
}
