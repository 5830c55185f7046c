// The search for the bound, which is the later of catching up and finishing the first jobs.
part of planner

// Returns how long the processor can stay busy after the last event, and times that take so long.
fn longest_catch_up(members: [Member], last_event: Event) -> (Int, Times) {
  claim catches_up_within(members, last_event, result.0)
  claim result.0 >= 1 and not catches_up_within(members, last_event, result.0 - 1)

  // In a safe change, the least urgent task's delay and deadline already set a limit.
  var ticks = 1
  raise_past_objections(edit ticks, 2 * max_ticks, (tried, only) => {
    objection(members, catch_up_goal(last_event, tried), Onset.all, only)
  })

  slowest = analysis.earliest_overrun(members, catch_up_goal(last_event, ticks - 1))
  (ticks, slowest else panic("a shorter bound holds too"))
}

// Returns how long after the last event the first jobs of the tasks that start and stay are done,
// apart from any that are released before the processor has caught up. Those are done by the time
// that it has.
fn first_jobs_done(members: [Member]) -> Int {
  claim every member in members { has_room_for_first_job(members, member, result) }
  claim result == 0
    or any member in members { not has_room_for_first_job(members, member, result - 1) }

  var latest = 0
  for member in members {
    if not member.role.starts_and_stays() { continue }
    response = analysis.response_time(members, member.task, :trip_mode)
      else panic("the last mode doesn't fit")
    latest = max(latest, member.delay + response)
  }

  latest
}
