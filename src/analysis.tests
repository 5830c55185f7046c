import random
import ./model { member }

fn response_times(members: [Member], side: Side) -> List<Int?> {
  members.map(each_member => response_time(members, each_member.task, side))
}

test "response times, worked by hand" {
  // The last task's iteration goes 11, 14, 17, 20, which just meets its deadline.
  members = [member(:shared, 3, 7, 3), member(:shared, 2, 12, 3), member(:shared, 1, 20, 5)]
  expect response_times(members, each(Side.all)) == [3, 6, 20]
}

test "a task can miss its deadline though the processor has time to spare" {
  members = [member(:shared, 3, 30, 10), member(:shared, 2, 40, 10), member(:shared, 1, 50, 12)]
  expect response_times(members, :old_mode) == [10, 20, none]
}

test "tasks of equal priority each wait for the other" {
  expect response_times([member(:shared, 1, 10, 3), member(:shared, 1, 10, 4)], :old_mode) == [7, 7]
}

test "each mode counts only its own tasks, however long the delay" {
  members = [
    member(:outgoing, 3, 10, 2),
    member(:incoming, 2, 10, 5, each(0, max_ticks)),
    member(:shared, 1, 10, 1),
  ]

  expect response_time(members, members[2].task, :old_mode) == 3
  expect response_time(members, members[2].task, :new_mode) == 6
}

fn overrun_for(members: [Member], index: Int) -> Int? {
  overrunning_request(members, members[index].task.priority, job_due(members[index]))
}

test "two modes that fit alone can overload the change, until the new task is delayed" {
  // The shared job has 4 ticks to spare, and both of the others want 4.
  delay = each(0..=10)
  members = [
    member(:outgoing, 3, 10, 4),
    member(:incoming, 2, 10, 4, delay),
    member(:shared, 1, 10, 6),
  ]
  expect overrun_for(members, 2) == if delay < 10 { 0 } else { none }
}

test "the worst request needn't be the first" {
  // By the outgoing task's third job, it has taken 6 ticks, and there's no room for 4 more.
  members = [member(:outgoing, 3, 4, 2), member(:incoming, 2, 20, 4), member(:shared, 1, 14, 6)]
  expect overrun_for(members, 2) == 8
}

// With distinct priorities the analysis is exact, so this tests it in both directions.
test "it finds the first request that makes a task miss in the model" (seed: u64) {
  var rng = random.new(seed)
  members = model.with_random_delays(edit rng, model.random_members(edit rng, has_ties: false))
  schedules = model.schedules_from_common_start(members)
  for index in 0..members.size {
    expect overrun_for(members, index) == schedules.find_where(schedule => schedule.misses(index))
  }
}
