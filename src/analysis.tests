import ./transition { Role }

fn member(role: Role, priority: Int, period: Int, cost: Int, delay: Int = 0) -> Member {
  Member { task: Task { name: "task", priority, period, cost, deadline: period }, role, delay }
}

fn response_times(members: [Member], side: Side) -> List<Int?> {
  members.map(each_member => response_time(members, each_member.task, side))
}

test "response times, worked by hand" {
  // The last task's iteration goes 11, 14, 17, 20, which just meets its deadline.
  members = [member(:shared, 3, 7, 3), member(:shared, 2, 12, 3), member(:shared, 1, 20, 5)]
  expect response_times(members, each(Side.all)) == [3, 6, 20]
}

test "a task can miss its deadline though the processor has time to spare" {
  members = [member(:shared, 3, 30, 10), member(:shared, 2, 40, 10), member(:shared, 1, 50, 12)]
  expect response_times(members, :old_mode) == [10, 20, none]
}

test "tasks of equal priority each wait for the other" {
  expect response_times([member(:shared, 1, 10, 3), member(:shared, 1, 10, 4)], :old_mode) == [7, 7]
}

test "each mode counts only its own tasks, however long the delay" {
  members = [
    member(:outgoing, 3, 10, 2),
    member(:incoming, 2, 10, 5, each(0, max_ticks)),
    member(:shared, 1, 10, 1),
  ]

  expect response_time(members, members[2].task, :old_mode) == 3
  expect response_time(members, members[2].task, :new_mode) == 6
}
