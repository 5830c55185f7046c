// The tasks that take part in one mode change, or in a change and the trip that interrupts it, and
// the part that each plays.
import ./controller { Change, Mode, Task, Ticks }

// A trip comes in the tick of the request, or in any later one.
pub type Event = request | trip

// A task releases its first job `delay` after the event that starts it, and none after the tick of
// the one that stops it. With no event to start it, it's already running. A change that has no trip
// has only the first three roles.
pub table Role  | starts_at: Event? | stops_at: Event? {
  outgoing      | none              | :request
  shared        | none              | none
  incoming      | :request          | none
  trip_outgoing | none              | :trip
  passing       | :request          | :trip
  trip_incoming | :trip             | none
}

// Whether an event starts the task and none stops it. The bound waits for such a task's first job.
pub fn Role.starts_and_stays(self) -> Bool {
  // The planner's claims and the guarantees spell these roles out, so that they check this
  // function.
  claim result == (self is :incoming | :trip_incoming)

  @starts_at is not none and @stops_at is none
}

pub data Member { task: Task, role: Role, delay: Ticks = 0 }

// The more urgent task goes first, and equals go in the order that they're listed.
pub spec fn goes_before(change: Change, a: Member, b: Member) -> Bool {
  a.task.priority > b.task.priority
    or (a.task.priority == b.task.priority and is_listed_before(change, a, b))
}

// The old mode's tasks come in its order, and then the incoming ones in the new mode's.
pub spec fn is_listed_before(change: Change, a: Member, b: Member) -> Bool {
  if a.role is :incoming {
    b.role is :incoming and appears_before(change.to.tasks, a.task, b.task)
  } else {
    b.role is :incoming or appears_before(change.from.tasks, a.task, b.task)
  }
}

// Returns the tasks of both modes, the most urgent first, with no delays yet.
pub fn members(change: Change) -> List<Member> {
  // No task of either mode is left out, and each has the role that the two modes give it.
  claim every task in change.from.tasks {
    any member in result { member.task == task }
  }

  claim every task in change.to.tasks {
    any member in result { member.task == task }
  }

  claim every member in result {
    (member.role is not :incoming) == change.from.tasks.has(member.task)
      and (member.role is not :outgoing) == change.to.tasks.has(member.task)
  }

  claim every member in result { member.role is :outgoing | :shared | :incoming }

  // No task is counted twice.
  claim result.size
    == change.from.tasks.size + change.to.tasks.count(task => not change.from.tasks.has(task))

  // The order decides which task gets the spare time, and which is named if several could miss.
  claim every j in 0..result.size {
    every i in 0..j { goes_before(change, result[i], result[j]) }
  }

  var all = change.from.tasks.map(task => Member {
    task,
    role: if change.to.tasks.has(task) { :shared } else { :outgoing },
  })

  for task in change.to.tasks {
    invariant every j in 0..all.size {
      every i in 0..j { is_listed_before(change, all[i], all[j]) }
    }

    if not change.from.tasks.has(task) { all.push(Member { task, role: :incoming }) }
  }

  all.sort_with((a, b) => a.task.priority > b.task.priority)
  all
}

// Returns the members of a change and its trip to `stop`, in the order in which they get their
// delays. That's all of the change's, as `members` has them, and then those that the trip starts,
// however urgent they are. A task that the change stops and the trip starts again is there twice.
pub fn trip_members(change: Change, stop: Mode) -> List<Member> {
  // The trip stops just those of the new mode's tasks that `stop` lacks, and leaves the rest alone.
  claim members(change).size <= result.size and every i, member in members(change) {
    result[i].task == member.task
      and result[i].role.starts_at == member.role.starts_at
      and result[i].role.stops_at
        == if member.role is :outgoing {
          :request
        } else if stop.tasks.has(member.task) {
          none
        } else {
          :trip
        }
  }

  // It starts the tasks that a change to `stop` would, in the same order.
  claim result[members(change).size..]
    == members(Change { from: change.to, to: stop })
      .filter(member => member.role is :incoming)
      .map(member => Member { ..member, role: :trip_incoming })

  of_change = members(change).map(member => Member {
    ..member,
    role: role_with_trip(member.role, is_kept: stop.tasks.has(member.task)),
  })

  of_trip = members(Change { from: change.to, to: stop })
    .filter(member => member.role is :incoming)
    .map(member => Member { ..member, role: :trip_incoming })
  of_change + of_trip
}

fn role_with_trip(role: Role, is_kept: Bool) -> Role {
  claim result.starts_at == role.starts_at

  match role {
    :shared if not is_kept => :trip_outgoing
    :incoming if not is_kept => :passing
    else => role
  }
}
