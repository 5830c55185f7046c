// The tasks that take part in one mode change, and the part that each plays.
import ./controller { Change, Task, Ticks }

pub type Role =
  | outgoing  // only in the old mode: it releases no job after the request
  | shared    // in both modes: it takes no notice of the request
  | incoming  // only in the new mode: it releases its first job `delay` after the request

pub data Member { task: Task, role: Role, delay: Ticks = 0 }

// The more urgent task goes first, and equals go in the order that they're listed.
pub spec fn goes_before(change: Change, a: Member, b: Member) -> Bool {
  a.task.priority > b.task.priority
    or (a.task.priority == b.task.priority and is_listed_before(change, a, b))
}

// The old mode's tasks come in its order, and then the incoming ones in the new mode's.
pub spec fn is_listed_before(change: Change, a: Member, b: Member) -> Bool {
  if a.role is :incoming {
    b.role is :incoming and appears_before(change.to.tasks, a.task, b.task)
  } else {
    b.role is :incoming or appears_before(change.from.tasks, a.task, b.task)
  }
}

// Returns the tasks of both modes, the most urgent first, with no delays yet.
pub fn members(change: Change) -> List<Member> {
  // No task of either mode is left out, and each has the role that the two modes give it.
  claim every task in change.from.tasks {
    any member in result { member.task == task }
  }

  claim every task in change.to.tasks {
    any member in result { member.task == task }
  }

  claim every member in result {
    (member.role is not :incoming) == change.from.tasks.has(member.task)
      and (member.role is not :outgoing) == change.to.tasks.has(member.task)
  }

  // No task is counted twice.
  claim result.size
    == change.from.tasks.size + change.to.tasks.count(task => not change.from.tasks.has(task))

  // The order decides which task gets the spare time, and which is named if several could miss.
  claim every j in 0..result.size {
    every i in 0..j { goes_before(change, result[i], result[j]) }
  }

  var all = change.from.tasks.map(task => Member {
    task,
    role: if change.to.tasks.has(task) { :shared } else { :outgoing },
  })

  for task in change.to.tasks {
    invariant every j in 0..all.size {
      every i in 0..j { is_listed_before(change, all[i], all[j]) }
    }

    if not change.from.tasks.has(task) { all.push(Member { task, role: :incoming }) }
  }

  all.sort_with((a, b) => a.task.priority > b.task.priority)
  all
}
