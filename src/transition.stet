// The tasks that take part in one mode change, and the part that each plays.
import ./controller { Change, Task, Ticks }

pub type Role =
  | outgoing  // only in the old mode: it releases no job after the request
  | shared    // in both modes: it takes no notice of the request
  | incoming  // only in the new mode: it releases its first job `delay` after the request

pub data Member { task: Task, role: Role, delay: Ticks = 0 }

// Returns the tasks of both modes, the most urgent first, with no delays yet.
pub fn members(change: Change) -> List<Member> {
  // No task of either mode is left out, and each has the role that the two modes give it.
  claim every task in change.from.tasks {
    any member in result { member.task == task }
  }

  claim every task in change.to.tasks {
    any member in result { member.task == task }
  }

  claim every member in result {
    (member.role is not :incoming) == change.from.tasks.has(member.task)
      and (member.role is not :outgoing) == change.to.tasks.has(member.task)
  }

  var all = change.from.tasks.map(task => Member {
    task,
    role: if change.to.tasks.has(task) { :shared } else { :outgoing },
  })

  for task in change.to.tasks {
    if not change.from.tasks.has(task) { all.push(Member { task, role: :incoming }) }
  }

  all.sort_with((a, b) => a.task.priority > b.task.priority)
  all
}
