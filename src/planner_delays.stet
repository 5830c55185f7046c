// The search for the shortest delays, which starts from the longest.
part of planner

// Returns the indexes of the members that a search for delays has to keep on time. An old task is
// sure to be if another in its role is, that's no more urgent and has no more time.
fn worth_watching(members: [Member]) -> List<Size> {
  var watched = List<Size>()
  for index, Member { task, role, .. } in members {
    is_covered = role.starts_at is none and members[index + 1..].any(other => {
      other.role == role
        and other.task.priority <= task.priority
        and other.task.deadline <= task.deadline
    })

    if not is_covered { watched.push(index) }
  }

  watched
}

// Returns those of the watched members that the delays may make late. One that the trip starts can
// only be analysed while the change is safe, so after any objection it's kept without a look.
fn at_risk(members: [Member], watched: [Size]) -> List<Size> {
  var found = List<Size>()
  for index in watched {
    member = members[index]
    if (member.role is :trip_incoming and not found.is_empty())
        or objection(members, member) is not none {
      found.push(index)
    }
  }

  found
}

// Shortens the delays of the members in `start..end`, in order. Only the `watched` members can be
// made late by that.
//
// It first tries the whole group with no delay. Most tasks are on time even then, and since a
// longer delay makes no task later, the searches within the group needn't look at those again.
fn shorten_delays(
  edit members: [Member],
  start: Size,
  end: Size,
  step: PositiveTicks,
  watched: [Size],
) {
  proved require are_countable(members, step)
  claim is_only_shortened(members, old members) and are_countable(members, step)
  claim every i in 0..members.size { start <= i < end or members[i] == (old members)[i] }
  claim every other: List<Member> {
    every index in start..end {
      if is_only_shortened(other, old members)
          and are_countable(other, step)
          and improves_on(other, members, index) {
        not are_all_on_time(other)
      }
    }
  }

  group = copy members[start..end]
  if group.all(member => member.delay == 0) { return }
  if group.size == 1 { return shorten_delay(edit members, start, step, watched) }

  for edit member in members[start..end] { member.delay = 0 }
  still_watched = at_risk(members, watched)
  if still_watched.is_empty() { return }

  for index, member in group { members[start + index].delay = member.delay }
  middle = start + group.size / 2
  shorten_delays(edit members, start, middle, step, still_watched)
  shorten_delays(edit members, middle, end, step, still_watched)
}

// Gives one member the shortest multiple of `step` that keeps the watched ones on time, as its
// present delay does.
fn shorten_delay(edit members: [Member], index: Size, step: PositiveTicks, watched: [Size]) {
  proved require are_countable(members, step)
  claim is_only_shortened(members, old members) and are_countable(members, step)
  claim every i in 0..members.size { i == index or members[i] == (old members)[i] }
  claim is_needed(old members, index, members[index].delay - step + 1)

  safe_delay = members[index].delay
  members[index].delay = 0
  for other in watched {
    invariant differs_only_in_delay(members, old members, index)
    invariant members[index].delay <= safe_delay

    // The delay only ever rises as far as some task needs it to.
    invariant is_needed(old members, index, members[index].delay)

    if members[other].task.priority > members[index].task.priority { continue }

    var answered = 0
    while objection(members, members[other]) is some(times) {
      proof late_task_needs_longer_delay(members, old members, index, other)
      answered += 1

      var shortest = members[index].delay + 1
      raise_until_it_passes(edit shortest, safe_delay, delay => {
        invariant is_needed(old members, index, shortest)

        members[index].delay = delay
        proof late_task_needs_longer_delay(members, old members, index, other)
        analysis.passes_at(members, job_goal(members[other]), times)
          and (answered <= single_objections or objection(members, members[other]) is none)
      })

      members[index].delay = shortest
    }
  }

  // The searches for later members see the rounded delay, which may leave them more room.
  members[index].delay = members[index].delay.round_up(step)
}

// Returns times at which the delays let the member miss a deadline. The modes have to fit, so a
// busy period that starts after the request only needs a look if a trip starts a task in it.
fn objection(members: [Member], member: Member) -> Times? {
  claim if result is some(times) { is_late_at(members, member, times) }

  goal = job_goal(member)
  if members.any(other => other.role is :trip_incoming) {
    // That kind has only one request to try, so it's the quicker one to find fault with.
    analysis.any_overrun(members, goal, [:after_request, :before_request])
  } else {
    analysis.any_overrun(members, goal, [:before_request])
  }
}
