// The search for the shortest delays, which starts from the longest.
part of planner

// Returns the indexes of the members that a search for delays has to keep on time. An old task is
// sure to be if another in its role is, that's no more urgent and has no more time.
fn worth_watching(members: [Member]) -> List<Size> {
  var watched = List<Size>()
  for index, Member { task, role, .. } in members {
    is_covered = role.starts_at is none and members[index + 1..].any(other => {
      other.role == role
        and other.task.priority <= task.priority
        and other.task.deadline <= task.deadline
    })

    if not is_covered { watched.push(index) }
  }

  watched
}

// Returns the kinds of busy period in which the delays may make a task late. The modes have to fit,
// so one that starts after the request only needs a look if a trip starts a task in it. It then
// goes first, since it has only one request to try.
fn onsets_at_risk(members: [Member]) -> List<Onset> {
  if members.any(member => member.role is :trip_incoming) {
    [:after_request, :before_request]
  } else {
    [:before_request]
  }
}

// Returns those of the watched members that the delays may make late. One that the trip starts can
// only be analysed while the change is safe, so after any objection it's kept without a look.
fn at_risk(members: [Member], watched: [Size]) -> List<Size> {
  onsets = onsets_at_risk(members)
  var found = List<Size>()
  for index in watched {
    member = members[index]
    if (member.role is :trip_incoming and not found.is_empty())
        or objection(members, job_goal(member), onsets) is not none {
      found.push(index)
    }
  }

  found
}

// Shortens the delays of the members in `start..end`, in order. Only the `watched` members can be
// made late by that.
//
// It first tries the whole group with no delay. Most tasks are on time even then, and since a
// longer delay makes no task later, the searches within the group needn't look at those again.
fn shorten_delays(
  edit members: [Member],
  start: Size,
  end: Size,
  step: PositiveTicks,
  watched: [Size],
) {
  proved require are_countable(members, step)
  claim is_only_shortened(members, old members) and are_countable(members, step)
  claim every i in 0..members.size { start <= i < end or members[i] == (old members)[i] }
  claim every other: List<Member> {
    every index in start..end {
      if is_only_shortened(other, old members)
          and are_countable(other, step)
          and improves_on(other, members, index) {
        not are_all_on_time(other)
      }
    }
  }

  group = copy members[start..end]
  if group.all(member => member.delay == 0) { return }
  if group.size == 1 { return shorten_delay(edit members, start, step, watched) }

  for edit member in members[start..end] { member.delay = 0 }
  still_watched = at_risk(members, watched)
  if still_watched.is_empty() { return }

  for index, member in group { members[start + index].delay = member.delay }
  middle = start + group.size / 2
  shorten_delays(edit members, start, middle, step, still_watched)
  shorten_delays(edit members, middle, end, step, still_watched)
}

// Gives one member the shortest multiple of `step` that keeps the watched ones on time, as its
// present delay does.
fn shorten_delay(edit members: [Member], index: Size, step: PositiveTicks, watched: [Size]) {
  proved require are_countable(members, step)
  claim is_only_shortened(members, old members) and are_countable(members, step)
  claim every i in 0..members.size { i == index or members[i] == (old members)[i] }
  claim is_needed(old members, index, members[index].delay - step + 1)

  safe_delay = members[index].delay
  onsets = onsets_at_risk(members)
  var delay = 0
  for other in watched {
    invariant differs_only_in_delay(members, old members, index)
    invariant 0 <= delay <= safe_delay

    // The delay only ever rises as far as some task needs it to.
    invariant is_needed(old members, index, delay)

    if members[other].task.priority > members[index].task.priority { continue }
    raise_past_objections(edit delay, safe_delay, (tried, only) => {
      invariant is_needed(old members, index, delay)

      members[index].delay = tried
      proof late_task_needs_longer_delay(members, old members, index, other)
      objection(members, job_goal(members[other]), onsets, only)
    })
  }

  // The searches for later members see the rounded delay, which may leave them more room.
  members[index].delay = delay.round_up(step)
}
