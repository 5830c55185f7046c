// Plans a change together with the emergency trip that may interrupt it.
import ./analysis { is_on_time }
import ./controller { Change, Mode, PositiveTicks, Ticks }
import ./planner {
  Hazard, Verdict, are_all_on_time, are_countable, have_same_tasks, is_allowed, is_over_within,
}
import ./transition { Member }

// A change has no verdict on a trip if it's unsafe, or if nothing may interrupt it.
pub data Verdicts { change: Verdict, trip: Verdict? = none }

// `stop` is the mode that a trip goes to, if there is one. Each delay is a multiple of `step`.
pub fn plan(change: Change, stop: Mode?, max_delay: Ticks, step: PositiveTicks = 1) -> Verdicts {
  // Just a safe change that a trip may interrupt has a verdict on that trip.
  claim (result.trip is not none)
    == (result.change is :safe(_) and stop is not none and stop != change.to)

  // A trip's verdict is the planner's for the three modes, with all that it claims of one.
  claim if stop is some(mode) and result.trip is some(verdict) {
    all = transition.trip_members(change, mode)
    match planner.plan(all, max_delay, :trip, step) {
      :safe(both) => verdict == :safe(both)
      :unsafe(_) => verdict is :unsafe(_)
        and verdict == planner.plan(most_urgent_first(all), max_delay, :trip, step)
    }
  }

  // That plan is for the delays that the change's row prints, and those are safe with no trip too.
  claim if result.trip is some(:safe(both)) {
    result.change is :safe(own)
      and own.last_event is :request
      and have_same_tasks(own.members, transition.members(change))
      and own.members.size <= both.members.size
      and (every i, member in own.members { member.delay == both.members[i].delay })
      and are_all_on_time(own.members)
      and is_over_within(own.members, :request, own.bound)
      and not is_over_within(own.members, :request, own.bound - 1)
  }

  // No delays that are allowed, in the change or in the trip, would save the task that's blamed.
  claim if result.trip is some(:unsafe(hazard)) {
    every other: List<Member> {
      if is_allowed(other, hazard.members, max_delay, step) {
        not is_on_time(other, other[hazard.offender])
      }
    }
  }

  // Without a safe trip, the change has the verdict that it would have alone.
  claim result.trip is some(:safe(_))
    or result.change == planner.plan(transition.members(change), max_delay, :request, step)

  // No safe row has a delay that the timer can't count.
  claim if result.change is :safe(own) { are_countable(own.members, step) }
  claim if result.trip is some(:safe(both)) { are_countable(both.members, step) }

  alone = planner.plan(transition.members(change), max_delay, :request, step)
  :safe(usual) = alone else return Verdicts { change: alone }
  mode = stop else return Verdicts { change: alone }
  if change.to == mode { return Verdicts { change: alone } }

  // The change's members come first, so their delays are shortened while the trip's are longest.
  with_trip = transition.trip_members(change, mode)
  match planner.plan(with_trip, max_delay, :trip, step) {
    :safe(both) => {
      members = with_delays(usual.members, both.members[..usual.members.size])
      Verdicts { change: :safe(planner.checked_plan(members, :request)), trip: :safe(both) }
    }
    :unsafe(_) => Verdicts {
      change: alone,
      trip: :unsafe(most_urgent_hazard(with_trip, max_delay, step)),
    }
  }
}

// Returns why a trip is unsafe. The planner blames the first member that fails. That should be the
// most urgent, so here they aren't in the order in which they get their delays.
fn most_urgent_hazard(members: List<Member>, max_delay: Ticks, step: PositiveTicks) -> Hazard {
  :unsafe(hazard) = planner.plan(most_urgent_first(members), max_delay, :trip, step)
    else panic("the members' order makes no trip safe")
  hazard
}

// Gives the first members the delays that were planned for them.
fn with_delays(take members: List<Member>, planned: [Member]) -> List<Member> {
  claim have_same_tasks(result, old members)
  claim every i, member in planned { result[i].delay == member.delay }

  for index, member in planned { members[index].delay = member.delay }
  members
}

// Members that tie keep their order, so the change's come before the trip's.
fn most_urgent_first(take members: List<Member>) -> List<Member> {
  claim is_permutation(result, old members)
  claim every j in 0..result.size {
    every i in 0..j { result[i].task.priority >= result[j].task.priority }
  }

  members.sort_with((a, b) => a.task.priority > b.task.priority)
  members
}
