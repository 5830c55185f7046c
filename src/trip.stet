// Plans a change together with the emergency trip that may interrupt it.
import ./controller { Change, Mode, Ticks }
import ./planner { Hazard, Verdict }
import ./transition { Member }

// A change has no verdict on a trip if it's unsafe, or if nothing may interrupt it.
pub data Verdicts { change: Verdict, trip: Verdict? = none }

// `stop` is the mode that a trip goes to, if there is one.
pub fn plan(change: Change, stop: Mode?, max_delay: Ticks) -> Verdicts {
  alone = planner.plan(transition.members(change), max_delay)
  :safe(usual) = alone else return Verdicts { change: alone }
  mode = stop else return Verdicts { change: alone }
  if change.to == mode { return Verdicts { change: alone } }

  // The change's members come first, so their delays are shortened while the trip's are longest.
  match planner.plan(transition.trip_members(change, mode), max_delay, :trip) {
    :safe(both) => {
      members = with_delays(usual.members, both.members[..usual.members.size])
      Verdicts { change: :safe(planner.checked_plan(members, :request)), trip: :safe(both) }
    }
    :unsafe(hazard) => Verdicts {
      change: alone,
      trip: :unsafe(hazard_in(with_delays(hazard.members, usual.members))),
    }
  }
}

// Gives the first members the delays that were planned for them.
fn with_delays(take members: List<Member>, planned: [Member]) -> List<Member> {
  for index, member in planned { members[index].delay = member.delay }
  members
}

// Names the most urgent task that stands in the way of a trip. These delays are no longer than ones
// that have already failed, so there is one.
fn hazard_in(take members: List<Member>) -> Hazard {
  members.sort_with((a, b) => a.task.priority > b.task.priority)
  (offender, cause) = planner.find_offender(members) else panic("shorter delays are safer")
  Hazard { members, offender, cause }
}
