// Why delays that fail the analysis rule out all shorter ones, so that the planner needn't try
// them. Nothing here is built.
part of planner

proof fn longer_delays_never_hurt(shorter: [Member], longer: [Member], index: Int) {
  require is_only_shortened(shorter, longer), 0 <= index < shorter.size
  claim if is_on_time(shorter, shorter[index]) { is_on_time(longer, longer[index]) }

  level = shorter[index].task.priority
  prove every request: Int {
    every trip: Int {
      every length: Int {
        if length >= 0 {
          demand(longer, level, request, trip, length)
            <= demand(shorter, level, request, trip, length)
        }
      }
    }
  } by {
    longer_delays_add_no_demand(shorter, longer, level, request, trip, length)
  }

  prove every request: Int {
    every trip: Int {
      if overruns(longer, level, job_due(longer[index], :before_request), request, trip) {
        overruns(shorter, level, job_due(shorter[index], :before_request), request, trip)
      }
    }
  }
}

proof fn longer_delays_add_no_demand(
  shorter: [Member],
  longer: [Member],
  level: Int,
  request: Int,
  trip: Int,
  length: Int,
) {
  require is_only_shortened(shorter, longer), length >= 0
  claim demand(longer, level, request, trip, length)
    <= demand(shorter, level, request, trip, length)

  if shorter.size > 0 {
    last = shorter.size - 1
    longer_delays_add_no_demand(shorter[..last], longer[..last], level, request, trip, length)
  }
}

// However the other delays are shortened, some task fails the analysis if this one is below
// `delay`.
spec fn is_needed(members: [Member], index: Size, delay: Int) -> Bool {
  opaque
  every other: List<Member> {
    if have_same_tasks(other, members)
        and (every i in 0..other.size { i == index or other[i].delay <= members[i].delay })
        and index < other.size
        and other[index].delay < delay {
      not are_all_on_time(other)
    }
  }
}

spec fn differs_only_in_delay(after: [Member], before: [Member], index: Int) -> Bool {
  have_same_tasks(after, before)
    and every i in 0..after.size { i == index or after[i] == before[i] }
}

// One delay that's tried and fails rules out all that are no longer.
proof fn late_task_needs_longer_delay(tried: [Member], members: [Member], index: Size, late: Size) {
  require differs_only_in_delay(tried, members, index), index < tried.size, late < tried.size
  claim is_on_time(tried, tried[late]) or is_needed(members, index, tried[index].delay + 1)

  prove every other: List<Member> {
    if is_only_shortened(other, tried) and are_all_on_time(other) { is_on_time(tried, tried[late]) }
  } by {
    longer_delays_never_hurt(other, tried, late)
  }
}
