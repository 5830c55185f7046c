// Why the planner only has to try the longest delays to know whether any are safe. Nothing here is
// built.
part of planner

proof fn longer_delays_never_hurt(shorter: [Member], longer: [Member], index: Int) {
  require is_only_shortened(shorter, longer), 0 <= index < shorter.size
  claim if is_on_time(shorter, shorter[index]) { is_on_time(longer, longer[index]) }

  level = shorter[index].task.priority
  prove every request: Int {
    every length: Int {
      if length >= 0 {
        demand(longer, level, request, length) <= demand(shorter, level, request, length)
      }
    }
  } by {
    longer_delays_add_no_demand(shorter, longer, level, request, length)
  }
}

proof fn longer_delays_add_no_demand(
  shorter: [Member],
  longer: [Member],
  level: Int,
  request: Int,
  length: Int,
) {
  require is_only_shortened(shorter, longer), length >= 0
  claim demand(longer, level, request, length) <= demand(shorter, level, request, length)

  if shorter.size > 0 {
    last = shorter.size - 1
    longer_delays_add_no_demand(shorter[..last], longer[..last], level, request, length)
    prove member_demand(longer[last], level, request, length)
      <= member_demand(shorter[last], level, request, length)
  }
}
