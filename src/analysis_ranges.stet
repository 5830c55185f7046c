// Why the analysis may test a whole range of requests at once. Nothing here is built.
part of analysis

spec fn worst_request(member: Member, requests: Requests) -> Int {
  if member.role is :outgoing { requests.last } else { requests.first }
}

spec fn range_demand(members: [Member], level: Int, requests: Requests, length: Int) -> Int {
  members.sum(member => member_demand(member, level, worst_request(member, requests), length))
}

// A range's demand covers each request in it, and each later one if the range reaches the end.
proof fn range_covers(
  members: [Member],
  level: Int,
  requests: Requests,
  request: Int,
  length: Int,
) {
  require length >= 0, request >= requests.first
  require request <= requests.last or length <= requests.last + 1
  claim demand(members, level, request, length) <= range_demand(members, level, requests, length)
}

proof fn demand_grows(members: [Member], level: Int, requests: Requests, length: Int, longer: Int) {
  require 0 <= length <= longer
  claim range_demand(members, level, requests, length)
    <= range_demand(members, level, requests, longer)
}

// No outgoing task at this level releases a job after the first request and up to the last.
spec fn has_no_outgoing_release(members: [Member], level: Int, requests: Requests) -> Bool {
  every member in members {
    if member.role is :outgoing and member.task.priority >= level {
      requests.last < (requests.first / member.task.period + 1) * member.task.period
    }
  }
}

// Such a range has no more demand than its first request, so nothing is lost by testing it whole.
proof fn range_is_exact(members: [Member], level: Int, requests: Requests, length: Int) {
  require length >= 0, 0 <= requests.first <= requests.last
  require has_no_outgoing_release(members, level, requests)
  claim range_demand(members, level, requests, length)
    <= demand(members, level, requests.first, length)
}
