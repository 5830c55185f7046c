// Finds the least number that passes the analysis, for a delay or for a bound.
part of planner

// Trying one pair of times is far quicker than trying them all, and the first few pairs that fail
// usually settle a delay or a bound. A search answers this many one at a time, before it bisects.
const single_objections = 16

// Raises `number` to the least one up to `high` that meets no objection. `high` has to meet none.
// `objection_to` returns times for which a number is too small. If it's given times, it tries only
// those.
fn raise_past_objections(edit number: Int, high: Int, objection_to: fn(Int, Times?) -> Times?) {
  var answered = 0
  while objection_to(number, none) is some(times) {
    answered += 1
    number += 1
    raise_until_it_passes(edit number, high, tried => {
      objection_to(tried, times) is none
        and (answered <= single_objections or objection_to(tried, none) is none)
    })
  }
}

// Returns times that miss the goal. It tries `only` those if they're given, or else all of them in
// these kinds of busy period.
fn objection(members: [Member], goal: Goal, onsets: [Onset], only: Times? = none) -> Times? {
  times = only else return analysis.any_overrun(members, goal, onsets)
  if analysis.passes_at(members, goal, times) { none } else { times }
}

// Raises `first` to the least number up to `high` that passes. `high` has to pass, and so does
// every number above one that passes. `first` only moves past numbers that have been ruled out.
//
// It doubles its way up before it bisects, so it never tries a number far above the answer. With a
// full processor, trying a time can take as many steps as that time has ticks.
fn raise_until_it_passes(edit first: Int, high: Int, passes: fn(Int) -> Bool) {
  require 0 <= first <= high
  claim old first <= first <= high

  var last = first
  while last < high and not passes(last) {
    first = last + 1
    last = min(2 * first, high)
  }

  while first < last {
    middle = first + (last - first) / 2
    if passes(middle) { last = middle } else { first = middle + 1 }
  }
}
