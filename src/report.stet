// Lays out the transition table, and says what's wrong with each change that isn't safe.
import unicode
import ./controller { Change }
import ./planner { Hazard, Plan }
import ./transition { Member }

pub data Row { change: Change, outcome: Outcome }

// The planner's verdict, with what the simulated kernel made of it.
pub type Outcome = safe(plan: Plan, longest_run: Int) | unsafe(hazard: Hazard, shows_miss: Bool)

pub fn render(rows: [Row]) -> Text {
  header: List<Text> = ["change", "verdict", "bound", "simulated", "release delays"]
  var text = unicode.format_table([header] + rows.map(cells), [:left, :left, :right, :right])

  explanations = rows.filter_map(row => {
    :unsafe(hazard, _) = row.outcome else return none
    "{row.change}: {explain(row.change, hazard)}\n"
  })

  if not explanations.is_empty() { text.add("\n{explanations.join("")}") }
  text
}

fn cells(row: Row) -> List<Text> {
  match row.outcome {
    :safe(plan, longest_run) => [
      "{row.change}",
      "safe",
      "{plan.bound}",
      "{longest_run}",
      delays(plan),
    ]
    :unsafe(_, shows_miss) => [
      "{row.change}",
      "UNSAFE",
      "-",
      if shows_miss { "missed" } else { "no miss" },
      "-",
    ]
  }
}

fn delays(plan: Plan) -> Text {
  incoming = plan.members.filter(member => member.role is :incoming)
  if incoming.is_empty() { return "none" }
  incoming.map(with_delay).join(", ")
}

fn explain(change: Change, hazard: Hazard) -> Text {
  offender = hazard.members[hazard.offender].task
  reason = match hazard.cause {
    :overloaded(:old_mode) => "in {change.from.name}, even with no change"
    :overloaded(:new_mode) => "in {change.to.name}, even with no change"
    :request_at(_) => "with the longest delays allowed ({delay_limits(hazard, offender.priority)})"
  }

  "{offender.name} may miss its deadline of {offender.deadline} {reason}"
}

// Lists the incoming tasks that can get in the way at this priority, and aren't free to wait.
fn delay_limits(hazard: Hazard, priority: Int) -> Text {
  hazard.members
    .filter(member => member.role is :incoming and member.task.priority >= priority)
    .filter(member => member.delay < controller.max_ticks)
    .map(with_delay)
    .join(", ")
}

fn with_delay(member: Member) -> Text { "{member.task.name} +{member.delay}" }
