// Lays out the transition table, and says what's wrong with each change that isn't safe.
import unicode
import ./controller { Change }
import ./planner { Hazard, Plan, Verdict }
import ./transition { Member }

pub data Row { change: Change, verdict: Verdict }

pub fn render(rows: [Row]) -> Text {
  header: List<Text> = ["change", "verdict", "bound", "release delays"]
  var text = unicode.format_table([header] + rows.map(cells), [:left, :left, :right])

  explanations = rows.filter_map(row => {
    :unsafe(hazard) = row.verdict else return none
    "{row.change}: {explain(row.change, hazard)}\n"
  })

  if not explanations.is_empty() { text.add("\n{explanations.join("")}") }
  text
}

fn cells(row: Row) -> List<Text> {
  match row.verdict {
    :safe(plan) => ["{row.change}", "safe", "{plan.bound}", delays(plan)]
    :unsafe(_) => ["{row.change}", "UNSAFE", "-", "-"]
  }
}

fn delays(plan: Plan) -> Text {
  incoming = plan.members.filter(member => member.role is :incoming)
  if incoming.is_empty() { return "none" }
  incoming.map(with_delay).join(", ")
}

fn explain(change: Change, hazard: Hazard) -> Text {
  offender = hazard.members[hazard.offender].task
  reason = match hazard.cause {
    :overloaded(:old_mode) => "in {change.from.name}, even with no change"
    :overloaded(:new_mode) => "in {change.to.name}, even with no change"
    :request_at(_) => "with the longest delays allowed ({delay_limits(hazard, offender.priority)})"
  }

  "{offender.name} may miss its deadline of {offender.deadline} {reason}"
}

// Lists the incoming tasks that can get in the way at this priority, and aren't free to wait.
fn delay_limits(hazard: Hazard, priority: Int) -> Text {
  hazard.members
    .filter(member => member.role is :incoming and member.task.priority >= priority)
    .filter(member => member.delay < controller.max_ticks)
    .map(with_delay)
    .join(", ")
}

fn with_delay(member: Member) -> Text { "{member.task.name} +{member.delay}" }
