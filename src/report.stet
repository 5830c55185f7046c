// Lays out the transition table, and says what's wrong with each change that isn't safe.
import unicode
import ./controller { Change }
import ./exercise { Replay }
import ./planner { Hazard, Plan }
import ./transition { Member }

pub data Row { change: Change, outcome: Outcome }

// The planner's verdict, with what the simulated kernel made of it.
pub type Outcome = safe(plan: Plan, longest_run: Int) | unsafe(hazard: Hazard, replay: Replay)

// The cells show the row's own change and verdict, and a safe plan's bound and delays.
pub spec fn shows(line: [Text], row: Row) -> Bool {
  if line.size != 5 or line[0] != "{row.change.from.name} -> {row.change.to.name}" { return false }
  match row.outcome {
    :safe(plan, longest_run) => {
      line[1] == "safe"
        and parsed_int(line[2]) == plan.bound
        and parsed_int(line[3]) == longest_run
        and lists_delays(line[4], plan.members.filter(member => member.role is :incoming))
    }
    :unsafe(_, replay) => {
      line[1] == "UNSAFE"
        and line[2] == "-"
        and (line[3] == "missed") == (replay is :missed)
        and (line[3] == "no miss") == (replay is :no_miss)
        and line[4] == "-"
    }
  }
}

pub spec fn lists_delays(cell: [u8], incoming: [Member]) -> Bool {
  if incoming.size == 0 { return cell == "none" }
  cell == incoming
    .map(member => member.task.name.bytes + " +" + signed_decimal(member.delay))
    .join(", ")
}

pub fn render(rows: [Row]) -> Text {
  // The text begins with a table that has a header, and then each row in order.
  claim any unicode.format_table(lines, _) returned laid_out {
    result.starts_with(laid_out)
      and lines.size == 1 + rows.size
      and every index, row in rows { shows(lines[1 + index], row) }
  }

  header: List<Text> = ["change", "verdict", "bound", "simulated", "release delays"]
  var text = unicode.format_table([header] + rows.map(cells), [:left, :left, :right, :right])

  explanations = rows.filter_map(row => {
    :unsafe(hazard, _) = row.outcome else return none
    "{row.change}: {explain(row.change, hazard)}\n"
  })

  if not explanations.is_empty() { text.add("\n{explanations.join("")}") }
  text
}

fn cells(row: Row) -> List<Text> {
  claim shows(result, row)

  match row.outcome {
    :safe(plan, longest_run) => [
      "{row.change}",
      "safe",
      "{plan.bound}",
      "{longest_run}",
      delays(plan),
    ]
    :unsafe(_, replay) => ["{row.change}", "UNSAFE", "-", describe(replay), "-"]
  }
}

table describe(replay: Replay) -> Str {
  :missed  => "missed"
  :no_miss => "no miss"
  :cut_off => "cut off"
}

fn delays(plan: Plan) -> Text {
  claim lists_delays(result, plan.members.filter(member => member.role is :incoming))

  incoming = plan.members.filter(member => member.role is :incoming)
  if incoming.is_empty() { return "none" }
  incoming.map(with_delay).join(", ")
}

fn explain(change: Change, hazard: Hazard) -> Text {
  claim result.starts_with("{hazard.members[hazard.offender].task.name} may miss")

  offender = hazard.members[hazard.offender].task
  reason = match hazard.cause {
    :overloaded(:old_mode) => "in {change.from.name}, even with no change"
    :overloaded(:new_mode) => "in {change.to.name}, even with no change"
    :request_at(_) => "with the longest delays allowed ({delay_limits(hazard, offender.priority)})"
  }

  "{offender.name} may miss its deadline of {offender.deadline} {reason}"
}

// Lists the incoming tasks that can get in the way at this priority, and aren't free to wait.
fn delay_limits(hazard: Hazard, priority: Int) -> Text {
  hazard.members
    .filter(member => member.role is :incoming and member.task.priority >= priority)
    .filter(member => member.delay < controller.max_ticks)
    .map(with_delay)
    .join(", ")
}

fn with_delay(member: Member) -> Text { "{member.task.name} +{member.delay}" }
