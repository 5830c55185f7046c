// Lays out the transition table, and says what's wrong with each change that isn't safe, and which
// simulations were cut off.
import unicode
import ./analysis { Side }
import ./controller { Change }
import ./exercise { Replay, Timing }
import ./planner { Hazard, Plan }
import ./transition { Event, Member }

// `last_mode` names the mode that the row ends in, which for a trip row is the trip's.
pub data Row { change: Change, last_mode: Text, outcome: Outcome }

// The verdict says whether this is a trip row.
fn Row.last_event(self) -> Event {
  match @outcome {
    :safe(plan, _) => plan.last_event
    :unsafe(hazard, _) => hazard.last_event
  }
}

fn Row.name(self) -> Text {
  if @last_event() is :trip { "{@change} -> {@last_mode}" } else { "{@change}" }
}

// The planner's verdict, with what the simulated kernel made of it.
pub type Outcome = safe(plan: Plan, timing: Timing) | unsafe(hazard: Hazard, replay: Replay)

pub spec fn is_trip_row(row: Row) -> Bool {
  row.outcome is :safe(Plan { last_event: :trip, .. }, _)
    | :unsafe(Hazard { last_event: :trip, .. }, _)
}

// The cells show the row's own change and verdict, and a safe plan's bound and delays.
pub spec fn shows(line: [Text], row: Row) -> Bool {
  if line.size != 5 or not names(line[0], row) { return false }
  match row.outcome {
    :safe(plan, timing) => {
      line[1] == "safe"
        and parsed_int(line[2]) == plan.bound
        and shows_timing(line[3], timing)
        and lists_delays(
          line[4],
          plan.members.filter(member => member.role.starts_at == plan.last_event),
        )
    }
    :unsafe(_, replay) => {
      line[1] == "UNSAFE"
        and line[2] == "-"
        and (line[3] == "missed") == (replay is :missed)
        and (line[3] == "no miss") == (replay is :no_miss)
        and line[4] == "-"
    }
  }
}

pub spec fn names(cell: [u8], row: Row) -> Bool {
  change = row.change.from.name.bytes + " -> " + row.change.to.name.bytes
  cell == if is_trip_row(row) { change + " -> " + row.last_mode.bytes } else { change }
}

pub spec fn shows_timing(cell: Str, timing: Timing) -> Bool {
  match timing {
    :complete(ticks) | :cut_off(some(ticks)) => parsed_int(cell) == ticks
    :cut_off(none) => cell == "cut off"
  }
}

pub spec fn lists_delays(cell: [u8], incoming: [Member]) -> Bool {
  if incoming.size == 0 { return cell == "none" }
  cell == incoming
    .map(member => member.task.name.bytes + " +" + signed_decimal(member.delay))
    .join(", ")
}

pub fn render(rows: [Row]) -> Text {
  // The text begins with a table that has a header, and then each row in order.
  claim any unicode.format_table(lines, _) returned laid_out {
    result.starts_with(laid_out)
      and lines.size == 1 + rows.size
      and every index, row in rows { shows(lines[1 + index], row) }
  }

  // It ends with a blank line and then the rows' notes in order, if there are any.
  claim rows.filter_map(note).is_empty()
    or result.bytes.ends_with("\n".bytes + rows.filter_map(note).join("").bytes)

  header: List<Text> = ["change", "verdict", "bound", "simulated", "release delays"]
  var text = unicode.format_table([header] + rows.map(cells), [:left, :left, :right, :right])

  notes = rows.filter_map(note)
  if not notes.is_empty() { text.add("\n{notes.join("")}") }
  text
}

// Returns the row's line under the table, if it needs one.
fn note(row: Row) -> Text? {
  // A simulation that was cut off is never passed over in silence, and a whole one has no note.
  claim if row.outcome is :safe(_, timing) {
    if timing is :cut_off(_) {
      result == "{row.name()}: the simulation was cut off; --runs 100 runs it in full\n"
    } else {
      result is none
    }
  }

  match row.outcome {
    :safe(_, :complete(_)) => none
    :safe(_, :cut_off(_)) => {
      "{row.name()}: the simulation was cut off; --runs {exercise.default_runs} runs it in full\n"
    }
    :unsafe(hazard, _) => "{row.name()}: {explain(row, hazard)}\n"
  }
}

fn cells(row: Row) -> List<Text> {
  claim shows(result, row)

  match row.outcome {
    :safe(plan, timing) => [row.name(), "safe", "{plan.bound}", longest_run(timing), delays(plan)]
    :unsafe(_, replay) => [row.name(), "UNSAFE", "-", describe(replay), "-"]
  }
}

fn longest_run(timing: Timing) -> Text {
  match timing {
    :complete(ticks) | :cut_off(some(ticks)) => "{ticks}"
    :cut_off(none) => "cut off"
  }
}

table describe(replay: Replay) -> Str {
  :missed  => "missed"
  :no_miss => "no miss"
  :cut_off => "cut off"
}

// Lists only the delays that count from the plan's last event.
fn delays(plan: Plan) -> Text {
  claim lists_delays(
    result,
    plan.members.filter(member => member.role.starts_at == plan.last_event),
  )

  incoming = plan.members.filter(member => member.role.starts_at == plan.last_event)
  if incoming.is_empty() { return "none" }
  incoming.map(with_delay).join(", ")
}

fn explain(row: Row, hazard: Hazard) -> Text {
  claim result.starts_with("{hazard.members[hazard.offender].task.name} may miss")

  offender = hazard.members[hazard.offender].task
  reason = match hazard.cause {
    :overloaded(side) => "in {row.mode_name(side)}, even with no change"
    :overrun(_) => {
      limits = delay_limits(hazard, offender.priority)
      "with the longest delays allowed{if limits.is_empty() { "" } else { " ({limits})" }}"
    }
  }

  "{offender.name} may miss its deadline of {offender.deadline} {reason}"
}

fn Row.mode_name(self, side: Side) -> Str {
  match side {
    :old_mode => @change.from.name
    :new_mode => @change.to.name
    :trip_mode => @last_mode
  }
}

// Lists the tasks that the change or its trip starts, if they can get in the way at this priority
// and aren't free to wait.
fn delay_limits(hazard: Hazard, priority: Int) -> Text {
  hazard.members
    .filter(member => member.role.starts_at is not none and member.task.priority >= priority)
    .filter(member => min(member.task.max_delay, hazard.max_delay) < controller.max_ticks)
    .map(with_delay)
    .join(", ")
}

fn with_delay(member: Member) -> Text { "{member.task.name} +{member.delay}" }
