// Reads the text that describes a controller. Each line is one of these, and may have a comment:
//
//   task NAME priority N period N cost N [deadline N] [max_delay N]
//   mode NAME [TASK...]
//   change FROM TO
//   trip MODE
//   timer STEP
part description_rules

import unicode
import ./controller { Change, Mode, PositiveTicks, Task, max_ticks }

pub data Description {
  changes: List<Change>,  // the ones to plan
  trip: Mode?,            // the mode that an emergency trip goes to
  timer: PositiveTicks?,  // the step in which the controller counts its delays
}

// A mistake in the description. It has no line if it's about the description as a whole.
pub data Mistake { line_number: Int?, message: Text }

Mistake is Shown {
  fn text(self) -> Text {
    if @line_number is some(number) { "line {number}: {@message}" } else { @message }
  }
}

type BadLine { message: Text }

fn BadLine.on_line(self, index: Size) -> Mistake {
  Mistake { line_number: index + 1, message: @message }
}

table Field | least: Int {
  priority  | 0
  period    | 1
  cost      | 1
  deadline  | 1
  max_delay | 0
}

// What the lines so far have declared.
type Declared {
  tasks: Map<Text, Task> = Map(),
  modes: Map<Text, Mode> = Map(),
  changes: Map<(Text, Text), Change> = Map(),
  trip: Mode? = none,
  timer: PositiveTicks? = none,
}

// The changes to plan are those that are listed, or if none is, one from each mode to each of the
// others. Then come any that are still missing into the trip's mode.
pub fn parse(text: Str) -> Description {
  // Each change has the tasks that its modes' lines list, in that order, and each task has the
  // numbers that its own line gives.
  claim if succeeds {
    every change in result.changes {
      is_mode_in(split(text), change.from) and is_mode_in(split(text), change.to)
    }
  }

  // Those lines lose nothing to a # that was meant as part of a word.
  claim if succeeds {
    every line in text.lines() { has_no_stray_hash(line) }
  }

  // No task is declared and then forgotten.
  claim if succeeds { has_every_task_in_a_mode(split(text)) }

  // No change that was asked for is left out.
  claim if succeeds { has_listed_changes(result.changes, split(text)) }
  claim if succeeds and lists_no_change(split(text)) {
    has_every_change(result.changes, split(text))
  }

  // The trip's mode is the one that its line names, and every other mode has a change to it.
  claim if succeeds { is_trip_of(split(text), result.trip) }
  claim if succeeds and result.trip is some(stop) {
    is_mode_in(split(text), stop) and has_every_change_to(result.changes, split(text), stop.name)
  }

  // The timer's step is the number that its line gives.
  claim if succeeds { is_timer_of(split(text), result.timer) }

  for index, line in text.lines() {
    check_line(line) catch bad { fail bad.on_line(index) }
  }

  lines = split(text)
  var declared = Declared {}
  for index, words in lines {
    invariant declared.is_from(lines)
    invariant declared.covers(lines[..index])
    invariant declared.changes.is_empty() == lists_no_change(lines[..index])
    invariant is_trip_of(lines[..index], declared.trip)
    invariant is_timer_of(lines[..index], declared.timer)

    declared.add_line(words) catch bad { fail bad.on_line(index) }
  }

  // A description with nothing to check is refused, so that it can't pass for a safe one.
  if declared.modes.size < 2 {
    fail Mistake { line_number: none, message: "a controller needs at least two modes" }
  }

  check_tasks_are_listed(lines)
  planned = if declared.changes.is_empty() {
    declared.all_changes()
  } else {
    declared.changes.values()
  }

  prove every change in planned {
    is_mode_in(lines, change.from) and is_mode_in(lines, change.to)
  }

  prove has_listed_changes(planned, lines)
  prove if lists_no_change(lines) { has_every_change(planned, lines) }
  Declared { trip, timer, .. } = declared
  stop = trip else return Description { changes: planned, trip, timer }
  Description { changes: declared.with_changes_to(stop, planned), trip, timer }
}

// Refuses the first task that no mode lists, since it would never be analysed.
fn check_tasks_are_listed(lines: [List<Str>]) {
  claim succeeds == has_every_task_in_a_mode(lines)

  var listed = Set<Text>()
  for at, words in lines {
    invariant every name: Text { listed.has(name) == is_in_a_mode(lines[..at], name) }

    if words is ["mode", _, ..] {
      for name in words[2..] { _ = listed.add(name) }
    }
  }

  for index, words in lines {
    if words is ["task", name, ..] and not listed.has(name) {
      fail BadLine { message: "{name} is in no mode" }.on_line(index)
    }
  }
}

// Refuses a line whose comment could swallow words that were meant to count. A change that has lost
// some of its tasks would pass for a safe one.
fn check_line(line: Str) {
  claim if succeeds { has_no_stray_hash(line) }

  if unicode.trim(line).chars.any(is_line_break) {
    fail BadLine { message: "a line has to end with LF or CR LF" }
  }

  if not has_clear_comment(line) {
    fail BadLine {
      message: "a word can't hold #, so put a space on each side of it if it starts a comment",
    }
  }
}

// Whether the line's comment, if it has one, fills the line or has a # that stands alone.
fn has_clear_comment(line: [u8]) -> Bool {
  claim result == has_no_stray_hash(line)

  at = line.find('#') else return true
  line[..at].all(is_blank)
    or (is_blank(line[at - 1]) and (at + 1 == line.size or is_blank(line[at + 1])))
}

fn is_blank(byte: u8) -> Bool { byte is ' ' | '\t' }

fn is_line_break(char: Char) -> Bool { char is '\n'..='\r' | '\u{85}' | '\u{2028}' | '\u{2029}' }

// Returns the words of each line, without its comment.
fn split(text: Str) -> List<List<Str>> {
  claim result.size == text.lines().size
  claim every index, line in text.lines() { result[index] == line.cut('#').0.word_list() }

  text.lines().map(line => line.cut('#').0.words().list())
}

fn Declared.add_line(edit self, words: [Str]) {
  claim if succeeds { @has_line(words) }
  claim every earlier: List<Str> {
    if succeeds and (old self).has_line(earlier) { @has_line(earlier) }
  }

  claim if succeeds {
    @changes.is_empty() == ((old @changes).is_empty() and not is_change_line(words))
  }

  // Only its own line sets the trip or the timer, and only the first such line is accepted.
  claim if succeeds {
    if is_trip_line(words) {
      old @trip is none and words.size == 2 and @trip is some(stop) and @modes.get(words[1]) == stop
    } else {
      @trip == old @trip
    }
  }

  claim if succeeds {
    if is_timer_line(words) {
      old @timer is none and gives_timer(words, @timer)
    } else {
      @timer == old @timer
    }
  }

  claim every lines: List<List<Str>> {
    if succeeds and (any line in lines { line == words }) and (old self).is_from(lines) {
      @is_from(lines)
    }
  }

  match words {
    [] => {}
    ["task", name, ..] => @add_task(name, words[2..])
    ["mode", name, ..] => @add_mode(name, words[2..])
    ["change", from, to] => @add_change(from, to)
    ["trip", name] => @set_trip(name)
    ["timer", ..] => @set_timer(words[1..])
    else => fail BadLine {
      message: "expected task NAME ..., mode NAME ..., change FROM TO, trip MODE or timer STEP",
    }
  }
}

fn Declared.add_task(edit self, name: Str, words: [Str]) {
  claim identical(self, Declared { ..old self, tasks: @tasks })
  claim if succeeds {
    @tasks.get(name) is some(task) and task.name == name and has_numbers(task, words)
  }

  claim every other: Text {
    other == name or @tasks.get(other) == (old @tasks).get(other)
  }

  check_name(name)
  if @tasks.has(name) {
    fail BadLine { message: "there's already a task named {name}" }
  }

  fields = parse_fields(words)
  priority = fields.get(:priority) else fail BadLine { message: "{name} needs a priority" }
  period = fields.get(:period) else fail BadLine { message: "{name} needs a period" }
  cost = fields.get(:cost) else fail BadLine { message: "{name} needs a cost" }
  deadline = fields.get(:deadline) else period
  max_delay = fields.get(:max_delay) else max_ticks
  if deadline > period {
    fail BadLine { message: "{name}'s deadline is longer than its period" }
  }

  if cost > deadline {
    fail BadLine { message: "{name}'s cost is more than its deadline" }
  }

  @tasks[name] = Task { name, priority, period, cost, deadline, max_delay }
}

fn Declared.add_mode(edit self, name: Str, task_names: [Str]) {
  claim identical(self, Declared { ..old self, modes: @modes })
  claim if succeeds {
    @modes.get(name) is some(mode)
      and mode.name == name
      and mode.tasks.size == task_names.size
      and every i, task in mode.tasks { @tasks.get(task_names[i]) == task }
  }

  claim every other: Text {
    other == name or @modes.get(other) == (old @modes).get(other)
  }

  check_name(name)
  if @modes.has(name) {
    fail BadLine { message: "there's already a mode named {name}" }
  }

  var tasks = List<Task>(), seen = Set<Text>()
  for at, task_name in task_names {
    invariant tasks.size == at and every i, listed in tasks { @tasks.get(task_names[i]) == listed }

    task = @tasks.get(task_name) else fail undeclared("task", task_name)
    if not seen.add(task_name) { fail BadLine { message: "{task_name} is listed twice" } }
    tasks.push(task)
  }

  @modes[name] = Mode { name, tasks }
}

fn Declared.add_change(edit self, from_name: Str, to_name: Str) {
  from = @modes.get(from_name) else fail undeclared("mode", from_name)
  to = @modes.get(to_name) else fail undeclared("mode", to_name)
  if from_name == to_name {
    fail BadLine { message: "a change needs two different modes" }
  }

  key: (Text, Text) = (from_name, to_name)
  change = Change { from, to }
  if @changes.has(key) { fail BadLine { message: "{change} is listed twice" } }
  @changes[key] = change
}

fn Declared.set_trip(edit self, name: Str) {
  if @trip is not none { fail BadLine { message: "there's already a trip line" } }
  mode = @modes.get(name) else fail undeclared("mode", name)
  @trip = mode
}

fn Declared.set_timer(edit self, words: [Str]) {
  if @timer is not none { fail BadLine { message: "there's already a timer line" } }
  [digits] = words else fail BadLine { message: "expected timer STEP" }
  number = digits.to_int() else fail bad_number("timer", 1)
  step = PositiveTicks.of(number) else fail bad_number("timer", 1)
  @timer = step
}

// Adds a change to `stop` from each other mode that has none yet.
fn Declared.with_changes_to(self, stop: Mode, planned: [Change]) -> List<Change> {
  claim every change in planned { has_change(result, change.from.name, change.to.name) }
  claim every _, from in @modes {
    from.name == stop.name or has_change(result, from.name, stop.name)
  }

  claim every change in result {
    planned.has(change) or (change.to == stop and any _, mode in @modes { mode == change.from })
  }

  var changes = copy planned
  for _, from in @modes {
    is_planned =
      changes.any(change => change.from.name == from.name and change.to.name == stop.name)
    if from.name != stop.name and not is_planned { changes.push(Change { from, to: stop }) }
  }

  changes
}

fn Declared.all_changes(self) -> List<Change> {
  claim every change in result {
    (any _, mode in @modes { mode == change.from }) and any _, mode in @modes { mode == change.to }
  }

  claim every _, from in @modes {
    every _, to in @modes {
      from.name == to.name or has_change(result, from.name, to.name)
    }
  }

  var changes = List<Change>()
  for _, from in @modes {
    for _, to in @modes {
      if from.name != to.name { changes.push(Change { from, to }) }
    }
  }

  changes
}

// Reads pairs of words such as "period 100", in any order.
fn parse_fields(words: [Str]) -> Map<Field, Int> {
  claim if succeeds {
    every field: Field { gives(words, field.name, result.get(field)) }
  }

  var fields = Map<Field, Int>()
  for at in 0..words.size by 2 {
    invariant at % 2 == 0
      and every each_field: Field { gives(words[..at], each_field.name, fields.get(each_field)) }

    field = Field.from_name(words[at]) else fail BadLine {
      message: "expected priority, period, cost, deadline or max_delay, but found {words[at]}",
    }

    if fields.has(field) { fail BadLine { message: "{field.name} is given twice" } }
    digits = words.get(at + 1) else fail bad_value(field)
    value = digits.to_int() else fail bad_value(field)
    if not field.least <= value <= max_ticks { fail bad_value(field) }
    fields[field] = value
  }

  fields
}

// Names are printed in the table, so they mustn't hold anything that a terminal would act on.
fn check_name(name: Str) {
  if name.chars.any(char => char.is_unsafe_to_print()) {
    fail BadLine { message: "a name can't hold control characters" }
  }

  // This would look like two words, so a mode would seem to have a task that it doesn't.
  if name.chars.any(char => char.is_space()) {
    fail BadLine { message: "a name can't hold a no-break space, or a space of any other kind" }
  }
}

fn bad_value(field: Field) -> BadLine { bad_number(field.name, field.least) }

fn bad_number(name: Str, least: Int) -> BadLine {
  BadLine { message: "{name} needs a whole number from {least} to {max_ticks.with_commas()}" }
}

fn undeclared(kind: Str, name: Str) -> BadLine {
  BadLine { message: "no {kind} named {name} is declared above" }
}
