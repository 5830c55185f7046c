import random

const two_modes = """
  # A comment, and then a blank line

  task válvula cost 2 period 10 priority 7  # Fields come in any order.
  task guard priority 9 period 5 cost 1 deadline 3 max_delay 0
  mode stopped
  mode running válvula guard
  """

fn change_names(text: Str) -> List<Text> { parse(text).changes.map(change => "{change}") }

fn mistake_in(text: Str) -> Text {
  _ = parse(text) catch mistake { return "{mistake}" }
  "no mistake"
}

test "a task's deadline is its period, unless it gives one" {
  expect parse(two_modes).changes[0].to.tasks == [
    Task { name: "válvula", priority: 7, period: 10, cost: 2, deadline: 10 },
    Task { name: "guard", priority: 9, period: 5, cost: 1, deadline: 3, max_delay: 0 },
  ]
}

test "every change is planned, unless some are listed" {
  expect change_names(two_modes) == ["stopped -> running", "running -> stopped"]
  expect change_names(two_modes + "\nchange running stopped") == ["running -> stopped"]
}

test "a trip line names a mode, and isn't a change line" {
  expect parse(two_modes).trip is none
  expect parse(two_modes + "\ntrip running").trip == parse(two_modes).changes[0].to
  expect change_names(two_modes + "\ntrip running") == change_names(two_modes)
}

test "the changes that a trip still needs follow the listed ones, in the order of their modes" {
  text = """
    mode z
    mode stop
    mode b
    trip stop
    mode a
    change stop a
    change b stop
    """

  expect change_names(text) == ["stop -> a", "b -> stop", "z -> stop", "a -> stop"]
}

test "a timer line may be anywhere, and changes nothing else" {
  expect parse(two_modes).timer is none

  (digits, step) = each(("1", 1), ("0250", 250), ("1000000000000", max_ticks))
  var lines = two_modes.lines().map(line => "{line}")
  lines.insert(each(0..=6), "timer {digits}  # in ticks")
  expect parse(lines.join("\n")) == Description { ..parse(two_modes), timer: step }
}

test "a task or a mode may be named timer" {
  expect parse("task timer priority 1 period 9 cost 1\nmode timer timer\nmode off").timer is none
}

test "a mistake is reported with its line" {
  unknown = "expected task NAME ..., mode NAME ..., change FROM TO, trip MODE or timer STEP"
  cases = [
    ("tsak a", unknown),
    ("timr 5", unknown),
    ("change stopped", unknown),
    ("task guard priority 1 period 5 cost 1", "there's already a task named guard"),
    ("task a period 5 cost 1", "a needs a priority"),
    ("task a priority 1 cost 1", "a needs a period"),
    ("task a priority 1 period 5", "a needs a cost"),
    ("task a priority 1 period 5 cost 6", "a's cost is more than its deadline"),
    ("task a priority 1 period 5 cost 1 deadline 6", "a's deadline is longer than its period"),
    ("task a cost 1 cost 1", "cost is given twice"),
    ("task a wcet 1", "expected priority, period, cost, deadline or max_delay, but found wcet"),
    ("task a period 0", "period needs a whole number from 1 to 1,000,000,000,000"),
    ("task a period 1000000000001", "period needs a whole number from 1 to 1,000,000,000,000"),
    ("task a deadline 0", "deadline needs a whole number from 1 to 1,000,000,000,000"),
    ("task a priority -1", "priority needs a whole number from 0 to 1,000,000,000,000"),
    ("task a cost 1.5", "cost needs a whole number from 1 to 1,000,000,000,000"),
    ("task a max_delay", "max_delay needs a whole number from 0 to 1,000,000,000,000"),
    ("mode a\u{1b}[2J", "a name can't hold control characters"),
    ("task a\u{202e}b", "a name can't hold control characters"),
    ("mode stopped", "there's already a mode named stopped"),
    ("mode a pump", "no task named pump is declared above"),
    ("mode a guard guard", "guard is listed twice"),
    ("change stopped flying", "no mode named flying is declared above"),
    ("change flying stopped", "no mode named flying is declared above"),
    ("change stopped stopped", "a change needs two different modes"),
    ("trip", unknown),
    ("trip stopped now", unknown),
    ("trip later\nmode later", "no mode named later is declared above"),
    ("timer", "expected timer STEP"),
    ("timer 5 ms", "expected timer STEP"),
    ("timer 0", "timer needs a whole number from 1 to 1,000,000,000,000"),
    ("timer -5", "timer needs a whole number from 1 to 1,000,000,000,000"),
    ("timer 5ms", "timer needs a whole number from 1 to 1,000,000,000,000"),
    ("timer 1000000000001", "timer needs a whole number from 1 to 1,000,000,000,000"),
  ]

  for (line, message) in cases {
    expect mistake_in("{two_modes}\n{line}") == "line 7: {message}"
  }

  expect mistake_in(two_modes + "\nchange stopped running".repeat(2))
    == "line 8: stopped -> running is listed twice"
  expect mistake_in("{two_modes}\ntrip stopped\ntrip {each("stopped", "running")}")
    == "line 8: there's already a trip line"
  expect mistake_in("timer {each(1, 5)}\n{two_modes}\ntimer 5")
    == "line 8: there's already a timer line"
}

test "a line that would be read as less than it seems to say is refused" {
  stray_hash = "a word can't hold #, so put a space on each side of it if it starts a comment"
  (line, message) = each(
    ("mode a\u{a0}guard", "a name can't hold a no-break space, or a space of any other kind"),
    ("mode unit#1 guard", stray_hash),
    ("mode a guard#", stray_hash),
    ("mode a #guard", stray_hash),
    ("mode a ## guard", stray_hash),
    ("mode a\u{a0}# guard", stray_hash),
    ("# Trip\rchange running stopped", "a line has to end with LF or CR LF"),
  )

  expect mistake_in("{two_modes}\n{line}") == "line 7: {message}"
}

const commented = """
  task pump priority 2 period 9 cost 1 deadline 5 # Fast
  task guard priority 1 period 9 cost 1 max_delay 0
  mode run pump guard # Both
  mode stop guard
  mode off
  # Trip
  change run stop
  """

// Returns the tasks before and after each change, or none if the description is refused.
fn tasks_of_changes(text: Str) -> List<(List<Task>, List<Task>)>? {
  described = parse(text) catch _ { return none }
  described.changes.map(change => (change.from.tasks, change.to.tasks))
}

// Puts `look_alike` in place of each `plain` in turn, with and without the change line.
fn expect_same_or_refused(plain: Str, look_alike: Str) {
  for text in [commented, commented.trim_suffix("change run stop")] {
    expected = tasks_of_changes(text) else panic("the description is valid")
    for at in 0..text.size {
      rest = text[at..].strip_prefix(plain) else continue
      found = tasks_of_changes("{text[..at]}{look_alike}{rest}") else continue
      expect found == expected
    }
  }
}

test "no kind of space hides a word" {
  for code in 0..=0xffff {
    char = Char.of(u32(code)) else continue
    if char.is_space() { expect_same_or_refused(" ", "{char}") }
  }
}

test "no kind of line break hides a line" {
  expect_same_or_refused("\n", each("\r", "\u{b}", "\u{c}", "\u{85}", "\u{2028}", "\u{2029}"))
}

test "no character in a name hides the rest of its line" {
  expect_same_or_refused("run", "run{Char(u8(each(0..128)))}1")
}

test "no # that touches a word hides the rest of its line" {
  word = each("run", "pump", "guard", "stop", "deadline", "max_delay")
  marked = each(" {word}#", " #{word}", "\t#{word}", "# {word}")
  expect tasks_of_changes(commented.replace(" {word}", marked)) is none
}

test "a description with no change to plan is refused" {
  expect mistake_in(each("", "mode alone")) == "a controller needs at least two modes"
}

test "any other mistake is reported before a task that's in no mode" {
  forgotten = "task lamp priority 1 period 9 cost 1"
  expect mistake_in("{forgotten}\n{two_modes}") == "line 1: lamp is in no mode"
  expect mistake_in("{forgotten}\n{two_modes}\nchange stopped flying")
    == "line 8: no mode named flying is declared above"
  expect mistake_in("{forgotten}\nmode alone") == "a controller needs at least two modes"
}

test "the first task that no mode lists is named, and only then is there a mistake" (seed: u64) {
  var rng = random.new(seed)
  var names = ["a", "b", "ab", "mode", "task"].map(name => "{name}")
  rng.shuffle(edit names)

  // Each mode has the name of a task, and its comment names one too. Neither lists that task.
  var lines = List<Text>(), unlisted = List<(Text, Int)>()
  for index, name in names {
    lines.push("task {name} priority {rng.below(3)} period 9 cost 1")
    unlisted.push((name, lines.size))
    listed = names[..index + 1].filter(_ => rng.chance(0.5))
    lines.push("mode {name} {listed.join(" ")} # {name}")
    unlisted.retain(((other, _)) => not listed.has(other))
    if rng.chance(0.3) { lines.push("") }
  }

  if rng.chance(0.5) { lines.push("change a b") }
  expect mistake_in(lines.join("\n")) == match unlisted.first() {
    some((name, line_number)) => "line {line_number}: {name} is in no mode"
    none => "no mistake"
  }
}

test "a damaged description is read or refused, without a panic" (position: u16, new_byte: u8?) {
  var bytes = copy two_modes.bytes
  index = Int(position) % bytes.size
  if new_byte is some(byte) { bytes[index] = byte } else { bytes.truncate(index) }
  _ = mistake_in(bytes.utf8_lossy())
}
