// These tests run the real main on a simulated machine.
import random
import server/scenarios { CommandResult, run_command }
import ./controller { Task }
import ./random_descriptions { changes_between, describe, scaled_modes }

// Runs a test's commands on a machine where the file "in" holds this description.
fn with_description(text: Str, scene: fn()) {
  scenarios.run(main, autostart: false, files: [("in", text)], scene)
}

// A job of `guard` has 4 ticks to spare, and `pump` and `brake` each want 4.
const crowded = """
  task pump  priority 3 period 10 cost 4
  task brake priority 2 period 10 cost 4
  task guard priority 1 period 10 cost 6
  mode run  pump guard
  mode stop brake guard
  mode off
  change run stop
  change stop off
  """

test "safe changes are printed with their bounds and delays" with scenarios {
  with_description(crowded, () => {
    expect run_command("in") == CommandResult {
      stdout: """
        change       verdict  bound  simulated  release delays
        run -> stop  safe        14         14  brake +10
        stop -> off  safe        10         10  none

        """,
    }
  })
}

test "an unsafe change names its task, exits with 1, and leaves the others planned" with scenarios {
  with_description(crowded, () => {
    expect run_command("in --max-delay 9") == CommandResult {
      exit_code: 1,
      stdout: """
        change       verdict  bound  simulated  release delays
        run -> stop  UNSAFE       -     missed  -
        stop -> off  safe        10         10  none

        run -> stop: guard may miss its deadline of 10 with the longest delays allowed (brake +9)

        """,
    }
  })
}

test "an unsafe change lists just the limits that can get in its task's way" with scenarios {
  text = """
    task pump  priority 3 period 10 cost 4
    task free  priority 3 period 20 cost 1
    task brake priority 1 period 10 cost 2 max_delay 1
    task guard priority 1 period 10 cost 6
    task log   priority 0 period 40 cost 1 max_delay 30
    mode run  pump guard
    mode stop free brake guard log
    change run stop
    """

  with_description(text, () => {
    expect run_command("in").stdout.lines()[3]
      == "run -> stop: guard may miss its deadline of 10 with the longest delays allowed (brake +1)"
  })
}

test "a mode that doesn't fit alone is named, on the way in and on the way out" with scenarios {
  text = """
    task pump  priority 2 period 10 cost 5
    task guard priority 1 period 10 cost 6
    mode idle guard
    mode run  guard pump
    """

  with_description(text, () => {
    expect run_command("in") == CommandResult {
      exit_code: 1,
      stdout: """
        change       verdict  bound  simulated  release delays
        idle -> run  UNSAFE       -     missed  -
        run -> idle  UNSAFE       -     missed  -

        idle -> run: guard may miss its deadline of 10 in run, even with no change
        run -> idle: guard may miss its deadline of 10 in run, even with no change

        """,
    }
  })
}

test "a task that never gets to run is named, however far off its deadline is" with scenarios {
  text = """
    task pump  priority 3 period 10 cost 5
    task guard priority 2 period 10 cost 5
    task log   priority 1 period 1000000000000 cost 1
    mode idle guard log
    mode run  pump guard log
    change idle run
    """

  with_description(text, () => {
    expect run_command("in") == CommandResult {
      exit_code: 1,
      stdout: """
        change       verdict  bound  simulated  release delays
        idle -> run  UNSAFE       -    cut off  -

        idle -> run: log may miss its deadline of 1000000000000 in run, even with no change

        """,
    }
  })
}

test "a safe change is simulated as many times as was asked" with scenarios {
  text = """
    task servo priority 10 period 7 cost 2
    task valve priority 3 period 16 cost 3 deadline 14
    task probe priority 1 period 19 cost 2 deadline 4
    mode a probe servo
    mode b servo valve
    change a b
    """

  // The first run isn't the longest.
  (command, longest_run) = each(("in", 9), ("in --runs 100", 9), ("in --runs 1", 7))
  with_description(text, () => {
    expect run_command(command) == CommandResult {
      stdout: """
        change  verdict  bound  simulated  release delays
        a -> b  safe         9          {longest_run}  valve +4

        """,
    }
  })
}

test "a replay goes on for a million jobs to reach its miss" with scenarios {
  text = """
    task fast priority 2 period 10 cost 5
    task log  priority 1 period 10000000 cost 5000001
    mode a fast log
    mode b fast
    change a b
    """

  with_description(text, () => {
    expect run_command("in") == CommandResult {
      exit_code: 1,
      stdout: """
        change  verdict  bound  simulated  release delays
        a -> b  UNSAFE       -     missed  -

        a -> b: log may miss its deadline of 10000000 in a, even with no change

        """,
    }
  })
}

test "a miss that the kernel doesn't show is still unsafe" with scenarios {
  text = """
    task guard priority 1 period 4 cost 2
    task log   priority 1 period 20 cost 3
    mode off
    mode run guard log
    change off run
    """

  with_description(text, () => {
    result = run_command("in")
    expect result.exit_code == 1
    expect result.stdout.lines()[1] == "off -> run  UNSAFE       -    no miss  -"
  })
}

test "a mode that's overloaded by tasks that tie is seen to miss" with scenarios {
  // With the first, it's `right` that misses. With the second, it's the second job of `left`.
  text = """
    task left  priority 1 period 10 cost 6
    task right priority 1 {each("period 10 cost 6", "period 50 cost 40")}
    mode off
    mode run left right
    change off run
    """

  with_description(text, () => {
    expect run_command("in").stdout.lines()[1] == "off -> run  UNSAFE       -     missed  -"
  })
}

test "of two incoming tasks that tie, the one that its mode lists first waits less" with scenarios {
  text = """
    task left  priority 2 period 10 cost 3
    task right priority 2 period 10 cost 3
    task pump  priority 1 period 10 cost 6
    mode run pump
    mode a   left right
    mode b   right left
    change run a
    change run b
    """

  with_description(text, () => {
    expect run_command("in") == CommandResult {
      stdout: """
        change    verdict  bound  simulated  release delays
        run -> a  safe        15         12  left +0, right +9
        run -> b  safe        15         12  right +0, left +9

        """,
    }
  })
}

test "of two tasks that tie and could miss, the one that's listed first is named" with scenarios {
  text = """
    task left  priority 1 period 10 cost 6
    task right priority 1 period 10 cost 6
    mode off
    mode a left right
    mode b right left
    change off a
    change off b
    """

  with_description(text, () => {
    expect run_command("in").stdout.lines()[4..] == [
      "off -> a: left may miss its deadline of 10 in a, even with no change",
      "off -> b: right may miss its deadline of 10 in b, even with no change",
    ]
  })
}

test "input that can't be used exits with 2" with scenarios {
  with_description("mode a pump", () => {
    expect run_command("in") == CommandResult {
      exit_code: 2,
      stderr: "modeplan: line 1: no task named pump is declared above\n",
    }

    expect run_command("x")
      == CommandResult { exit_code: 2, stderr: "modeplan: \"x\": no such file or folder\n" }
    expect run_command("").exit_code == 2
    expect run_command("in --max-delay -1").stderr.contains("--max-delay")
    expect run_command("in --runs 0").stderr.contains("--runs")
  })
}

test "a mode whose name has a # is refused, and doesn't pass for an empty one" with scenarios {
  text = """
    task p priority 2 period 10 cost 6
    task q priority 1 period 10 cost 6
    mode a p
    mode b q
    mode {each("unit #2", "C#")} p q
    """

  with_description(text, () => {
    result = run_command("in")
    expect result.exit_code == 2 and result.stdout == ""
    expect result.stderr.starts_with("modeplan: line 5: ")
  })
}

test "a comment may fill its line or stand apart, and may hold any #" with scenarios {
  text = """
    #Unit #2, or C#
    task p priority 2 period 10 cost 6 # as in unit #2
    task q priority 1 period 10 cost 6\t#\tslow
      #mode c p q
    mode a p #
    mode b q # p
    ## Changes
    change a b #
    """

  with_description(text, () => {
    expect run_command("in") == CommandResult {
      stdout: """
        change  verdict  bound  simulated  release delays
        a -> b  safe        12         12  q +2

        """,
    }
  })
}

test "a task that's in no mode is refused, with no table" with scenarios {
  text = """
    task pump  priority 3 period 10 cost 6
    task guard priority 2 period 10 cost 6
    task lamp  priority 1 period 10 cost 1
    mode run pump
    mode off
    """

  with_description(text, () => {
    expect run_command("in")
      == CommandResult { exit_code: 2, stderr: "modeplan: line 2: guard is in no mode\n" }
  })
}

test "a task counts as listed even if no change mentions its mode" with scenarios {
  text = """
    task pump priority 3 period 10 cost 6
    task lamp priority 1 period 10 cost 1
    mode run pump
    mode off
    mode test lamp
    change run off
    """

  with_description(text, () => {
    expect run_command("in") == CommandResult {
      stdout: """
        change      verdict  bound  simulated  release delays
        run -> off  safe         6          6  none

        """,
    }
  })
}

// Returns the row for this outcome, with single spaces between its words.
fn expected_row(change: Change, outcome: Outcome) -> Text {
  rest = match outcome {
    :safe(plan, timing) => {
      :complete(longest_run) = timing else panic("runs that were asked for aren't cut off")
      delays = plan.members
        .filter(member => member.role is :incoming)
        .map(member => "{member.task.name} +{member.delay}")
      "safe {plan.bound} {longest_run} {if delays.is_empty() { "none" } else { delays.join(", ") }}"
    }
    :unsafe(_, replay) => "UNSAFE - {replay.name.replace("_", " ")} -"
  }

  "{change.from.name} -> {change.to.name} {rest}"
}

// The proofs stop at the table's cells. This follows them to standard output.
test "what's printed is the plan for the controller that was described" (seed: u64) with scenarios {
  var rng = random.new(seed)
  scale = 10.pow(rng.below(11))
  modes = scaled_modes(edit rng, scale)
  var listed = List<Change>()
  if rng.chance(0.5) { listed = changes_between(modes).filter(_ => rng.chance(0.5)) }
  rng.shuffle(edit listed)
  changes = if listed.is_empty() { changes_between(modes) } else { copy listed }
  max_delay = if rng.chance(0.5) { max_ticks } else { rng.below(12 * scale) }

  // A timer line may come first or last.
  step = each(1, rng.between(1, 9 * scale))
  timer_line = if step == 1 and rng.chance(0.5) { "" } else { "timer {step}\n" }
  rest = describe(edit rng, modes, listed)

  with_description(if rng.chance(0.5) { timer_line + rest } else { rest + timer_line }, () => {
    result = run_command("in --runs 3 --max-delay {max_delay}")
    lines = result.stdout.lines().map(line => line.words().list().join(" "))
    var explanations = List<Text>()
    for index, change in changes {
      outcome = examine(change, none, max_delay, step, 3).own.outcome
      expect lines[1 + index] == expected_row(change, outcome)
      :unsafe(hazard, _) = outcome else continue
      Task { name, deadline, .. } = hazard.members[hazard.offender].task
      explanations.push("{change}: {name} may miss its deadline of {deadline} ")
    }

    below = lines[1 + changes.size..].filter(line => not line.is_empty())
    expect below.size == explanations.size
    for index, explanation in explanations { expect below[index].starts_with(explanation) }
    expect result.exit_code == if explanations.is_empty() { 0 } else { 1 }
    expect result.stderr == ""
  })
}

const tripped = """
  task valve priority 4 period 10 cost 4
  task brake priority 3 period 12 cost 4
  task guard priority 2 period 24 cost 11
  task pump priority 1 period 30 cost 5
  mode start guard pump
  mode run valve guard
  mode stop brake guard
  change start run
  trip stop
  """

test "a trip row follows the changes, with delays of its own" with scenarios {
  with_description(tripped, () => {
    expect run_command("in") == CommandResult {
      stdout: """
        change                verdict  bound  simulated  release delays
        start -> run          safe        24         24  valve +4
        start -> stop         safe        24         24  brake +0
        run -> stop           safe        23         23  brake +1
        start -> run -> stop  safe        20         20  brake +10

        """,
    }
  })
}

test "an unsafe change has no trip row" with scenarios {
  with_description(tripped, () => {
    expect run_command("in --max-delay 3") == CommandResult {
      exit_code: 1,
      stdout: """
        change         verdict  bound  simulated  release delays
        start -> run   UNSAFE       -     missed  -
        start -> stop  safe        24         24  brake +0
        run -> stop    safe        23         23  brake +1

        start -> run: pump may miss its deadline of 30 with the longest delays allowed (valve +3)

        """,
    }
  })
}

test "a change's delays leave room for its trip" with scenarios {
  text = """
    task brake priority 4 period 12 cost 4 max_delay 0
    task pump priority 3 period 15 cost 5
    task valve priority 2 period 15 cost 4
    task guard priority 1 period 20 cost 5
    mode start pump guard
    mode run valve guard
    mode stop brake guard
    trip stop
    change run stop
    change start run
    """

  with_description(text, () => {
    expect run_command("in") == CommandResult {
      stdout: """
        change                verdict  bound  simulated  release delays
        run -> stop           safe        17         17  brake +0
        start -> run          safe        14         14  valve +6
        start -> stop         safe        18         18  brake +0
        start -> run -> stop  safe        18         18  brake +0

        """,
    }
  })
}

test "a trip's bound waits for a task that the change planned" with scenarios {
  with_description("{short_wait}\nmode stop valve\ntrip stop", () => {
    expect run_command("in") == CommandResult {
      stdout: """
        change                verdict  bound  simulated  release delays
        start -> run          safe        10         10  valve +6
        start -> stop         safe        10         10  valve +6
        run -> stop           safe         4          4  none
        start -> run -> stop  safe        10         10  none

        """,
    }
  })
}

test "a trip starts a task again that the change has just stopped" with scenarios {
  text = """
    task guard priority 3 period 8 cost 3
    task brake priority 2 period 12 cost 5
    task pump priority 1 period 20 cost 10
    mode run guard pump
    mode stop guard brake
    trip stop
    """

  with_description(text, () => {
    expect run_command("in") == CommandResult {
      stdout: """
        change               verdict  bound  simulated  release delays
        run -> stop          safe        24         24  brake +16
        stop -> run          safe        24         24  pump +4
        stop -> run -> stop  safe        28         28  brake +20

        """,
    }
  })
}

test "a change keeps its row if its trip is unsafe, and the reason lists the limits of both"
    with scenarios {
  text = """
    task guard priority 4 period 12 cost 3
    task pump priority 3 period 12 cost 6
    task valve priority 2 period 15 cost 5 max_delay 4
    task brake priority 1 period 20 cost 8 max_delay 0
    mode start guard pump
    mode run guard valve
    mode stop guard brake
    change start run
    trip stop
    """

  with_description(text, () => {
    expect run_command("in") == CommandResult {
      exit_code: 1,
      stdout: """
        change                verdict  bound  simulated  release delays
        start -> run          safe        17         17  valve +2
        start -> stop         safe        20         20  brake +0
        run -> stop           safe        19         19  brake +0
        start -> run -> stop  UNSAFE       -     missed  -

        start -> run -> stop: brake may miss its deadline of 20 with the longest delays allowed (valve +4, brake +0)

        """,
    }
  })
}

test "an unsafe trip doesn't blame a task that a longer delay in the change would save"
    with scenarios {
  // With `t2 +2`, t1 could miss. But t2 may wait as long as it likes.
  text = """
    task t1 priority 2 period 15 cost 5 deadline 10 max_delay 0
    task t2 priority 3 period 5 cost 2
    task t3 priority 1 period 12 cost 3
    mode a t1 t3
    mode b t2
    mode c t1
    change a b
    trip c
    """

  with_description(text, () => {
    expect run_command("in") == CommandResult {
      exit_code: 1,
      stdout: """
        change       verdict  bound  simulated  release delays
        a -> b       safe        12         12  t2 +2
        a -> c       safe         8          8  none
        b -> c       safe         7          7  t1 +0
        a -> b -> c  UNSAFE       -     missed  -

        a -> b -> c: t3 may miss its deadline of 12 with the longest delays allowed (t1 +0)

        """,
    }
  })
}

test "a trip's reason names and lists the most urgent first, and then the change's before the trip's"
    with scenarios {
  // `pump` could miss too. `free` has no limit, and `lamp` can't get in the way.
  text = """
    task horn  priority 5 period 20 cost 4 max_delay 0
    task free  priority 5 period 20 cost 1
    task left  priority 4 period 20 cost 1 max_delay 1
    task right priority 4 period 20 cost 1 max_delay 2
    task up    priority 4 period 20 cost 1 max_delay 3
    task down  priority 4 period 20 cost 1 max_delay 4
    task fan   priority 3 period 20 cost 3
    task brake priority 2 period 20 cost 2 deadline 8 max_delay 0
    task pump  priority 1 period 20 cost 2 deadline 8
    task lamp  priority 0 period 20 cost 1 max_delay 9
    mode start fan pump
    mode run   lamp right left free
    mode stop  brake down up horn
    change start run
    trip stop
    """

  with_description(text, () => {
    expect run_command("in").stdout.lines().last()
      == "start -> run -> stop: brake may miss its deadline of 8 with the longest delays allowed (horn +0, right +2, left +1, down +4, up +3, brake +0)"
  })
}

test "a second trip line is refused" with scenarios {
  with_description("{short_wait}\nmode stop valve\ntrip stop\ntrip run", () => {
    expect run_command("in")
      == CommandResult { exit_code: 2, stderr: "modeplan: line 8: there's already a trip line\n" }
  })
}

test "a trip's mode that doesn't fit alone is named in each row that reaches it" with scenarios {
  text = """
    task brake priority 2 period 10 cost 5
    task guard priority 1 period 10 cost 6
    mode off
    mode run  guard
    mode stop guard brake
    change off run
    trip stop
    """

  with_description(text, () => {
    expect run_command("in") == CommandResult {
      exit_code: 1,
      stdout: """
        change              verdict  bound  simulated  release delays
        off -> run          safe         6          6  guard +0
        off -> stop         UNSAFE       -     missed  -
        run -> stop         UNSAFE       -     missed  -
        off -> run -> stop  UNSAFE       -     missed  -

        off -> stop: guard may miss its deadline of 10 in stop, even with no change
        run -> stop: guard may miss its deadline of 10 in stop, even with no change
        off -> run -> stop: guard may miss its deadline of 10 in stop, even with no change

        """,
    }
  })
}

test "--max-delay limits a trip's delays too" with scenarios {
  with_description(tripped, () => {
    expect run_command("in --max-delay 10").exit_code == 0
    expect run_command("in --max-delay 6").stdout.lines().last()
      == "start -> run -> stop: pump may miss its deadline of 30 with the longest delays allowed (valve +6, brake +6)"
  })
}

test "a trip's reason lists the change's limit, though no trip delay has one" with scenarios {
  // The valve can't wait for the pump, so its job is unfinished when the brake has waited longest.
  text = """
    task pump  priority 3 period 1000000000000 cost 600000000000
    task brake priority 2 period 1000000000000 cost 100000000000
    task valve priority 1 period 1000000000000 cost 500000000000 max_delay 100000000000
    mode start pump
    mode run   valve
    mode stop  valve brake
    change start run
    trip stop
    """

  with_description(text, () => {
    expect run_command("in").stdout.lines().last()
      == "start -> run -> stop: valve may miss its deadline of 1000000000000 with the longest delays allowed (valve +100000000000)"
  })
}

test "a trip's reason has no brackets if no delay has a limit" with scenarios {
  text = """
    task brake priority 2 period 1000000000000 cost 400000000000
    task pump  priority 1 period 1000000000000 cost 700000000000
    mode off
    mode run  pump
    mode stop brake
    change off run
    trip stop
    timer 600000000000
    """

  with_description(text, () => {
    expect run_command("in").stdout.lines().last()
      == "off -> run -> stop: pump may miss its deadline of 1000000000000 with the longest delays allowed"
  })
}

const timed_trip = """
  task valve priority 4 period 12 cost 5
  task brake priority 3 period 24 cost 9
  task pump priority 2 period 40 cost 14
  task guard priority 1 period 40 cost 8
  mode start guard pump
  mode run valve guard
  mode stop brake guard
  change start run
  trip stop
  """

test "a timer that lengthens a change's delay can shorten its trip's" with scenarios {
  with_description("timer 5  # the controller's tick\n{timed_trip}", () => {
    expect run_command("in") == CommandResult {
      stdout: """
        change                verdict  bound  simulated  release delays
        start -> run          safe        37         37  valve +5
        start -> stop         safe        40         40  brake +0
        run -> stop           safe        22         22  brake +0
        start -> run -> stop  safe        31         31  brake +15

        """,
    }
  })
}

test "a timer that counts every tick changes nothing" with scenarios {
  with_description("{timed_trip}\n{each("", "timer 1")}", () => {
    expect run_command("in") == CommandResult {
      stdout: """
        change                verdict  bound  simulated  release delays
        start -> run          safe        37         37  valve +1
        start -> stop         safe        40         40  brake +0
        run -> stop           safe        22         22  brake +0
        start -> run -> stop  safe        35         35  brake +19

        """,
    }
  })
}

const short_wait = """
  task valve priority 2 period 10 cost 4
  task pump priority 1 period 10 cost 6 deadline 8
  mode start pump
  mode run valve
  change start run
  """

test "a timer's step may be longer than every period" with scenarios {
  with_description("{short_wait}\ntimer 25", () => {
    expect run_command("in") == CommandResult {
      stdout: """
        change        verdict  bound  simulated  release delays
        start -> run  safe        29         29  valve +25

        """,
    }
  })
}

test "a bad timer line is refused, with no table" with scenarios {
  (text, message) = each(
    ("{short_wait}\ntimer 0", "line 6: timer needs a whole number from 1 to 1,000,000,000,000"),
    ("timer 5\n{short_wait}\ntimer 5", "line 7: there's already a timer line"),
    ("timer 5 ms\n{short_wait}", "line 1: expected timer STEP"),
  )

  with_description(text, () => {
    expect run_command("in") == CommandResult { exit_code: 2, stderr: "modeplan: {message}\n" }
  })
}

test "a limit that the timer can't count is rounded down, and may leave a change unsafe"
    with scenarios {
  with_description("{crowded}\ntimer 4", () => {
    expect run_command("in --max-delay 12").exit_code == 0
    expect run_command("in --max-delay 11") == CommandResult {
      exit_code: 1,
      stdout: """
        change       verdict  bound  simulated  release delays
        run -> stop  UNSAFE       -     missed  -
        stop -> off  safe        10         10  none

        run -> stop: guard may miss its deadline of 10 with the longest delays allowed (brake +8)

        """,
    }
  })
}

test "a reason leaves out a task with no limit, whatever the timer's step" with scenarios {
  text = """
    task pump  priority 3 period 10 cost 4
    task free  priority 3 period 20 cost 1
    task brake priority 1 period 10 cost 2 max_delay 1
    task guard priority 1 period 10 cost 6
    mode run  pump guard
    mode stop free brake guard
    change run stop
    timer 7
    """

  (command, limits) =
    each(("in", "brake +0"), ("in --max-delay 999999999999", "free +999999999999, brake +0"))
  with_description(text, () => {
    expect run_command(command).stdout.lines().last()
      == "run -> stop: guard may miss its deadline of 10 with the longest delays allowed ({limits})"
  })
}

test "an unsafe trip's reason lists its limits in the timer's steps" with scenarios {
  with_description("{tripped}\ntimer 4", () => {
    expect run_command("in --max-delay 7").stdout.lines().last()
      == "start -> run -> stop: pump may miss its deadline of 30 with the longest delays allowed (valve +4, brake +4)"
  })
}

test "a trip is simulated as many times as was asked" with scenarios {
  text = """
    task guard priority 4 period 20 cost 1
    task valve priority 3 period 24 cost 11
    task brake priority 2 period 30 cost 6
    task pump priority 1 period 30 cost 15
    mode start guard pump
    mode run guard valve
    mode stop guard brake
    change start run
    trip stop
    """

  // The trip's first run isn't its longest.
  (command, longest_run) = each(("in", 31), ("in --runs 1", 30))
  with_description(text, () => {
    expect run_command(command) == CommandResult {
      stdout: """
        change                verdict  bound  simulated  release delays
        start -> run          safe        28         28  valve +4
        start -> stop         safe        23         23  brake +0
        run -> stop           safe        18         18  brake +0
        start -> run -> stop  safe        31         {longest_run}  brake +24

        """,
    }
  })
}

test "a trip is unsafe if the change from its new mode is, and for the same reason" with scenarios {
  text = """
    task brake priority 4 period 12 cost 4 max_delay 0
    task valve priority 3 period 8 cost 4
    task pump priority 2 period 24 cost 9
    task guard priority 1 period 30 cost 5
    mode start guard pump
    mode run guard valve
    mode stop valve brake
    change start run
    trip stop
    """

  with_description(text, () => {
    expect run_command("in") == CommandResult {
      exit_code: 1,
      stdout: """
        change                verdict  bound  simulated  release delays
        start -> run          safe        30         30  valve +0
        start -> stop         safe        30         30  brake +0, valve +22
        run -> stop           UNSAFE       -     missed  -
        start -> run -> stop  UNSAFE       -     missed  -

        run -> stop: guard may miss its deadline of 30 with the longest delays allowed (brake +0)
        start -> run -> stop: guard may miss its deadline of 30 with the longest delays allowed (brake +0)

        """,
    }
  })
}

test "a trip may be blamed on a task that the change has stopped" with scenarios {
  text = """
    task horn priority 5 period 20 cost 3 max_delay 0
    task left priority 4 period 20 cost 1 max_delay 1
    task right priority 4 period 20 cost 1 max_delay 2
    task down priority 4 period 20 cost 1 max_delay 3
    task free priority 3 period 20 cost 1
    task pump priority 2 period 20 cost 6 deadline 10
    task lamp priority 1 period 20 cost 1 max_delay 9
    mode start pump
    mode run lamp right left free
    mode stop down horn
    change start run
    trip stop
    """

  with_description(text, () => {
    expect run_command("in") == CommandResult {
      exit_code: 1,
      stdout: """
        change                verdict  bound  simulated  release delays
        start -> run          safe        10         10  right +0, left +0, free +0, lamp +0
        start -> stop         safe        10         10  horn +0, down +0
        run -> stop           safe         8          8  horn +0, down +0
        start -> run -> stop  UNSAFE       -     missed  -

        start -> run -> stop: pump may miss its deadline of 10 with the longest delays allowed (horn +0, right +2, left +1, down +3)

        """,
    }
  })
}

test "a mode that's declared below the trip line has its change to the trip's mode" with scenarios {
  text = """
    task brake priority 2 period 10 cost 5
    task guard priority 1 period 10 cost 6
    mode stop guard brake
    mode run guard
    trip stop
    mode off
    change off run
    """

  with_description(text, () => {
    expect run_command("in") == CommandResult {
      exit_code: 1,
      stdout: """
        change              verdict  bound  simulated  release delays
        off -> run          safe         6          6  guard +0
        run -> stop         UNSAFE       -     missed  -
        off -> stop         UNSAFE       -     missed  -
        off -> run -> stop  UNSAFE       -     missed  -

        run -> stop: guard may miss its deadline of 10 in stop, even with no change
        off -> stop: guard may miss its deadline of 10 in stop, even with no change
        off -> run -> stop: guard may miss its deadline of 10 in stop, even with no change

        """,
    }
  })
}

test "a timer and --max-delay limit every change, if none is listed" with scenarios {
  text = """
    task pump priority 3 period 10 cost 4
    task brake priority 2 period 10 cost 4
    task guard priority 1 period 10 cost 6
    mode run pump guard
    mode stop brake guard
    timer 4
    """

  with_description(text, () => {
    expect run_command("in --max-delay 11") == CommandResult {
      exit_code: 1,
      stdout: """
        change       verdict  bound  simulated  release delays
        run -> stop  UNSAFE       -     missed  -
        stop -> run  UNSAFE       -     missed  -

        run -> stop: guard may miss its deadline of 10 with the longest delays allowed (brake +8)
        stop -> run: guard may miss its deadline of 10 with the longest delays allowed (pump +8)

        """,
    }
  })
}

test "the columns line up if a name has accents" with scenarios {
  text = """
    task válvula priority 1 period 4 cost 2
    task registro priority 1 period 20 cost 3
    mode parada
    mode generación válvula registro
    change parada generación
    """

  with_description(text, () => {
    expect run_command("in") == CommandResult {
      exit_code: 1,
      stdout: """
        change                verdict  bound  simulated  release delays
        parada -> generación  UNSAFE       -    no miss  -

        parada -> generación: válvula may miss its deadline of 4 in generación, even with no change

        """,
    }
  })
}

test "a single mode is refused before a task that's in no mode is" with scenarios {
  text = """
    task pump priority 1 period 10 cost 6
    task lamp priority 2 period 10 cost 1
    mode run pump
    """

  with_description(text, () => {
    expect run_command("in")
      == CommandResult { exit_code: 2, stderr: "modeplan: a controller needs at least two modes\n" }
  })
}
