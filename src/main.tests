// These tests run the real main on a simulated machine, and check its table. The other tests of the
// whole command are in main_input.tests, main_reasons.tests and main_simulations.tests.
import random
import server/scenarios { CommandResult, run_command }
import ./controller { Task }
import ./random_descriptions { changes_between, describe, scaled_modes }

// Runs a test's commands on a machine where the file "in" holds this description.
pub fn with_description(text: Str, scene: fn()) {
  scenarios.run(main, autostart: false, files: [("in", text)], scene)
}

// A job of `guard` has 4 ticks to spare, and `pump` and `brake` each want 4.
pub const crowded = """
  task pump  priority 3 period 10 cost 4
  task brake priority 2 period 10 cost 4
  task guard priority 1 period 10 cost 6
  mode run  pump guard
  mode stop brake guard
  mode off
  change run stop
  change stop off
  """

// `valve` has to wait 6 ticks, for `pump` to finish.
pub const short_wait = """
  task valve priority 2 period 10 cost 4
  task pump priority 1 period 10 cost 6 deadline 8
  mode start pump
  mode run valve
  change start run
  """

// A change and its trip, which are both safe but need delays.
pub const tripped = """
  task valve priority 4 period 10 cost 4
  task brake priority 3 period 12 cost 4
  task guard priority 2 period 24 cost 11
  task pump priority 1 period 30 cost 5
  mode start guard pump
  mode run valve guard
  mode stop brake guard
  change start run
  trip stop
  """

// Changes

test "safe changes are printed with their bounds and delays" with scenarios {
  with_description(crowded, () => {
    expect run_command("in") == CommandResult {
      stdout: """
        change       verdict  bound  simulated  release delays
        run -> stop  safe        14         14  brake +10
        stop -> off  safe        10         10  none

        """,
    }
  })
}

test "of two incoming tasks that tie, the one that its mode lists first waits less" with scenarios {
  text = """
    task left  priority 2 period 10 cost 3
    task right priority 2 period 10 cost 3
    task pump  priority 1 period 10 cost 6
    mode run pump
    mode a   left right
    mode b   right left
    change run a
    change run b
    """

  with_description(text, () => {
    expect run_command("in") == CommandResult {
      stdout: """
        change    verdict  bound  simulated  release delays
        run -> a  safe        15         12  left +0, right +9
        run -> b  safe        15         12  right +0, left +9

        """,
    }
  })
}

test "the columns line up if a name has accents" with scenarios {
  text = """
    task válvula priority 1 period 4 cost 2
    task registro priority 1 period 20 cost 3
    mode parada
    mode generación válvula registro
    change parada generación
    """

  with_description(text, () => {
    expect run_command("in") == CommandResult {
      exit_code: 1,
      stdout: """
        change                verdict  bound  simulated  release delays
        parada -> generación  UNSAFE       -    no miss  -

        parada -> generación: válvula may miss its deadline of 4 in generación, even with no change

        """,
    }
  })
}

// Trips

test "a trip row follows the changes, with delays of its own" with scenarios {
  with_description(tripped, () => {
    expect run_command("in") == CommandResult {
      stdout: """
        change                verdict  bound  simulated  release delays
        start -> run          safe        24         24  valve +4
        start -> stop         safe        24         24  brake +0
        run -> stop           safe        23         23  brake +1
        start -> run -> stop  safe        20         20  brake +10

        """,
    }
  })
}

test "an unsafe change has no trip row" with scenarios {
  with_description(tripped, () => {
    expect run_command("in --max-delay 3") == CommandResult {
      exit_code: 1,
      stdout: """
        change         verdict  bound  simulated  release delays
        start -> run   UNSAFE       -     missed  -
        start -> stop  safe        24         24  brake +0
        run -> stop    safe        23         23  brake +1

        start -> run: pump may miss its deadline of 30 with the longest delays allowed (valve +3)

        """,
    }
  })
}

test "a change's delays leave room for its trip" with scenarios {
  text = """
    task brake priority 4 period 12 cost 4 max_delay 0
    task pump priority 3 period 15 cost 5
    task valve priority 2 period 15 cost 4
    task guard priority 1 period 20 cost 5
    mode start pump guard
    mode run valve guard
    mode stop brake guard
    trip stop
    change run stop
    change start run
    """

  with_description(text, () => {
    expect run_command("in") == CommandResult {
      stdout: """
        change                verdict  bound  simulated  release delays
        run -> stop           safe        17         17  brake +0
        start -> run          safe        14         14  valve +6
        start -> stop         safe        18         18  brake +0
        start -> run -> stop  safe        18         18  brake +0

        """,
    }
  })
}

test "a trip's bound waits for a task that the change planned" with scenarios {
  with_description("{short_wait}\nmode stop valve\ntrip stop", () => {
    expect run_command("in") == CommandResult {
      stdout: """
        change                verdict  bound  simulated  release delays
        start -> run          safe        10         10  valve +6
        start -> stop         safe        10         10  valve +6
        run -> stop           safe         4          4  none
        start -> run -> stop  safe        10         10  none

        """,
    }
  })
}

test "a trip starts a task again that the change has just stopped" with scenarios {
  text = """
    task guard priority 3 period 8 cost 3
    task brake priority 2 period 12 cost 5
    task pump priority 1 period 20 cost 10
    mode run guard pump
    mode stop guard brake
    trip stop
    """

  with_description(text, () => {
    expect run_command("in") == CommandResult {
      stdout: """
        change               verdict  bound  simulated  release delays
        run -> stop          safe        24         24  brake +16
        stop -> run          safe        24         24  pump +4
        stop -> run -> stop  safe        28         28  brake +20

        """,
    }
  })
}

test "a mode that's declared below the trip line has its change to the trip's mode" with scenarios {
  text = """
    task brake priority 2 period 10 cost 5
    task guard priority 1 period 10 cost 6
    mode stop guard brake
    mode run guard
    trip stop
    mode off
    change off run
    """

  with_description(text, () => {
    expect run_command("in") == CommandResult {
      exit_code: 1,
      stdout: """
        change              verdict  bound  simulated  release delays
        off -> run          safe         6          6  guard +0
        run -> stop         UNSAFE       -     missed  -
        off -> stop         UNSAFE       -     missed  -
        off -> run -> stop  UNSAFE       -     missed  -

        run -> stop: guard may miss its deadline of 10 in stop, even with no change
        off -> stop: guard may miss its deadline of 10 in stop, even with no change
        off -> run -> stop: guard may miss its deadline of 10 in stop, even with no change

        """,
    }
  })
}

// Timers

test "a timer's step may be longer than every period" with scenarios {
  with_description("{short_wait}\ntimer 25", () => {
    expect run_command("in") == CommandResult {
      stdout: """
        change        verdict  bound  simulated  release delays
        start -> run  safe        29         29  valve +25

        """,
    }
  })
}

const timed_trip = """
  task valve priority 4 period 12 cost 5
  task brake priority 3 period 24 cost 9
  task pump priority 2 period 40 cost 14
  task guard priority 1 period 40 cost 8
  mode start guard pump
  mode run valve guard
  mode stop brake guard
  change start run
  trip stop
  """

test "a timer that lengthens a change's delay can shorten its trip's" with scenarios {
  with_description("timer 5  # the controller's tick\n{timed_trip}", () => {
    expect run_command("in") == CommandResult {
      stdout: """
        change                verdict  bound  simulated  release delays
        start -> run          safe        37         37  valve +5
        start -> stop         safe        40         40  brake +0
        run -> stop           safe        22         22  brake +0
        start -> run -> stop  safe        31         31  brake +15

        """,
    }
  })
}

test "a timer that counts every tick changes nothing" with scenarios {
  with_description("{timed_trip}\n{each("", "timer 1")}", () => {
    expect run_command("in") == CommandResult {
      stdout: """
        change                verdict  bound  simulated  release delays
        start -> run          safe        37         37  valve +1
        start -> stop         safe        40         40  brake +0
        run -> stop           safe        22         22  brake +0
        start -> run -> stop  safe        35         35  brake +19

        """,
    }
  })
}

// Generated descriptions

// Returns the row for this outcome, with single spaces between its words.
fn expected_row(change: Change, outcome: Outcome) -> Text {
  rest = match outcome {
    :safe(plan, timing) => {
      :complete(longest_run) = timing else panic("runs that were asked for aren't cut off")
      delays = plan.members
        .filter(member => member.role is :incoming)
        .map(member => "{member.task.name} +{member.delay}")
      "safe {plan.bound} {longest_run} {if delays.is_empty() { "none" } else { delays.join(", ") }}"
    }
    :unsafe(_, replay) => "UNSAFE - {replay.name.replace("_", " ")} -"
  }

  "{change.from.name} -> {change.to.name} {rest}"
}

// The proofs stop at the table's cells. This follows them to standard output.
test "what's printed is the plan for the controller that was described" (seed: u64) with scenarios {
  var rng = random.new(seed)
  scale = 10.pow(rng.below(11))
  modes = scaled_modes(edit rng, scale)
  var listed = List<Change>()
  if rng.chance(0.5) { listed = changes_between(modes).filter(_ => rng.chance(0.5)) }
  rng.shuffle(edit listed)
  changes = if listed.is_empty() { changes_between(modes) } else { copy listed }
  max_delay = if rng.chance(0.5) { max_ticks } else { rng.below(12 * scale) }

  // A timer line may come first or last.
  step = each(1, rng.between(1, 9 * scale))
  timer_line = if step == 1 and rng.chance(0.5) { "" } else { "timer {step}\n" }
  rest = describe(edit rng, modes, listed)

  with_description(if rng.chance(0.5) { timer_line + rest } else { rest + timer_line }, () => {
    result = run_command("in --runs 3 --max-delay {max_delay}")
    lines = result.stdout.lines().map(line => line.words().list().join(" "))
    var explanations = List<Text>()
    for index, change in changes {
      outcome = examine(change, none, max_delay, step, 3).own.outcome
      expect lines[1 + index] == expected_row(change, outcome)
      :unsafe(hazard, _) = outcome else continue
      Task { name, deadline, .. } = hazard.members[hazard.offender].task
      explanations.push("{change}: {name} may miss its deadline of {deadline} ")
    }

    below = lines[1 + changes.size..].filter(line => not line.is_empty())
    expect below.size == explanations.size
    for index, explanation in explanations { expect below[index].starts_with(explanation) }
    expect result.exit_code == if explanations.is_empty() { 0 } else { 1 }
    expect result.stderr == ""
  })
}
