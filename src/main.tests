// These tests run the real main on a simulated machine.
import server/scenarios { CommandResult, run_command }

// Runs a test's commands on a machine where the file "in" holds this description.
fn with_description(text: Str, scene: fn()) {
  scenarios.run(main, autostart: false, files: [("in", text)], scene)
}

// A job of `guard` has 4 ticks to spare, and `pump` and `brake` each want 4.
const crowded = """
  task pump  priority 3 period 10 cost 4
  task brake priority 2 period 10 cost 4
  task guard priority 1 period 10 cost 6
  mode run  pump guard
  mode stop brake guard
  mode off
  change run stop
  change stop off
  """

test "safe changes are printed with their bounds and delays" with scenarios {
  with_description(crowded, () => {
    expect run_command("in") == CommandResult {
      stdout: """
        change       verdict  bound  simulated  release delays
        run -> stop  safe        14         14  brake +10
        stop -> off  safe        10         10  none

        """,
    }
  })
}

test "an unsafe change names its task, exits with 1, and leaves the others planned" with scenarios {
  with_description(crowded, () => {
    expect run_command("in --max-delay 9") == CommandResult {
      exit_code: 1,
      stdout: """
        change       verdict  bound  simulated  release delays
        run -> stop  UNSAFE       -     missed  -
        stop -> off  safe        10         10  none

        run -> stop: guard may miss its deadline of 10 with the longest delays allowed (brake +9)

        """,
    }
  })
}

test "a mode that doesn't fit alone is named, on the way in and on the way out" with scenarios {
  text = """
    task pump  priority 2 period 10 cost 5
    task guard priority 1 period 10 cost 6
    mode idle guard
    mode run  guard pump
    """

  with_description(text, () => {
    expect run_command("in") == CommandResult {
      exit_code: 1,
      stdout: """
        change       verdict  bound  simulated  release delays
        idle -> run  UNSAFE       -     missed  -
        run -> idle  UNSAFE       -     missed  -

        idle -> run: guard may miss its deadline of 10 in run, even with no change
        run -> idle: guard may miss its deadline of 10 in run, even with no change

        """,
    }
  })
}

test "a miss that the kernel doesn't show is still unsafe" with scenarios {
  text = """
    task guard priority 1 period 4 cost 2
    task log   priority 1 period 20 cost 3
    mode off
    mode run guard log
    change off run
    """

  with_description(text, () => {
    result = run_command("in")
    expect result.exit_code == 1
    expect result.stdout.lines()[1] == "off -> run  UNSAFE       -    no miss  -"
  })
}

test "of two incoming tasks that tie, the one that its mode lists first waits less" with scenarios {
  text = """
    task left  priority 2 period 10 cost 3
    task right priority 2 period 10 cost 3
    task pump  priority 1 period 10 cost 6
    mode run pump
    mode a   left right
    mode b   right left
    change run a
    change run b
    """

  with_description(text, () => {
    expect run_command("in") == CommandResult {
      stdout: """
        change    verdict  bound  simulated  release delays
        run -> a  safe        15         12  left +0, right +9
        run -> b  safe        15         12  right +0, left +9

        """,
    }
  })
}

test "of two tasks that tie and could miss, the one that's listed first is named" with scenarios {
  text = """
    task left  priority 1 period 10 cost 6
    task right priority 1 period 10 cost 6
    mode off
    mode a left right
    mode b right left
    change off a
    change off b
    """

  with_description(text, () => {
    expect run_command("in").stdout.lines()[4..] == [
      "off -> a: left may miss its deadline of 10 in a, even with no change",
      "off -> b: right may miss its deadline of 10 in b, even with no change",
    ]
  })
}

test "input that can't be used exits with 2" with scenarios {
  with_description("mode a pump", () => {
    expect run_command("in") == CommandResult {
      exit_code: 2,
      stderr: "modeplan: line 1: no task named pump is declared above\n",
    }

    expect run_command("x")
      == CommandResult { exit_code: 2, stderr: "modeplan: \"x\": no such file or folder\n" }
    expect run_command("").exit_code == 2
    expect run_command("in --max-delay -1").stderr.contains("--max-delay")
    expect run_command("in --runs 0").stderr.contains("--runs")
  })
}
