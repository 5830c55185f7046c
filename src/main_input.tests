// What the whole command refuses with exit code 2, and what it accepts all the same.
import server/scenarios { CommandResult, run_command }
import ./main { short_wait, with_description }

// Refused

test "input that can't be used exits with 2" with scenarios {
  with_description("mode a pump", () => {
    expect run_command("in") == CommandResult {
      exit_code: 2,
      stderr: "modeplan: line 1: no task named pump is declared above\n",
    }

    expect run_command("x")
      == CommandResult { exit_code: 2, stderr: "modeplan: \"x\": no such file or folder\n" }
    expect run_command("").exit_code == 2
    expect run_command("in --max-delay -1").stderr.contains("--max-delay")
    expect run_command("in --runs 0").stderr.contains("--runs")
  })
}

test "a single mode is refused before a task that's in no mode is" with scenarios {
  text = """
    task pump priority 1 period 10 cost 6
    task lamp priority 2 period 10 cost 1
    mode run pump
    """

  with_description(text, () => {
    expect run_command("in")
      == CommandResult { exit_code: 2, stderr: "modeplan: a controller needs at least two modes\n" }
  })
}

test "a task that's in no mode is refused, with no table" with scenarios {
  text = """
    task pump  priority 3 period 10 cost 6
    task guard priority 2 period 10 cost 6
    task lamp  priority 1 period 10 cost 1
    mode run pump
    mode off
    """

  with_description(text, () => {
    expect run_command("in")
      == CommandResult { exit_code: 2, stderr: "modeplan: line 2: guard is in no mode\n" }
  })
}

test "a mode whose name has a # is refused, and doesn't pass for an empty one" with scenarios {
  text = """
    task p priority 2 period 10 cost 6
    task q priority 1 period 10 cost 6
    mode a p
    mode b q
    mode {each("unit #2", "C#")} p q
    """

  with_description(text, () => {
    result = run_command("in")
    expect result.exit_code == 2 and result.stdout == ""
    expect result.stderr.starts_with("modeplan: line 5: ")
  })
}

test "a second trip line is refused" with scenarios {
  with_description("{short_wait}\nmode stop valve\ntrip stop\ntrip run", () => {
    expect run_command("in")
      == CommandResult { exit_code: 2, stderr: "modeplan: line 8: there's already a trip line\n" }
  })
}

test "a bad timer line is refused, with no table" with scenarios {
  (text, message) = each(
    ("{short_wait}\ntimer 0", "line 6: timer needs a whole number from 1 to 1,000,000,000,000"),
    ("timer 5\n{short_wait}\ntimer 5", "line 7: there's already a timer line"),
    ("timer 5 ms\n{short_wait}", "line 1: expected timer STEP"),
  )

  with_description(text, () => {
    expect run_command("in") == CommandResult { exit_code: 2, stderr: "modeplan: {message}\n" }
  })
}

// Accepted

test "a task counts as listed even if no change mentions its mode" with scenarios {
  text = """
    task pump priority 3 period 10 cost 6
    task lamp priority 1 period 10 cost 1
    mode run pump
    mode off
    mode test lamp
    change run off
    """

  with_description(text, () => {
    expect run_command("in") == CommandResult {
      stdout: """
        change      verdict  bound  simulated  release delays
        run -> off  safe         6          6  none

        """,
    }
  })
}

test "a comment may fill its line or stand apart, and may hold any #" with scenarios {
  text = """
    #Unit #2, or C#
    task p priority 2 period 10 cost 6 # as in unit #2
    task q priority 1 period 10 cost 6\t#\tslow
      #mode c p q
    mode a p #
    mode b q # p
    ## Changes
    change a b #
    """

  with_description(text, () => {
    expect run_command("in") == CommandResult {
      stdout: """
        change  verdict  bound  simulated  release delays
        a -> b  safe        12         12  q +2

        """,
    }
  })
}
