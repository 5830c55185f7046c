// What the whole command shows in the simulated column. test/run.sh has the runs that are cut off.
import server/scenarios { CommandResult, run_command }
import ./main { with_description }

// Runs of safe rows

test "a safe change is simulated as many times as was asked" with scenarios {
  text = """
    task servo priority 10 period 7 cost 2
    task valve priority 3 period 16 cost 3 deadline 14
    task probe priority 1 period 19 cost 2 deadline 4
    mode a probe servo
    mode b servo valve
    change a b
    """

  // The first run isn't the longest.
  (command, longest_run) = each(("in", 9), ("in --runs 100", 9), ("in --runs 1", 7))
  with_description(text, () => {
    expect run_command(command) == CommandResult {
      stdout: """
        change  verdict  bound  simulated  release delays
        a -> b  safe         9          {longest_run}  valve +4

        """,
    }
  })
}

test "a trip is simulated as many times as was asked" with scenarios {
  text = """
    task guard priority 4 period 20 cost 1
    task valve priority 3 period 24 cost 11
    task brake priority 2 period 30 cost 6
    task pump priority 1 period 30 cost 15
    mode start guard pump
    mode run guard valve
    mode stop guard brake
    change start run
    trip stop
    """

  // The trip's first run isn't its longest.
  (command, longest_run) = each(("in", 31), ("in --runs 1", 30))
  with_description(text, () => {
    expect run_command(command) == CommandResult {
      stdout: """
        change                verdict  bound  simulated  release delays
        start -> run          safe        28         28  valve +4
        start -> stop         safe        23         23  brake +0
        run -> stop           safe        18         18  brake +0
        start -> run -> stop  safe        31         {longest_run}  brake +24

        """,
    }
  })
}

// Replays of unsafe rows

test "a replay goes on for a million jobs to reach its miss" with scenarios {
  text = """
    task fast priority 2 period 10 cost 5
    task log  priority 1 period 10000000 cost 5000001
    mode a fast log
    mode b fast
    change a b
    """

  with_description(text, () => {
    expect run_command("in") == CommandResult {
      exit_code: 1,
      stdout: """
        change  verdict  bound  simulated  release delays
        a -> b  UNSAFE       -     missed  -

        a -> b: log may miss its deadline of 10000000 in a, even with no change

        """,
    }
  })
}

test "a miss that the kernel doesn't show is still unsafe" with scenarios {
  text = """
    task guard priority 1 period 4 cost 2
    task log   priority 1 period 20 cost 3
    mode off
    mode run guard log
    change off run
    """

  with_description(text, () => {
    result = run_command("in")
    expect result.exit_code == 1
    expect result.stdout.lines()[1] == "off -> run  UNSAFE       -    no miss  -"
  })
}

test "a mode that's overloaded by tasks that tie is seen to miss" with scenarios {
  // With the first, it's `right` that misses. With the second, it's the second job of `left`.
  text = """
    task left  priority 1 period 10 cost 6
    task right priority 1 {each("period 10 cost 6", "period 50 cost 40")}
    mode off
    mode run left right
    change off run
    """

  with_description(text, () => {
    expect run_command("in").stdout.lines()[1] == "off -> run  UNSAFE       -     missed  -"
  })
}
