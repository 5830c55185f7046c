// What the whole command says about a row that's unsafe.
import server/scenarios { CommandResult, run_command }
import ./main { crowded, tripped, with_description }

// Modes that don't fit alone

test "a mode that doesn't fit alone is named, on the way in and on the way out" with scenarios {
  text = """
    task pump  priority 2 period 10 cost 5
    task guard priority 1 period 10 cost 6
    mode idle guard
    mode run  guard pump
    """

  with_description(text, () => {
    expect run_command("in") == CommandResult {
      exit_code: 1,
      stdout: """
        change       verdict  bound  simulated  release delays
        idle -> run  UNSAFE       -     missed  -
        run -> idle  UNSAFE       -     missed  -

        idle -> run: guard may miss its deadline of 10 in run, even with no change
        run -> idle: guard may miss its deadline of 10 in run, even with no change

        """,
    }
  })
}

test "a task that never gets to run is named, however far off its deadline is" with scenarios {
  text = """
    task pump  priority 3 period 10 cost 5
    task guard priority 2 period 10 cost 5
    task log   priority 1 period 1000000000000 cost 1
    mode idle guard log
    mode run  pump guard log
    change idle run
    """

  with_description(text, () => {
    expect run_command("in") == CommandResult {
      exit_code: 1,
      stdout: """
        change       verdict  bound  simulated  release delays
        idle -> run  UNSAFE       -    cut off  -

        idle -> run: log may miss its deadline of 1000000000000 in run, even with no change

        """,
    }
  })
}

test "of two tasks that tie and could miss, the one that's listed first is named" with scenarios {
  text = """
    task left  priority 1 period 10 cost 6
    task right priority 1 period 10 cost 6
    mode off
    mode a left right
    mode b right left
    change off a
    change off b
    """

  with_description(text, () => {
    expect run_command("in").stdout.lines()[4..] == [
      "off -> a: left may miss its deadline of 10 in a, even with no change",
      "off -> b: right may miss its deadline of 10 in b, even with no change",
    ]
  })
}

test "a trip's mode that doesn't fit alone is named in each row that reaches it" with scenarios {
  text = """
    task brake priority 2 period 10 cost 5
    task guard priority 1 period 10 cost 6
    mode off
    mode run  guard
    mode stop guard brake
    change off run
    trip stop
    """

  with_description(text, () => {
    expect run_command("in") == CommandResult {
      exit_code: 1,
      stdout: """
        change              verdict  bound  simulated  release delays
        off -> run          safe         6          6  guard +0
        off -> stop         UNSAFE       -     missed  -
        run -> stop         UNSAFE       -     missed  -
        off -> run -> stop  UNSAFE       -     missed  -

        off -> stop: guard may miss its deadline of 10 in stop, even with no change
        run -> stop: guard may miss its deadline of 10 in stop, even with no change
        off -> run -> stop: guard may miss its deadline of 10 in stop, even with no change

        """,
    }
  })
}

// Changes whose delays can't be long enough

test "an unsafe change names its task, exits with 1, and leaves the others planned" with scenarios {
  with_description(crowded, () => {
    expect run_command("in --max-delay 9") == CommandResult {
      exit_code: 1,
      stdout: """
        change       verdict  bound  simulated  release delays
        run -> stop  UNSAFE       -     missed  -
        stop -> off  safe        10         10  none

        run -> stop: guard may miss its deadline of 10 with the longest delays allowed (brake +9)

        """,
    }
  })
}

test "an unsafe change lists just the limits that can get in its task's way" with scenarios {
  text = """
    task pump  priority 3 period 10 cost 4
    task free  priority 3 period 20 cost 1
    task brake priority 1 period 10 cost 2 max_delay 1
    task guard priority 1 period 10 cost 6
    task log   priority 0 period 40 cost 1 max_delay 30
    mode run  pump guard
    mode stop free brake guard log
    change run stop
    """

  with_description(text, () => {
    expect run_command("in").stdout.lines()[3]
      == "run -> stop: guard may miss its deadline of 10 with the longest delays allowed (brake +1)"
  })
}

// The task that a trip is blamed on

test "a change keeps its row if its trip is unsafe, and the reason lists the limits of both"
    with scenarios {
  text = """
    task guard priority 4 period 12 cost 3
    task pump priority 3 period 12 cost 6
    task valve priority 2 period 15 cost 5 max_delay 4
    task brake priority 1 period 20 cost 8 max_delay 0
    mode start guard pump
    mode run guard valve
    mode stop guard brake
    change start run
    trip stop
    """

  with_description(text, () => {
    expect run_command("in") == CommandResult {
      exit_code: 1,
      stdout: """
        change                verdict  bound  simulated  release delays
        start -> run          safe        17         17  valve +2
        start -> stop         safe        20         20  brake +0
        run -> stop           safe        19         19  brake +0
        start -> run -> stop  UNSAFE       -     missed  -

        start -> run -> stop: brake may miss its deadline of 20 with the longest delays allowed (valve +4, brake +0)

        """,
    }
  })
}

test "a trip is unsafe if the change from its new mode is, and for the same reason" with scenarios {
  text = """
    task brake priority 4 period 12 cost 4 max_delay 0
    task valve priority 3 period 8 cost 4
    task pump priority 2 period 24 cost 9
    task guard priority 1 period 30 cost 5
    mode start guard pump
    mode run guard valve
    mode stop valve brake
    change start run
    trip stop
    """

  with_description(text, () => {
    expect run_command("in") == CommandResult {
      exit_code: 1,
      stdout: """
        change                verdict  bound  simulated  release delays
        start -> run          safe        30         30  valve +0
        start -> stop         safe        30         30  brake +0, valve +22
        run -> stop           UNSAFE       -     missed  -
        start -> run -> stop  UNSAFE       -     missed  -

        run -> stop: guard may miss its deadline of 30 with the longest delays allowed (brake +0)
        start -> run -> stop: guard may miss its deadline of 30 with the longest delays allowed (brake +0)

        """,
    }
  })
}

test "a trip may be blamed on a task that the change has stopped" with scenarios {
  text = """
    task horn priority 5 period 20 cost 3 max_delay 0
    task left priority 4 period 20 cost 1 max_delay 1
    task right priority 4 period 20 cost 1 max_delay 2
    task down priority 4 period 20 cost 1 max_delay 3
    task free priority 3 period 20 cost 1
    task pump priority 2 period 20 cost 6 deadline 10
    task lamp priority 1 period 20 cost 1 max_delay 9
    mode start pump
    mode run lamp right left free
    mode stop down horn
    change start run
    trip stop
    """

  with_description(text, () => {
    expect run_command("in") == CommandResult {
      exit_code: 1,
      stdout: """
        change                verdict  bound  simulated  release delays
        start -> run          safe        10         10  right +0, left +0, free +0, lamp +0
        start -> stop         safe        10         10  horn +0, down +0
        run -> stop           safe         8          8  horn +0, down +0
        start -> run -> stop  UNSAFE       -     missed  -

        start -> run -> stop: pump may miss its deadline of 10 with the longest delays allowed (horn +0, right +2, left +1, down +3)

        """,
    }
  })
}

test "an unsafe trip doesn't blame a task that a longer delay in the change would save"
    with scenarios {
  // With `t2 +2`, t1 could miss. But t2 may wait as long as it likes.
  text = """
    task t1 priority 2 period 15 cost 5 deadline 10 max_delay 0
    task t2 priority 3 period 5 cost 2
    task t3 priority 1 period 12 cost 3
    mode a t1 t3
    mode b t2
    mode c t1
    change a b
    trip c
    """

  with_description(text, () => {
    expect run_command("in") == CommandResult {
      exit_code: 1,
      stdout: """
        change       verdict  bound  simulated  release delays
        a -> b       safe        12         12  t2 +2
        a -> c       safe         8          8  none
        b -> c       safe         7          7  t1 +0
        a -> b -> c  UNSAFE       -     missed  -

        a -> b -> c: t3 may miss its deadline of 12 with the longest delays allowed (t1 +0)

        """,
    }
  })
}

// The limits that a trip's reason lists

test "a trip's reason names and lists the most urgent first, and then the change's before the trip's"
    with scenarios {
  // `pump` could miss too. `free` has no limit, and `lamp` can't get in the way.
  text = """
    task horn  priority 5 period 20 cost 4 max_delay 0
    task free  priority 5 period 20 cost 1
    task left  priority 4 period 20 cost 1 max_delay 1
    task right priority 4 period 20 cost 1 max_delay 2
    task up    priority 4 period 20 cost 1 max_delay 3
    task down  priority 4 period 20 cost 1 max_delay 4
    task fan   priority 3 period 20 cost 3
    task brake priority 2 period 20 cost 2 deadline 8 max_delay 0
    task pump  priority 1 period 20 cost 2 deadline 8
    task lamp  priority 0 period 20 cost 1 max_delay 9
    mode start fan pump
    mode run   lamp right left free
    mode stop  brake down up horn
    change start run
    trip stop
    """

  with_description(text, () => {
    expect run_command("in").stdout.lines().last()
      == "start -> run -> stop: brake may miss its deadline of 8 with the longest delays allowed (horn +0, right +2, left +1, down +4, up +3, brake +0)"
  })
}

test "--max-delay limits a trip's delays too" with scenarios {
  with_description(tripped, () => {
    expect run_command("in --max-delay 10").exit_code == 0
    expect run_command("in --max-delay 6").stdout.lines().last()
      == "start -> run -> stop: pump may miss its deadline of 30 with the longest delays allowed (valve +6, brake +6)"
  })
}

test "a trip's reason lists the change's limit, though no trip delay has one" with scenarios {
  // The valve can't wait for the pump, so its job is unfinished when the brake has waited longest.
  text = """
    task pump  priority 3 period 1000000000000 cost 600000000000
    task brake priority 2 period 1000000000000 cost 100000000000
    task valve priority 1 period 1000000000000 cost 500000000000 max_delay 100000000000
    mode start pump
    mode run   valve
    mode stop  valve brake
    change start run
    trip stop
    """

  with_description(text, () => {
    expect run_command("in").stdout.lines().last()
      == "start -> run -> stop: valve may miss its deadline of 1000000000000 with the longest delays allowed (valve +100000000000)"
  })
}

test "a trip's reason has no brackets if no delay has a limit" with scenarios {
  text = """
    task brake priority 2 period 1000000000000 cost 400000000000
    task pump  priority 1 period 1000000000000 cost 700000000000
    mode off
    mode run  pump
    mode stop brake
    change off run
    trip stop
    timer 600000000000
    """

  with_description(text, () => {
    expect run_command("in").stdout.lines().last()
      == "off -> run -> stop: pump may miss its deadline of 1000000000000 with the longest delays allowed"
  })
}

// Limits in a timer's steps

test "a limit that the timer can't count is rounded down, and may leave a change unsafe"
    with scenarios {
  with_description("{crowded}\ntimer 4", () => {
    expect run_command("in --max-delay 12").exit_code == 0
    expect run_command("in --max-delay 11") == CommandResult {
      exit_code: 1,
      stdout: """
        change       verdict  bound  simulated  release delays
        run -> stop  UNSAFE       -     missed  -
        stop -> off  safe        10         10  none

        run -> stop: guard may miss its deadline of 10 with the longest delays allowed (brake +8)

        """,
    }
  })
}

test "a timer and --max-delay limit every change, if none is listed" with scenarios {
  text = """
    task pump priority 3 period 10 cost 4
    task brake priority 2 period 10 cost 4
    task guard priority 1 period 10 cost 6
    mode run pump guard
    mode stop brake guard
    timer 4
    """

  with_description(text, () => {
    expect run_command("in --max-delay 11") == CommandResult {
      exit_code: 1,
      stdout: """
        change       verdict  bound  simulated  release delays
        run -> stop  UNSAFE       -     missed  -
        stop -> run  UNSAFE       -     missed  -

        run -> stop: guard may miss its deadline of 10 with the longest delays allowed (brake +8)
        stop -> run: guard may miss its deadline of 10 with the longest delays allowed (pump +8)

        """,
    }
  })
}

test "a reason leaves out a task with no limit, whatever the timer's step" with scenarios {
  text = """
    task pump  priority 3 period 10 cost 4
    task free  priority 3 period 20 cost 1
    task brake priority 1 period 10 cost 2 max_delay 1
    task guard priority 1 period 10 cost 6
    mode run  pump guard
    mode stop free brake guard
    change run stop
    timer 7
    """

  (command, limits) =
    each(("in", "brake +0"), ("in --max-delay 999999999999", "free +999999999999, brake +0"))
  with_description(text, () => {
    expect run_command(command).stdout.lines().last()
      == "run -> stop: guard may miss its deadline of 10 with the longest delays allowed ({limits})"
  })
}

test "an unsafe trip's reason lists its limits in the timer's steps" with scenarios {
  with_description("{tripped}\ntimer 4", () => {
    expect run_command("in --max-delay 7").stdout.lines().last()
      == "start -> run -> stop: pump may miss its deadline of 30 with the longest delays allowed (valve +4, brake +4)"
  })
}
