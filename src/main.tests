// These tests run the real main on a simulated machine.
import server/scenarios { CommandResult, run_command }

// Runs a test's commands on a machine where the file "in" holds this description.
fn with_description(text: Str, scene: fn()) {
  scenarios.run(main, autostart: false, files: [("in", text)], scene)
}

test "each change is listed" with scenarios {
  with_description("mode a\nmode b", () => {
    expect run_command("in") == CommandResult { stdout: "a -> b\nb -> a\n" }
  })
}

test "input that can't be used exits with 2" with scenarios {
  with_description("mode a pump", () => {
    expect run_command("in") == CommandResult {
      exit_code: 2,
      stderr: "modeplan: line 1: no task named pump is declared above\n",
    }

    expect run_command("x")
      == CommandResult { exit_code: 2, stderr: "modeplan: \"x\": no such file or folder\n" }
    expect run_command("").exit_code == 2
  })
}
