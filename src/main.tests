// These tests run the real main on a simulated machine.
import server/scenarios { CommandResult, run_command }

const berry = "r = red Berry\ng = green Leaf\n.g.\nrrr\n"

fn with_tool(scene: fn()) {
  scenarios.run(main, autostart: false, files: [("berry", berry), ("typo", "r = red\nrx\n")], scene)
}

test "prints a line for each color" with scenarios {
  with_tool(() => {
    expect run_command("berry") == CommandResult { stdout: "Berry: 3\nLeaf: 1\n" }
  })
}

test "says what's wrong with a chart" with scenarios {
  with_tool(() => {
    expect run_command("typo") == CommandResult {
      exit_code: 1,
      stderr: "needle: typo: line 2: 'x' isn't in the key above this row\n",
    }

    expect run_command("lost")
      == CommandResult { exit_code: 2, stderr: "needle: \"lost\": no such file or folder\n" }
  })
}
