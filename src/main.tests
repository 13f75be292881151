// These tests run the real main on a simulated machine.
import server/scenarios { CommandResult, run_command }

const berry = "r = red Berry\ng = green Leaf\n.g.\nrrr\n"

fn with_tool(scene: fn()) {
  scenarios.run(main, autostart: false, files: [("berry", berry), ("typo", "r = red\nrx\n")], scene)
}

test "prints a thread count for each color" with scenarios {
  // 1.5 cm between the tails is enough for one cross, which takes 0.84 cm.
  count = """
    Color  Crosses  Threads  To cut    Used
    Berry        3        3  0.29 m  0.27 m
    Leaf         1        1  0.10 m  0.09 m
    Total        4        4  0.38 m  0.36 m

    """
  with_tool(() => {
    expect run_command("berry --thread 9.5") == CommandResult { stdout: count }
  })
}

test "shorter tails and finer cloth take fewer threads" with scenarios {
  with_tool(() => {
    for option in ["--tail 3", "--count 32"] {
      expect run_command("berry --thread 9.5 {option}").stdout.contains("Berry        3        1")
    }
  })
}

test "refuses limits that nothing can be stitched within" with scenarios {
  with_tool(() => {
    short = run_command("berry --thread 8.8")
    expect short.exit_code == 2 and short.stderr.contains("--thread is too short")
    for option in ["--jump 0", "--count 0", "--tail=-1", "--top upright"] {
      expect run_command("berry {option}").exit_code == 2
    }
  })
}

test "says what's wrong with a chart" with scenarios {
  with_tool(() => {
    expect run_command("typo") == CommandResult {
      exit_code: 1,
      stderr: "needle: typo: line 2: 'x' isn't in the key above this row\n",
    }

    expect run_command("lost")
      == CommandResult { exit_code: 2, stderr: "needle: \"lost\": no such file or folder\n" }
  })
}
