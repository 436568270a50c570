// These tests run the real main on a simulated machine.
import server/scenarios { CommandResult, run_command }

fn with_tool(scene: fn()) {
  scenarios.run(main, autostart: false, files: [("taken", "")], scene)
}

test "sheet prints the chosen puzzle, which is medium by default" with scenarios {
  with_tool(() => {
    expect run_command("sheet --seed 7 --grade hard")
      == CommandResult { stdout: sheet_of(chronicle.compose(7, :hard)) }
    expect run_command("sheet -s 0").stdout.contains("Medium puzzle no. 0")
  })
}

test "key prints the key to the same puzzle" with scenarios {
  with_tool(() => {
    expect run_command("key -s 7 -g easy")
      == CommandResult { stdout: key.draw(chronicle.compose(7, :easy)) }
  })
}

test "a wrong command line exits with 2" with scenarios {
  with_tool(() => {
    for arguments in ["", "sheet", "key", "sheet -s x", "sheet --seed=-1", "sheet -s 1 -g brutal"] {
      outcome = run_command(arguments)
      expect outcome.exit_code == 2 and outcome.stdout == "" and outcome.stderr != ""
    }
  })
}
