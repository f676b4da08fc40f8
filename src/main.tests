// These tests run the real main on a simulated machine.
import server/scenarios { becomes_true, run_command, start_command }

fn with_tool(scene: fn()) { scenarios.run(main, autostart: false, scene) }

test "the game answers each line as it arrives, and stops at quit" with scenarios {
  with_tool(() => {
    game = start_command("--seed 1")
    expect becomes_true(1s, () => game.stdout().contains("12 turns to dusk"))
    game.type_text("wait\n")
    expect becomes_true(1s, () => game.stdout().contains("11 turns to dusk"))
    game.type_text("quit\n")
    expect game.wait_for_exit(1s) == 0
    expect game.stdout().ends_with("--seed 1 --level 1\nThen type:\n  wait\n\n")
  })
}

test "the game ends with its input, and survives bytes that aren't text" with scenarios {
  with_tool(() => {
    result = run_command("--level 2", input: [0xff, 0x1b, '\r', '\n', 'w', 'a', 'i', 't'])
    expect result.exit_code == 0 and result.stderr == ""
    expect result.stdout.contains("Level 2 of 6") and result.stdout.contains("15 turns to dusk")
    expect not result.stdout.has(0x1b)
  })
}

test "a bad seed or level is refused" with scenarios {
  with_tool(() => {
    for arguments in ["--level 0", "--level 7", "--seed carrot"] {
      result = run_command(arguments)
      expect result.exit_code == 2 and result.stdout == ""
      expect result.stderr.contains(arguments.cut(' ').0)
    }
  })
}
