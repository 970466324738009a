// These tests run the real main on a simulated machine, with the real C module.
import server/scenarios { CommandResult, run_command }

fn with_tool(scene: fn()) { scenarios.run(main, autostart: false, scene) }

test "the old module steers" with scenarios {
  with_tool(() => {
    expect run_command("old-curve", input: "128,128\n255,128\r\n128,80")
      == CommandResult { stdout: "0,0\n600,0\n0,-108\n" }
    expect run_command("old-curve") == CommandResult {}
  })
}

test "a garbled line stops the pointer, and steering goes on" with scenarios {
  with_tool(() => {
    expect run_command("old-curve", input: "255,128\n25x\n0,128\n") == CommandResult {
      exit_code: 1,
      stdout: "600,0\n0,0\n-600,0\n",
      stderr: "joyfit: line 2: expected X,Y, each from 0 to 255\n",
    }
  })
}
