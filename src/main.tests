// These tests run the real main on a simulated machine.
import server/scenarios { CommandResult, run_command }

const cottages: Str = embed "../examples/cottages.json"
const cottages_report: Str = embed "../examples/cottages.txt"

fn with_tool(scene: fn()) {
  scenarios.run(
    main,
    autostart: false,
    files: [("ride.json", cottages), ("empty.json", "\{}")],
    scene,
  )
}

test "the example's report" with scenarios {
  with_tool(() => {
    expect run_command("ride.json") == CommandResult { stdout: cottages_report }
  })
}

test "a missing or faulty ride file exits with 2" with scenarios {
  with_tool(() => {
    expect run_command("x")
      == CommandResult { exit_code: 2, stderr: "ride-preview: \"x\": no such file or folder\n" }
    expect run_command("empty.json")
      == CommandResult { exit_code: 2, stderr: "ride-preview: empty.json: \"name\": is needed\n" }
  })
}
