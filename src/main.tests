// Runs the real main on a simulated machine. The tests that do so are in command/, by subject.
import server/scenarios { CommandResult }

pub const example: Str = embed "../examples/cdn.json"
pub const example_loads: Str = embed "../examples/loads.json"

pub fn with_tool(scene: fn()) {
  scenarios.run(
    main,
    autostart: false,
    files: [("cdn.json", example), ("loads.json", example_loads), ("out.json", "old")],
    scene,
  )
}

pub fn refusal(exit_code: u8, message: Str) -> CommandResult {
  CommandResult { exit_code, stderr: "flatten-policy: {message}\n" }
}
