// Runs the command on one of the owner's cases. The other files in this folder each test one
// subject through the whole command.
import server/scenarios { CommandResult, run_command, write_file }

// A policy, any loads, and the report that they must give.
pub data Case { policy: Str, loads: Str = "", report: Str }

pub fn run_case(given: Case, options: Str = "") -> CommandResult {
  write_file("policy.json", given.policy)
  write_file("loads.json", given.loads)
  run_command("policy.json --loads loads.json {options}")
}

pub fn expect_report(given: Case, options: Str) {
  write_file("policy.json", given.policy)
  expect run_command("policy.json {options}") == CommandResult { stdout: given.report }
}

pub fn expect_refused(result: CommandResult, report: Str) {
  expect result.stdout == report
  expect result.exit_code == 4 and result.stderr.contains("overload")
}
