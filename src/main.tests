// Runs the real main on a simulated machine. This file has the helpers for that, and the tests of
// how a run fails. end_to_end/ has a file of tests for each other subject.
import server/scenarios { CommandResult, run_command, start_command, write_file }
import ./texts { PlanText, swapping_cloud }

pub const example_plan: Str = embed "../example/plan.json"
pub const example_forecast: Str = embed "../example/forecast.txt"

// The machine has the example's files, as "plan" and "sky".
pub fn with_example(scene: fn()) {
  scenarios.run(
    main,
    autostart: false,
    files: [("plan", example_plan), ("sky", example_forecast)],
    scene,
  )
}

pub fn refused(message: Str) -> CommandResult {
  CommandResult { exit_code: 2, stderr: "aurora: {message}\n" }
}

// Runs the command on this plan, with this forecast on standard input.
pub fn expect_outcome(plan: Str, sky: Str, expected: CommandResult, command: Str = "plan -") {
  with_example(() => {
    write_file("plan", plan)
    expect run_command(command, input: sky) == expected
  })
}

test "bad input gives no advice" with scenarios {
  with_example(() => {
    expect run_command("x sky") == refused(`"x": no such file or folder`)
    expect run_command("plan x") == refused(`"x": no such file or folder`)
    expect run_command("plan -", input: "low\n5 500\n")
      == refused("forecast, line 2: 500 isn't a whole number from 0 to 100, or ?")
    expect run_command("plan -", input: "hour 21:00 sun -20 moon 0\nlow\n5 5\nend\n")
      == refused("plan: Grótta is outside the grid of 2 by 1 cells")
    write_file("plan", example_plan.replace("01:30", "late"))
    expect run_command("plan sky")
      == refused(`plan: "tour.return_by": must be a time from 00:00 to 23:59`)
    write_file("plan", example_plan.replace("Háifoss", "Grótta"))
    expect run_command("plan sky") == refused("plan: Grótta is listed twice")
    expect run_command("plan").exit_code == 2
  })
}

test "a number that's out of range is told its true range" with scenarios {
  (from, to, message) = each(
    (`"low": 100`, `"low": 300`, `plan: "weights.low": must be 0 to 100`),
    (`"column": 2`, `"column": -1`, `plan: "stops[1].column": must be at least 1`),
  )

  expect_outcome(PlanText {}.json().replace(from, to), swapping_cloud(), refused(message))
}

test "a reader that goes away ends the tool with 141" with scenarios {
  with_example(() => {
    process = start_command("plan sky")
    process.close_output()
    expect process.wait_for_exit(1m) == 141
  })
}
