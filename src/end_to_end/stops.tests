// The stops' names and places.
import server/scenarios { CommandResult, run_command, write_file }
import ../main { example_plan, expect_outcome, refused, with_example }
import ../texts { PlanText, StopText, four_stops, mixed_sky, swapping_cloud }

test "a pasted name is as clean in the advice as in the table" with scenarios {
  plan = PlanText {
    return_by: "01:00",
    stops: [
      StopText { name: `Hvalfjörður\u200e`, column: 1, drive_minutes: 50 },
      StopText { name: `\u200fÞingvellir`, column: 2, drive_minutes: 45 },
    ],
    links: [("Hvalfjörður", "Þingvellir", 25, "open")],
  }

  stdout = """
    ┌ 22:00 ┐ ┌ 23:00 ┐
    │2A1B   │ │2A1B   │
    └───────┘ └───────┘
    Score  ·· 1-19  ░░ 20-39  ▒▒ 40-59  ▓▓ 60-79  ██ 80-100
    Stops  1 first choice  2 second choice  o other  x road closed
    Trip   A first stop  B second stop

    Stop         21:00  22:00  23:00  00:00  Best visit
    Hvalfjörður   (0)*   90     20     (0)*  66 from 22:00
    Þingvellir    (0)*   20     90     (0)*  66 from 22:30
    ( ) not known to be dark enough   * a cautious value stands in for a missing forecast

    Hvalfjörður, then Þingvellir: 90 from 22:00

    GO
    First choice:  Þingvellir, score 66
      Depart at 21:45, watch from 22:30 to 00:00, and be back at 00:45.
    Second choice: Hvalfjörður, score 66
      Depart at 21:10, watch from 22:00 to 23:30, and be back at 00:20.
    Two stops:     Hvalfjörður, then Þingvellir, score 90
      Depart at 21:10, and watch from 22:00 to 22:35.
      Drive on, watch from 23:00 to 23:55, and be back at 00:40.

    """
  expect_outcome(plan.json(), swapping_cloud(), CommandResult { stdout })
}

test "a stop whose road is closed can't be let in under the same name" with scenarios {
  name = each("Hvalfjörður ", "Hvalfjo\u{308}rður", "HVALFJÖRÐUR", "Hval\u{ad}fjörður")
  with_example(() => {
    write_file("plan", example_plan.replace("Kaldidalur", name))
    outcome = run_command("plan sky")
    expect (outcome.exit_code, outcome.stdout) == (2, "")
    expect outcome.stderr.ends_with(" is listed twice\n")
  })
}

test "a stop that's listed twice is refused by its second name" with scenarios {
  var plan = four_stops
  plan.stops[3] = StopText { ..plan.stops[3], name: "ÞINGVELLIR", road: "closed" }
  expect_outcome(plan.json(), mixed_sky, refused("plan: ÞINGVELLIR is listed twice"))
}

test "a stop that's below the last row is refused" with scenarios {
  var plan = four_stops
  plan.stops[3].row = 3
  message = "plan: Kleifarvatn is outside the grid of 2 by 2 cells"
  expect_outcome(plan.json(), mixed_sky, refused(message))
}

test "a row above 2^56 is too large for any grid" with scenarios {
  var plan = four_stops
  plan.stops[0].row = (1 << 56) + 1
  message = `plan: "stops[0].row": must be at least 1, and not too large`
  expect_outcome(plan.json(), mixed_sky, refused(message))
}
