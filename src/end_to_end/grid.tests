// The plan's `grid`, which has to be the forecast's size.
import server/scenarios { CommandResult, run_command, write_file }
import ../main { example_plan, expect_outcome, refused, with_example }
import ../texts { PlanText, low_cloud, swapping_cloud }

const two_by_one = PlanText { return_by: "01:00", grid: (2, 1) }

// The same weather as `swapping_cloud`, with each cell split into four.
fn finer_cloud() -> Text {
  low_cloud("0 0 0 0\n0 0 0 0", [
    ("22:00", "10 10 80 80\n10 10 80 80"),
    ("23:00", "80 80 10 10\n80 80 10 10"),
  ])
}

test "a forecast of the grid's size gives advice" with scenarios {
  stdout = """
    ┌ 22:00 ┐ ┌ 23:00 ┐
    │2 1    │ │2 1    │
    └───────┘ └───────┘
    Score  ·· 1-19  ░░ 20-39  ▒▒ 40-59  ▓▓ 60-79  ██ 80-100
    Stops  1 first choice  2 second choice  o other  x road closed

    Stop         21:00  22:00  23:00  00:00  Best visit
    Hvalfjörður   (0)*   90     20     (0)*  66 from 22:00
    Þingvellir    (0)*   20     90     (0)*  66 from 22:30
    ( ) not known to be dark enough   * a cautious value stands in for a missing forecast

    GO
    First choice:  Þingvellir, score 66
      Depart at 21:45, watch from 22:30 to 00:00, and be back at 00:45.
    Second choice: Hvalfjörður, score 66
      Depart at 21:10, watch from 22:00 to 23:30, and be back at 00:20.

    """
  expect_outcome(two_by_one.json(), swapping_cloud(), CommandResult { stdout })
}

test "a finer forecast than the plan's grid is refused" with scenarios {
  message = "plan: the stops were placed on 2 by 1 cells, but the forecast has 4 by 2"
  expect_outcome(two_by_one.json(), finer_cloud(), refused(message))
}

test "the size comes after the forecast's mistakes, and before a stop that's outside"
    with scenarios {
  (last_line, message) = each(
    ("end\n", "plan: the stops were placed on 2 by 1 cells, but the forecast has 1 by 2"),
    ("", `forecast, line 4: there's no "end" line, so the forecast may be cut short`),
  )

  sky = "low\n0\n0\nhour 22:00 sun -30 moon -5\n{last_line}"
  expect_outcome(two_by_one.json(), sky, refused(message))
}

test "a grid changes nothing if it's the forecast's size, and is refused if not" with scenarios {
  (columns, rows) = (each(8, 15, 16, 17), each(7, 8, 9, 16))
  two_stops = texts.two_stops(30, 1, [("Grótta", "Þingvellir", 25, "open")])
  plan = each(example_plan, texts.with_two_stops(example_plan, two_stops))
  with_example(() => {
    write_file("plan", plan)
    without_grid = run_command("plan sky")
    expect without_grid.exit_code == 0

    write_file("plan", texts.with_grid(plan, texts.grid(columns, rows)))
    message =
      "plan: the stops were placed on {columns} by {rows} cells, but the forecast has 16 by 8"
    expect run_command("plan sky")
      == if (columns, rows) == (16, 8) { without_grid } else { refused(message) }
  })
}

test "--scores doesn't compare the sizes" with scenarios {
  stdout = "hour 22:00\n{" 90  90  20  20\n".repeat(2)}hour 23:00\n{" 20  20  90  90\n".repeat(2)}"
  expect_outcome(two_by_one.json(), finer_cloud(), CommandResult { stdout }, "plan - --scores")
}

test "a bad grid gives no advice, and no scores" with scenarios {
  plan = texts.with_grid(PlanText {}.json(), "null")
  command = each("plan -", "plan - --scores")
  expect_outcome(plan, swapping_cloud(), refused(`plan: "grid": is null`), command)
}
