// The first and second choices, CANCEL, and the table that gives the reasons.
import server/scenarios { CommandResult, run_command, write_file }
import ../main { example_forecast, example_plan, expect_outcome, with_example }
import ../texts { PlanText, four_stops, mixed_sky }

test "advice to cancel isn't a failure" with scenarios {
  with_example(() => {
    write_file("plan", example_plan.replace(`"open"`, `"closed"`))
    outcome = run_command("plan sky")
    expect outcome.exit_code == 0
    expect outcome.stdout.contains("\nCANCEL: ") and not outcome.stdout.contains("choice:")
  })
}

test "a score that assumes a full moon is marked in the table" with scenarios {
  with_example(() => {
    sky = example_forecast.replace("moon 6 lit 55", each("moon 6 lit ?", "moon 6"))
    expect run_command("plan -", input: sky).stdout
      .contains("\nHvalfjörður   16     29     62     82 *   81     64 ")
  })
}

test "the maps and the table come before the two choices" with scenarios {
  stdout = """
    ┌ 22:00 ┐ ┌ 23:00 ┐ ┌ 00:00 ┐
    │1 o    │ │1 o    │ │1 o    │
    │o 2    │ │o 2    │ │o 2    │
    └───────┘ └───────┘ └───────┘
    Score  ·· 1-19  ░░ 20-39  ▒▒ 40-59  ▓▓ 60-79  ██ 80-100
    Stops  1 first choice  2 second choice  o other  x road closed

    Stop         21:00  22:00  23:00  00:00  Best visit
    Hvalfjörður   (0)*   59     69 *   38    65 from 22:30
    Þingvellir    (0)*   54     11 *   69    39 from 22:00
    Grótta        (0)*  (61)   (73)*  (78)   not dark for long enough
    Kleifarvatn   (0)*   36     57 *   55    55 from 22:55
    ( ) not known to be dark enough   * a cautious value stands in for a missing forecast

    GO
    First choice:  Hvalfjörður, score 65
      Depart at 21:40, watch from 22:30 to 00:00, and be back at 00:50.
    Second choice: Kleifarvatn, score 55
      Depart at 22:20, watch from 22:55 to 00:25, and be back at 01:00.

    """
  with_example(() => {
    write_file("plan", four_stops.json())
    write_file("sky", mixed_sky)
    expect run_command("plan sky") == CommandResult { stdout }
  })
}

test "a plan with no stops gives the maps, and CANCEL" with scenarios {
  stdout = """
    ┌ 22:00 ┐ ┌ 23:00 ┐ ┌ 00:00 ┐
    │▒▒▒▒   │ │▓▓··   │ │░░▓▓   │
    │▓▓░░   │ │▓▓▒▒   │ │▓▓▒▒   │
    └───────┘ └───────┘ └───────┘
    Score  ·· 1-19  ░░ 20-39  ▒▒ 40-59  ▓▓ 60-79  ██ 80-100
    Stops  1 first choice  2 second choice  o other  x road closed

    Stop  21:00  22:00  23:00  00:00  Best visit
    ( ) not known to be dark enough   * a cautious value stands in for a missing forecast

    CANCEL: no stop is open, dark and near enough with a score of 30 or more.

    """
  expect_outcome(PlanText { ..four_stops, stops: [] }.json(), mixed_sky, CommandResult { stdout })
}
