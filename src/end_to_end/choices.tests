// The first and second choices, CANCEL, and the table that gives the reasons.
import server/scenarios { run_command, write_file }
import ../main { example_forecast, example_plan, with_example }

test "advice to cancel isn't a failure" with scenarios {
  with_example(() => {
    write_file("plan", example_plan.replace(`"open"`, `"closed"`))
    outcome = run_command("plan sky")
    expect outcome.exit_code == 0
    expect outcome.stdout.contains("\nCANCEL: ") and not outcome.stdout.contains("choice:")
  })
}

test "a score that assumes a full moon is marked in the table" with scenarios {
  with_example(() => {
    sky = example_forecast.replace("moon 6 lit 55", each("moon 6 lit ?", "moon 6"))
    expect run_command("plan -", input: sky).stdout
      .contains("\nHvalfjörður   16     29     62     82 *   81     64 ")
  })
}
