// The ways to hand over a forecast, and a forecast that has a mistake.
import server/scenarios { run_command, write_file }
import ../main { example_forecast, example_plan, expect_outcome, refused, with_example }
import ../texts { PlanText, four_stops }

test "the forecast may come from a file or from standard input" with scenarios {
  with_example(() => {
    from_file = run_command("plan sky")
    expect from_file.exit_code == 0
    expect from_file.stdout.contains("\nGO\nFirst choice:  Hvalfjörður, score 83\n")
    expect run_command("plan -", input: example_forecast) == from_file
  })
}

test "files from Windows give the same advice" with scenarios {
  with_example(() => {
    expected = run_command("plan sky")
    write_file("plan", "\u{feff}" + example_plan.replace("\n", "\r\n"))
    write_file("sky", "\u{feff}" + example_forecast.replace("\n", "\r\n"))
    expect run_command("plan sky") == expected
  })
}

test "a line may be longer than a read, and the last needs no line break" with scenarios {
  with_example(() => {
    sky = "#{"-".repeat(200_000)}\n{example_forecast.trim_end()}"
    expect run_command("plan -", input: sky) == run_command("plan sky")
  })
}

test "a row that begins with NaN is named by its line" with scenarios {
  sky = "glow\n0 0\n0 0\nhour 22:00 sun -30 moon -5\nlow\n10 20\nNaN 30\nend\n"
  message =
    "forecast, line 7: expected hour, low, middle, high, glow, aurora, end or a row of numbers"
  expect_outcome(PlanText {}.json(), sky, refused(message))
}

test "a short grid is reported before a mistake in the hour line that ends it" with scenarios {
  sky = "glow\n0 0\n0 0\nhour 22:00 sun -30 moon -5\nlow\n10 20\nhour 23:30 sun -30 moon -5\nend\n"
  message = "forecast, line 5: the grid's height is 1, but the first's is 2"
  expect_outcome(four_stops.json(), sky, refused(message))
}
