// These tests run the real main on a simulated machine.
import sim
import server/scenarios { CommandResult, main_host, run_command, start_command, write_file }

const example_plan: Str = embed "../example/plan.json"
const example_forecast: Str = embed "../example/forecast.txt"

fn with_example(scene: fn()) {
  scenarios.run(
    main,
    autostart: false,
    files: [("plan", example_plan), ("sky", example_forecast)],
    scene,
  )
}

fn refused(message: Str) -> CommandResult {
  CommandResult { exit_code: 2, stderr: "aurora: {message}\n" }
}

test "the forecast may come from a file or from standard input" with scenarios {
  with_example(() => {
    from_file = run_command("plan sky")
    expect from_file.exit_code == 0
    expect from_file.stdout.contains("\nGO\nFirst choice:  Hvalfjörður, score 83\n")
    expect run_command("plan -", input: example_forecast) == from_file
  })
}

test "files from Windows give the same advice" with scenarios {
  with_example(() => {
    expected = run_command("plan sky")
    write_file("plan", "\u{feff}" + example_plan.replace("\n", "\r\n"))
    write_file("sky", "\u{feff}" + example_forecast.replace("\n", "\r\n"))
    expect run_command("plan sky") == expected
  })
}

test "a line may be longer than a read, and the last needs no line break" with scenarios {
  with_example(() => {
    sky = "#{"-".repeat(200_000)}\n{example_forecast.trim_end()}"
    expect run_command("plan -", input: sky) == run_command("plan sky")
  })
}

test "advice to cancel isn't a failure" with scenarios {
  with_example(() => {
    write_file("plan", example_plan.replace(`"open"`, `"closed"`))
    outcome = run_command("plan sky")
    expect outcome.exit_code == 0
    expect outcome.stdout.contains("\nCANCEL: ") and not outcome.stdout.contains("choice:")
  })
}

test "a score that assumes a full moon is marked in the table" with scenarios {
  with_example(() => {
    sky = example_forecast.replace("moon 6 lit 55", each("moon 6 lit ?", "moon 6"))
    expect run_command("plan -", input: sky).stdout
      .contains("\nHvalfjörður   16     29     62     82 *   81     64 ")
  })
}

test "bad input gives no advice" with scenarios {
  with_example(() => {
    expect run_command("x sky") == refused(`"x": no such file or folder`)
    expect run_command("plan x") == refused(`"x": no such file or folder`)
    expect run_command("plan -", input: "low\n5 500\n")
      == refused("forecast, line 2: 500 isn't a whole number from 0 to 100, or ?")
    expect run_command("plan -", input: "hour 21:00 sun -20 moon 0\nlow\n5 5\nend\n")
      == refused("plan: Grótta is outside the grid of 2 by 1 cells")
    write_file("plan", example_plan.replace("01:30", "late"))
    expect run_command("plan sky")
      == refused(`plan: "tour.return_by": must be a time from 00:00 to 23:59`)
    write_file("plan", example_plan.replace("Háifoss", "Grótta"))
    expect run_command("plan sky") == refused("plan: Grótta is listed twice")
    expect run_command("plan").exit_code == 2
  })
}

test "a stop whose road is closed can't be let in under the same name" with scenarios {
  name = each("Hvalfjörður ", "Hvalfjo\u{308}rður", "HVALFJÖRÐUR", "Hval\u{ad}fjörður")
  with_example(() => {
    write_file("plan", example_plan.replace("Kaldidalur", name))
    outcome = run_command("plan sky")
    expect (outcome.exit_code, outcome.stdout) == (2, "")
    expect outcome.stderr.ends_with(" is listed twice\n")
  })
}

test "a bad two_stops gives no advice, and no scores" with scenarios {
  two_stops = `"two_stops": { "min_stay_minutes": 46, "min_gain": 5, "links": [] }, "stops"`
  with_example(() => {
    write_file("plan", example_plan.replace(`"stops"`, two_stops))
    expect run_command(each("plan sky", "plan sky --scores"))
      == refused(`plan: "two_stops.min_stay_minutes": must be at most half of stay_minutes`)
  })
}

// Two hours, with a comment of `gap` bytes between them.
fn two_hours(first_cloud: Int, second_cloud: Int, gap: Size) -> Text {
  "middle\n0\nhigh\n0\nglow\n0\naurora\n100\nhour 22:00 sun -30 moon -5\nlow\n{first_cloud}\n"
    + "#{"-".repeat(gap)}\nhour 23:00 sun -30 moon -5\nlow\n{second_cloud}\nend\n"
}

// Runs the command, and writes over the forecast just before one of its file operations. Returns
// none if it has fewer.
fn run_during_download(command: Str, operation: Int, sky: Str) -> CommandResult? {
  (outcome, download) = sim.pause_at_file_operation(
    operation,
    1m,
    () => run_command(command),
    _ => main_host().edit_disk(disk => disk.write_file("sky", sky)),
  )

  download.map(_ => outcome)
}

test "an old forecast's first hour isn't joined to a new one's second" with scenarios {
  set_time_limit(120s)

  with_example(() => {
    write_file("sky", two_hours(10, 90, 200_000))
    outcome = run_during_download("plan sky --scores", each(1..=20), two_hours(90, 10, 200_000))
    expect outcome?.stdout != "hour 22:00\n 90\nhour 23:00\n 90\n"
  })
}

test "whenever the file changes, the scores are all old, all new or not given" with scenarios {
  set_time_limit(120s)

  // The larger forecast is read in parts. The new one is shorter, as long or longer.
  gap = each(200_000, 2_100_000)
  (before, after) = (two_hours(10, 90, gap), two_hours(90, 10, gap + each(-99, 0, 99)))
  with_example(() => {
    answers = [before, after].map(sky => run_command("plan - --scores", input: sky))
    var operation = 1
    loop {
      write_file("sky", before)
      outcome = run_during_download("plan sky --scores", operation, after) else break
      expect answers.has(outcome) or (outcome.exit_code, outcome.stdout) == (2, "")
      operation += 1
    }

    expect operation > 5
  })
}

test "a reader that goes away ends the tool with 141" with scenarios {
  with_example(() => {
    process = start_command("plan sky")
    process.close_output()
    expect process.wait_for_exit(1m) == 141
  })
}

test "--scores prints every cell of every hour" with scenarios {
  sky = "glow\n0 0\n0 50\nmiddle\n0 0\n0 0\nhigh\n0 0\n0 0\naurora\n100 100\n? 100\n"
    + "hour 23:00 sun -30 moon -5\nlow\n0 25\n0 0\nhour 01:00 sun -12 moon -5\nlow\n0 ?\n0 0\nend\n"
  with_example(() => {
    expect run_command("plan - --scores", input: sky)
      == CommandResult { stdout: "hour 23:00\n100  75\n  0  65\nhour 01:00\n 50   0\n  0  33\n" }
  })
}
