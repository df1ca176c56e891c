// These tests run the real main on a simulated machine.
import sim
import server/scenarios { CommandResult, main_host, run_command, start_command, write_file }
import ./texts { PlanText, hvalfjordur, kleifarvatn, low_cloud, thingvellir }

const example_plan: Str = embed "../example/plan.json"
const example_forecast: Str = embed "../example/forecast.txt"

fn with_example(scene: fn()) {
  scenarios.run(
    main,
    autostart: false,
    files: [("plan", example_plan), ("sky", example_forecast)],
    scene,
  )
}

fn refused(message: Str) -> CommandResult {
  CommandResult { exit_code: 2, stderr: "aurora: {message}\n" }
}

test "the forecast may come from a file or from standard input" with scenarios {
  with_example(() => {
    from_file = run_command("plan sky")
    expect from_file.exit_code == 0
    expect from_file.stdout.contains("\nGO\nFirst choice:  Hvalfjörður, score 83\n")
    expect run_command("plan -", input: example_forecast) == from_file
  })
}

test "files from Windows give the same advice" with scenarios {
  with_example(() => {
    expected = run_command("plan sky")
    write_file("plan", "\u{feff}" + example_plan.replace("\n", "\r\n"))
    write_file("sky", "\u{feff}" + example_forecast.replace("\n", "\r\n"))
    expect run_command("plan sky") == expected
  })
}

test "a line may be longer than a read, and the last needs no line break" with scenarios {
  with_example(() => {
    sky = "#{"-".repeat(200_000)}\n{example_forecast.trim_end()}"
    expect run_command("plan -", input: sky) == run_command("plan sky")
  })
}

test "advice to cancel isn't a failure" with scenarios {
  with_example(() => {
    write_file("plan", example_plan.replace(`"open"`, `"closed"`))
    outcome = run_command("plan sky")
    expect outcome.exit_code == 0
    expect outcome.stdout.contains("\nCANCEL: ") and not outcome.stdout.contains("choice:")
  })
}

test "a score that assumes a full moon is marked in the table" with scenarios {
  with_example(() => {
    sky = example_forecast.replace("moon 6 lit 55", each("moon 6 lit ?", "moon 6"))
    expect run_command("plan -", input: sky).stdout
      .contains("\nHvalfjörður   16     29     62     82 *   81     64 ")
  })
}

test "bad input gives no advice" with scenarios {
  with_example(() => {
    expect run_command("x sky") == refused(`"x": no such file or folder`)
    expect run_command("plan x") == refused(`"x": no such file or folder`)
    expect run_command("plan -", input: "low\n5 500\n")
      == refused("forecast, line 2: 500 isn't a whole number from 0 to 100, or ?")
    expect run_command("plan -", input: "hour 21:00 sun -20 moon 0\nlow\n5 5\nend\n")
      == refused("plan: Grótta is outside the grid of 2 by 1 cells")
    write_file("plan", example_plan.replace("01:30", "late"))
    expect run_command("plan sky")
      == refused(`plan: "tour.return_by": must be a time from 00:00 to 23:59`)
    write_file("plan", example_plan.replace("Háifoss", "Grótta"))
    expect run_command("plan sky") == refused("plan: Grótta is listed twice")
    expect run_command("plan").exit_code == 2
  })
}

test "a stop whose road is closed can't be let in under the same name" with scenarios {
  name = each("Hvalfjörður ", "Hvalfjo\u{308}rður", "HVALFJÖRÐUR", "Hval\u{ad}fjörður")
  with_example(() => {
    write_file("plan", example_plan.replace("Kaldidalur", name))
    outcome = run_command("plan sky")
    expect (outcome.exit_code, outcome.stdout) == (2, "")
    expect outcome.stderr.ends_with(" is listed twice\n")
  })
}

test "a bad two_stops gives no advice, and no scores" with scenarios {
  two_stops = texts.two_stops(min_stay_minutes: 46, min_gain: 5, links: [])
  with_example(() => {
    write_file("plan", texts.with_two_stops(example_plan, two_stops))
    expect run_command(each("plan sky", "plan sky --scores"))
      == refused(`plan: "two_stops.min_stay_minutes": must be at most half of stay_minutes`)
  })
}

// Two hours, with a comment of `gap` bytes between them.
fn two_hours(first_cloud: Int, second_cloud: Int, gap: Size) -> Text {
  "middle\n0\nhigh\n0\nglow\n0\naurora\n100\nhour 22:00 sun -30 moon -5\nlow\n{first_cloud}\n"
    + "#{"-".repeat(gap)}\nhour 23:00 sun -30 moon -5\nlow\n{second_cloud}\nend\n"
}

// Runs the command, and writes over the forecast just before one of its file operations. Returns
// none if it has fewer.
fn run_during_download(command: Str, operation: Int, sky: Str) -> CommandResult? {
  (outcome, download) = sim.pause_at_file_operation(
    operation,
    1m,
    () => run_command(command),
    _ => main_host().edit_disk(disk => disk.write_file("sky", sky)),
  )

  download.map(_ => outcome)
}

test "an old forecast's first hour isn't joined to a new one's second" with scenarios {
  set_time_limit(120s)

  with_example(() => {
    write_file("sky", two_hours(10, 90, 200_000))
    outcome = run_during_download("plan sky --scores", each(1..=20), two_hours(90, 10, 200_000))
    expect outcome?.stdout != "hour 22:00\n 90\nhour 23:00\n 90\n"
  })
}

test "whenever the file changes, the scores are all old, all new or not given" with scenarios {
  set_time_limit(120s)

  // The larger forecast is read in parts. The new one is shorter, as long or longer.
  gap = each(200_000, 2_100_000)
  (before, after) = (two_hours(10, 90, gap), two_hours(90, 10, gap + each(-99, 0, 99)))
  with_example(() => {
    answers = [before, after].map(sky => run_command("plan - --scores", input: sky))
    var operation = 1
    loop {
      write_file("sky", before)
      outcome = run_during_download("plan sky --scores", operation, after) else break
      expect answers.has(outcome) or (outcome.exit_code, outcome.stdout) == (2, "")
      operation += 1
    }

    expect operation > 5
  })
}

test "a reader that goes away ends the tool with 141" with scenarios {
  with_example(() => {
    process = start_command("plan sky")
    process.close_output()
    expect process.wait_for_exit(1m) == 141
  })
}

test "--scores prints every cell of every hour" with scenarios {
  sky = "glow\n0 0\n0 50\nmiddle\n0 0\n0 0\nhigh\n0 0\n0 0\naurora\n100 100\n? 100\n"
    + "hour 23:00 sun -30 moon -5\nlow\n0 25\n0 0\nhour 01:00 sun -12 moon -5\nlow\n0 ?\n0 0\nend\n"
  with_example(() => {
    expect run_command("plan - --scores", input: sky)
      == CommandResult { stdout: "hour 23:00\n100  75\n  0  65\nhour 01:00\n 50   0\n  0  33\n" }
  })
}

fn expect_outcome(plan: Str, sky: Str, expected: CommandResult, command: Str = "plan -") {
  with_example(() => {
    write_file("plan", plan)
    expect run_command(command, input: sky) == expected
  })
}

fn drifting_cloud() -> Text {
  low_cloud("0 0 0", [("22:00", "10 90 100"), ("23:00", "80 37 20"), ("00:00", "90 70 100")])
}

test "a trip that gains just enough is offered" with scenarios {
  plan = PlanText {
    min_gain: 15,
    stops: [hvalfjordur, thingvellir, kleifarvatn],
    links: [
      ("þingvellir", "Hvalfjörður ", 25, "open"),
      ("Hvalfjörður", "Kleifarvatn", 20, "closed"),
    ],
  }

  stdout = """
    ┌ 22:00 ┐ ┌ 23:00 ┐ ┌ 00:00 ┐
    │1AB 2  │ │1AB 2  │ │1AB 2  │
    └───────┘ └───────┘ └───────┘
    Score  ·· 1-19  ░░ 20-39  ▒▒ 40-59  ▓▓ 60-79  ██ 80-100
    Stops  1 first choice  2 second choice  o other  x road closed
    Trip   A first stop  B second stop

    Stop         21:00  22:00  23:00  00:00  01:00  Best visit
    Hvalfjörður   (0)*   90     20     10     (0)*  66 from 22:00
    Þingvellir    (0)*   10     63     30     (0)*  52 from 23:00
    Kleifarvatn   (0)*    0     80      0     (0)*  53 from 22:30
    ( ) not known to be dark enough   * a cautious value stands in for a missing forecast

    Hvalfjörður, then Þingvellir: 81 from 22:00
    Hvalfjörður, then Kleifarvatn: road closed

    GO
    First choice:  Hvalfjörður, score 66
      Depart at 21:10, watch from 22:00 to 23:30, and be back at 00:20.
    Second choice: Kleifarvatn, score 53
      Depart at 21:55, watch from 22:30 to 00:00, and be back at 00:35.
    Two stops:     Hvalfjörður, then Þingvellir, score 81
      Depart at 21:10, and watch from 22:00 to 23:00.
      Drive on, watch from 23:25 to 23:55, and be back at 00:40.

    """
  expect_outcome(plan.json(), drifting_cloud(), CommandResult { stdout })
}

test "a trip that gains one point too little isn't" with scenarios {
  plan = PlanText {
    min_gain: 16,
    stops: [hvalfjordur, thingvellir, kleifarvatn],
    links: [
      ("þingvellir", "Hvalfjörður ", 25, "open"),
      ("Hvalfjörður", "Kleifarvatn", 20, "closed"),
    ],
  }

  stdout = """
    ┌ 22:00 ┐ ┌ 23:00 ┐ ┌ 00:00 ┐
    │1 o 2  │ │1 o 2  │ │1 o 2  │
    └───────┘ └───────┘ └───────┘
    Score  ·· 1-19  ░░ 20-39  ▒▒ 40-59  ▓▓ 60-79  ██ 80-100
    Stops  1 first choice  2 second choice  o other  x road closed

    Stop         21:00  22:00  23:00  00:00  01:00  Best visit
    Hvalfjörður   (0)*   90     20     10     (0)*  66 from 22:00
    Þingvellir    (0)*   10     63     30     (0)*  52 from 23:00
    Kleifarvatn   (0)*    0     80      0     (0)*  53 from 22:30
    ( ) not known to be dark enough   * a cautious value stands in for a missing forecast

    Hvalfjörður, then Þingvellir: 81 from 22:00
    Hvalfjörður, then Kleifarvatn: road closed

    GO
    First choice:  Hvalfjörður, score 66
      Depart at 21:10, watch from 22:00 to 23:30, and be back at 00:20.
    Second choice: Kleifarvatn, score 53
      Depart at 21:55, watch from 22:30 to 00:00, and be back at 00:35.
    Two stops:     none, as no move is worth making.

    """
  expect_outcome(plan.json(), drifting_cloud(), CommandResult { stdout })
}

test "a trip may drive through an hour that has no forecast" with scenarios {
  plan = PlanText {
    min_score: 59,
    return_by: "01:10",
    stay_minutes: 80,
    min_stay_minutes: 20,
    links: [("Hvalfjörður", "Þingvellir", 60, "open")],
  }

  sky = low_cloud("0 0", [("22:00", "50 100"), ("00:00", "100 20")])
  stdout = """
    ┌ 22:00 ┐ ┌ 00:00 ┐
    │A B    │ │A B    │
    └───────┘ └───────┘
    Score  ·· 1-19  ░░ 20-39  ▒▒ 40-59  ▓▓ 60-79  ██ 80-100
    Stops  1 first choice  2 second choice  o other  x road closed
    Trip   A first stop  B second stop

    Stop         21:00  22:00  23:00  00:00  01:00  Best visit
    Hvalfjörður   (0)*   50     (0)*    0     (0)*  not dark for long enough
    Þingvellir    (0)*    0     (0)*   80     (0)*  not dark for long enough
    ( ) not known to be dark enough   * a cautious value stands in for a missing forecast

    Hvalfjörður, then Þingvellir: 59 from 22:05

    GO
    First choice:  none, as no single stop will do.
    Second choice: none, as no other stop will do.
    Two stops:     Hvalfjörður, then Þingvellir, score 59
      Depart at 21:15, and watch from 22:05 to 23:00.
      Drive on, watch from 00:00 to 00:25, and be back at 01:10.

    """
  expect_outcome(plan.json(), sky, CommandResult { stdout })
}

test "with no trip and no choice, each link still has its reason" with scenarios {
  plan = PlanText {
    min_score: 50,
    stops: [
      hvalfjordur,
      thingvellir,
      ("Grótta", 3, 15, "open"),
      ("Háifoss", 4, 130, "open"),
      ("Kaldidalur", 5, 95, "closed"),
    ],
    links: [
      ("Hvalfjörður", "Háifoss", 1, "open"),
      ("Háifoss", "Þingvellir", 5, "open"),
      ("Grótta", "Hvalfjörður", 40, "open"),
      ("Hvalfjörður", "Kaldidalur", 400, "open"),
      ("Hvalfjörður", "Þingvellir", 25, "open"),
    ],
  }

  sky = low_cloud("0 0 31 0 0", [
    ("21:00", "100 70 0 100 0"),
    ("22:00", "50 70 0 100 0"),
    ("23:00", "100 51 0 100 0"),
    ("00:00", "100 100 0 100 0"),
  ])
  stdout = """
    ┌ 21:00 ───┐ ┌ 22:00 ───┐ ┌ 23:00 ───┐ ┌ 00:00 ───┐
    │o o o o x │ │o o o o x │ │o o o o x │ │o o o o x │
    └──────────┘ └──────────┘ └──────────┘ └──────────┘
    Score  ·· 1-19  ░░ 20-39  ▒▒ 40-59  ▓▓ 60-79  ██ 80-100
    Stops  1 first choice  2 second choice  o other  x road closed

    Stop          21:00   22:00   23:00   00:00  01:00  Best visit
    Hvalfjörður     0      50       0       0     (0)*  33 from 21:50, too low
    Þingvellir     30      30      49       0     (0)*  42 from 22:30, too low
    Grótta       (100)   (100)   (100)   (100)    (0)*  not dark for long enough
    Háifoss         0       0       0       0     (0)*  too far to be back on time
    Kaldidalur    100     100     100     100     (0)*  road closed
    ( ) not known to be dark enough   * a cautious value stands in for a missing forecast

    Hvalfjörður, then Háifoss: too far to be back on time
    Þingvellir, then Háifoss: 20 from 21:45, too low
    Grótta, then Hvalfjörður: not dark for long enough
    Hvalfjörður, then Kaldidalur: road closed
    Hvalfjörður, then Þingvellir: 49 from 22:00, too low

    CANCEL: no stop is open, dark and near enough with a score of 50 or more.

    """
  expect_outcome(plan.json(), sky, CommandResult { stdout })
}

test "tied trips go to the least driving, and their marks give way to the choices'" with scenarios {
  plan = PlanText {
    stay_minutes: 80,
    min_stay_minutes: 20,
    stops: [
      hvalfjordur,
      ("Þingvellir", 12, 45, "open"),
      ("Kleifarvatn", 11, 35, "open"),
      ("Akranes", 12, 40, "open"),
    ],
    links: [
      ("Hvalfjörður", "Þingvellir", 20, "open"),
      ("Akranes", "Hvalfjörður", 20, "open"),
      ("Hvalfjörður", "Kleifarvatn", 25, "open"),
    ],
  }

  sky = low_cloud("0 0 0 0 0 0 0 0 0 0 0 0", [
    ("22:00", "0 0 0 0 0 0 100 100 100 100 100 100"),
    ("23:00", "100 100 100 100 100 100 0 0 0 0 0 0"),
  ])
  stdout = """
    ┌ 22:00 ─────┐
    │A ████    12│
    └────────────┘
    ┌ 23:00 ─────┐
    │A     ████12│
    └────────────┘
    Score  ·· 1-19  ░░ 20-39  ▒▒ 40-59  ▓▓ 60-79  ██ 80-100
    Stops  1 first choice  2 second choice  o other  x road closed
    Trip   A first stop  B second stop
    Each tile is the average of 2 by 2 cells.

    Stop         21:00  22:00  23:00  00:00  01:00  Best visit
    Hvalfjörður   (0)*  100      0     (0)*   (0)*  75 from 22:00
    Þingvellir    (0)*    0    100     (0)*   (0)*  75 from 22:40
    Kleifarvatn   (0)*    0    100     (0)*   (0)*  75 from 22:40
    Akranes       (0)*    0    100     (0)*   (0)*  75 from 22:40
    ( ) not known to be dark enough   * a cautious value stands in for a missing forecast

    Hvalfjörður, then Þingvellir: 100 from 22:00
    Hvalfjörður, then Akranes: 100 from 22:00
    Hvalfjörður, then Kleifarvatn: 100 from 22:00

    GO
    First choice:  Kleifarvatn, score 75
      Depart at 22:05, watch from 22:40 to 00:00, and be back at 00:35.
    Second choice: Akranes, score 75
      Depart at 22:00, watch from 22:40 to 00:00, and be back at 00:40.
    Two stops:     Hvalfjörður, then Akranes, score 100
      Depart at 21:10, and watch from 22:00 to 22:40.
      Drive on, watch from 23:00 to 23:40, and be back at 00:20.

    """
  expect_outcome(plan.json(), sky, CommandResult { stdout }, "plan - --width 20")
}

test "a link to an unknown stop is refused" with scenarios {
  plan = PlanText {
    stops: [hvalfjordur, thingvellir, kleifarvatn],
    links: [("Hvalfjörður", "Thingvellir", 25, "open")],
  }

  message = "plan: \"two_stops.links[0].between\": "
    + "can't link Hvalfjörður and Thingvellir, as Thingvellir isn't a stop"
  expect_outcome(plan.json(), drifting_cloud(), refused(message))
}

test "a pair that's linked again the other way is refused" with scenarios {
  plan = PlanText {
    stops: [hvalfjordur, thingvellir, kleifarvatn],
    links: [
      ("Hvalfjörður", "Þingvellir", 25, "open"),
      ("Hvalfjörður", "Kleifarvatn", 20, "open"),
      ("Kleifarvatn", "Hvalfjörður", 20, "closed"),
    ],
  }

  message = "plan: \"two_stops.links[2].between\": "
    + "can't link Kleifarvatn and Hvalfjörður, as they're already linked"
  expect_outcome(plan.json(), drifting_cloud(), refused(message))
}

test "a shortest stay of over half the stay is refused" with scenarios {
  plan = PlanText {
    stay_minutes: 91,
    min_stay_minutes: 46,
    stops: [hvalfjordur, thingvellir, kleifarvatn],
    links: [("Hvalfjörður", "Þingvellir", 25, "open")],
  }

  message = `plan: "two_stops.min_stay_minutes": must be at most half of stay_minutes`
  expect_outcome(plan.json(), drifting_cloud(), refused(message))
}

test "staying on ends at a poor hour, or after extra_minutes" with scenarios {
  plan = PlanText { return_by: "04:00", extra_minutes: 45 }

  sky = low_cloud("0 0", [
    ("22:00", "10 30"),
    ("23:00", "20 40"),
    ("00:00", "90 50"),
    ("01:00", "100 100"),
  ])
  stdout = """
    ┌ 22:00 ┐ ┌ 23:00 ┐ ┌ 00:00 ┐ ┌ 01:00 ┐
    │1 2    │ │1 2    │ │1 2    │ │1 2    │
    └───────┘ └───────┘ └───────┘ └───────┘
    Score  ·· 1-19  ░░ 20-39  ▒▒ 40-59  ▓▓ 60-79  ██ 80-100
    Stops  1 first choice  2 second choice  o other  x road closed

    Stop         21:00  22:00  23:00  00:00  01:00  02:00  03:00  Best visit
    Hvalfjörður   (0)*   90     80     10      0     (0)*   (0)*  86 from 22:00
    Þingvellir    (0)*   70     60     50      0     (0)*   (0)*  66 from 22:00
    ( ) not known to be dark enough   * a cautious value stands in for a missing forecast

    GO
    First choice:  Hvalfjörður, score 86
      Depart at 21:10, watch from 22:00 to 23:30, and be back at 00:20.
      If it's lively, stay on until 00:00, and be back at 00:50.
    Second choice: Þingvellir, score 66
      Depart at 21:15, watch from 22:00 to 23:30, and be back at 00:15.
      If it's lively, stay on until 00:15, and be back at 01:00.

    """
  expect_outcome(plan.json(), sky, CommandResult { stdout })
}

test "an hour just at the minimum counts, and a good one after a poor one doesn't" with scenarios {
  plan = PlanText { return_by: "05:00", stay_minutes: 60, extra_minutes: 180 }

  sky = low_cloud("0 0", [
    ("22:00", "10 20"),
    ("23:00", "70 71"),
    ("00:00", "71 30"),
    ("01:00", "15 30"),
  ])
  stdout = """
    ┌ 22:00 ┐ ┌ 23:00 ┐ ┌ 00:00 ┐ ┌ 01:00 ┐
    │1 2    │ │1 2    │ │1 2    │ │1 2    │
    └───────┘ └───────┘ └───────┘ └───────┘
    Score  ·· 1-19  ░░ 20-39  ▒▒ 40-59  ▓▓ 60-79  ██ 80-100
    Stops  1 first choice  2 second choice  o other  x road closed

    Stop         21:00  22:00  23:00  00:00  01:00  02:00  03:00  04:00  Best visit
    Hvalfjörður   (0)*   90     30     29     85     (0)*   (0)*   (0)*  90 from 22:00
    Þingvellir    (0)*   80     29     70     70     (0)*   (0)*   (0)*  80 from 22:00
    ( ) not known to be dark enough   * a cautious value stands in for a missing forecast

    GO
    First choice:  Hvalfjörður, score 90
      Depart at 21:10, watch from 22:00 to 23:00, and be back at 23:50.
      If it's lively, stay on until 00:00, and be back at 00:50.
    Second choice: Þingvellir, score 80
      Depart at 21:15, watch from 22:00 to 23:00, and be back at 23:45.
      Don't stay on.

    """
  expect_outcome(plan.json(), sky, CommandResult { stdout })
}

test "a left-out hour or a missing reading ends staying on" with scenarios {
  plan = PlanText { return_by: "04:00", stay_minutes: 45, extra_minutes: 120 }

  sky = low_cloud("0 0", [("22:00", "10 20"), ("23:00", "40 ?"), ("01:00", "30 30")])
  stdout = """
    ┌ 22:00 ┐ ┌ 23:00 ┐ ┌ 01:00 ┐
    │1 2    │ │1 2    │ │1 2    │
    └───────┘ └───────┘ └───────┘
    Score  ·· 1-19  ░░ 20-39  ▒▒ 40-59  ▓▓ 60-79  ██ 80-100
    Stops  1 first choice  2 second choice  o other  x road closed

    Stop         21:00  22:00  23:00  00:00  01:00  02:00  03:00  Best visit
    Hvalfjörður   (0)*   90     60     (0)*   70     (0)*   (0)*  90 from 22:00
    Þingvellir    (0)*   80      0 *   (0)*   70     (0)*   (0)*  80 from 22:00
    ( ) not known to be dark enough   * a cautious value stands in for a missing forecast

    GO
    First choice:  Hvalfjörður, score 90
      Depart at 21:10, watch from 22:00 to 22:45, and be back at 23:35.
      If it's lively, stay on until 00:00, and be back at 00:50.
    Second choice: Þingvellir, score 80
      Depart at 21:15, watch from 22:00 to 22:45, and be back at 23:30.
      If it's lively, stay on until 23:00, and be back at 23:45.

    """
  expect_outcome(plan.json(), sky, CommandResult { stdout })
}

test "a two-stop trip stays on at its second stop" with scenarios {
  plan = PlanText {
    return_by: "04:00",
    extra_minutes: 60,
    links: [("Þingvellir", "Hvalfjörður", 25, "open")],
  }

  sky = low_cloud("0 0", [
    ("22:00", "10 90"),
    ("23:00", "80 37"),
    ("00:00", "90 70"),
    ("01:00", "100 100"),
  ])
  stdout = """
    ┌ 22:00 ┐ ┌ 23:00 ┐ ┌ 00:00 ┐ ┌ 01:00 ┐
    │1A2B   │ │1A2B   │ │1A2B   │ │1A2B   │
    └───────┘ └───────┘ └───────┘ └───────┘
    Score  ·· 1-19  ░░ 20-39  ▒▒ 40-59  ▓▓ 60-79  ██ 80-100
    Stops  1 first choice  2 second choice  o other  x road closed
    Trip   A first stop  B second stop

    Stop         21:00  22:00  23:00  00:00  01:00  02:00  03:00  Best visit
    Hvalfjörður   (0)*   90     20     10      0     (0)*   (0)*  66 from 22:00
    Þingvellir    (0)*   10     63     30      0     (0)*   (0)*  52 from 23:00
    ( ) not known to be dark enough   * a cautious value stands in for a missing forecast

    Hvalfjörður, then Þingvellir: 81 from 22:00

    GO
    First choice:  Hvalfjörður, score 66
      Depart at 21:10, watch from 22:00 to 23:30, and be back at 00:20.
      Don't stay on.
    Second choice: Þingvellir, score 52
      Depart at 22:15, watch from 23:00 to 00:30, and be back at 01:15.
      If it's lively, stay on until 01:00, and be back at 01:45.
    Two stops:     Hvalfjörður, then Þingvellir, score 81
      Depart at 21:10, and watch from 22:00 to 23:00.
      Drive on, watch from 23:25 to 23:55, and be back at 00:40.
      If it's lively, stay on until 00:55, and be back at 01:40.

    """
  expect_outcome(plan.json(), sky, CommandResult { stdout })
}

test "an offer with no first choice has the only line on staying on" with scenarios {
  plan = PlanText {
    min_score: 70,
    return_by: "04:00",
    stay_minutes: 100,
    extra_minutes: 1,
    stops: [hvalfjordur, ("Kleifarvatn", 2, 35, "open")],
    links: [("Hvalfjörður", "Kleifarvatn", 20, "open")],
  }

  sky = low_cloud("0 0", [("22:00", "10 100"), ("23:00", "100 20"), ("00:00", "100 100")])
  stdout = """
    ┌ 22:00 ┐ ┌ 23:00 ┐ ┌ 00:00 ┐
    │A B    │ │A B    │ │A B    │
    └───────┘ └───────┘ └───────┘
    Score  ·· 1-19  ░░ 20-39  ▒▒ 40-59  ▓▓ 60-79  ██ 80-100
    Stops  1 first choice  2 second choice  o other  x road closed
    Trip   A first stop  B second stop

    Stop         21:00  22:00  23:00  00:00  01:00  02:00  03:00  Best visit
    Hvalfjörður   (0)*   90      0      0     (0)*   (0)*   (0)*  54 from 22:00, too low
    Kleifarvatn   (0)*    0     80      0     (0)*   (0)*   (0)*  48 from 22:20, too low
    ( ) not known to be dark enough   * a cautious value stands in for a missing forecast

    Hvalfjörður, then Kleifarvatn: 86 from 22:00

    GO
    First choice:  none, as no single stop will do.
    Second choice: none, as no other stop will do.
    Two stops:     Hvalfjörður, then Kleifarvatn, score 86
      Depart at 21:10, and watch from 22:00 to 23:00.
      Drive on, watch from 23:20 to 00:00, and be back at 00:35.
      Don't stay on.

    """
  expect_outcome(plan.json(), sky, CommandResult { stdout })
}

test "a second choice or an offer that's none has no line on staying on" with scenarios {
  plan = PlanText {
    return_by: "04:00",
    stay_minutes: 60,
    extra_minutes: 20,
    stops: [hvalfjordur, ("Kleifarvatn", 2, 35, "open")],
    links: [("Hvalfjörður", "Kleifarvatn", 20, "open")],
  }

  sky = low_cloud("0 0", [("22:00", "10 90"), ("23:00", "50 90")])
  stdout = """
    ┌ 22:00 ┐ ┌ 23:00 ┐
    │1 o    │ │1 o    │
    └───────┘ └───────┘
    Score  ·· 1-19  ░░ 20-39  ▒▒ 40-59  ▓▓ 60-79  ██ 80-100
    Stops  1 first choice  2 second choice  o other  x road closed

    Stop         21:00  22:00  23:00  00:00  01:00  02:00  03:00  Best visit
    Hvalfjörður   (0)*   90     50     (0)*   (0)*   (0)*   (0)*  90 from 22:00
    Kleifarvatn   (0)*   10     10     (0)*   (0)*   (0)*   (0)*  10 from 22:00, too low
    ( ) not known to be dark enough   * a cautious value stands in for a missing forecast

    Hvalfjörður, then Kleifarvatn: 50 from 22:00

    GO
    First choice:  Hvalfjörður, score 90
      Depart at 21:10, watch from 22:00 to 23:00, and be back at 23:50.
      If it's lively, stay on until 23:20, and be back at 00:10.
    Second choice: none, as no other stop will do.
    Two stops:     none, as no move is worth making.

    """
  expect_outcome(plan.json(), sky, CommandResult { stdout })
}

test "an extra_minutes that's out of range gives no advice, and no scores" with scenarios {
  plan = PlanText { return_by: "04:00", extra_minutes: each(0, 181) }

  sky = low_cloud("0 0", [
    ("22:00", "10 30"),
    ("23:00", "20 40"),
    ("00:00", "90 50"),
    ("01:00", "100 100"),
  ])
  message = `plan: "tour.extra_minutes": must be 1 to 180`
  expect_outcome(plan.json(), sky, refused(message), each("plan -", "plan - --scores"))
}

test "extra_minutes changes neither CANCEL nor --scores" with scenarios {
  (road, command) = each(("closed", "plan sky"), ("open", "plan sky --scores"))
  plan = example_plan.replace("open", road)
  with_example(() => {
    write_file("plan", plan)
    expected = run_command(command)
    expect expected.exit_code == 0
    write_file("plan", texts.with_extra_minutes(plan, "180"))
    expect run_command(command) == expected
  })
}

const two_by_one = PlanText { return_by: "01:00", grid: (2, 1) }

fn swapping_cloud() -> Text { low_cloud("0 0", [("22:00", "10 80"), ("23:00", "80 10")]) }

// The same weather as `swapping_cloud`, with each cell split into four.
fn finer_cloud() -> Text {
  low_cloud("0 0 0 0\n0 0 0 0", [
    ("22:00", "10 10 80 80\n10 10 80 80"),
    ("23:00", "80 80 10 10\n80 80 10 10"),
  ])
}

test "a forecast of the grid's size gives advice" with scenarios {
  stdout = """
    ┌ 22:00 ┐ ┌ 23:00 ┐
    │2 1    │ │2 1    │
    └───────┘ └───────┘
    Score  ·· 1-19  ░░ 20-39  ▒▒ 40-59  ▓▓ 60-79  ██ 80-100
    Stops  1 first choice  2 second choice  o other  x road closed

    Stop         21:00  22:00  23:00  00:00  Best visit
    Hvalfjörður   (0)*   90     20     (0)*  66 from 22:00
    Þingvellir    (0)*   20     90     (0)*  66 from 22:30
    ( ) not known to be dark enough   * a cautious value stands in for a missing forecast

    GO
    First choice:  Þingvellir, score 66
      Depart at 21:45, watch from 22:30 to 00:00, and be back at 00:45.
    Second choice: Hvalfjörður, score 66
      Depart at 21:10, watch from 22:00 to 23:30, and be back at 00:20.

    """
  expect_outcome(two_by_one.json(), swapping_cloud(), CommandResult { stdout })
}

test "a finer forecast than the plan's grid is refused" with scenarios {
  message = "plan: the stops were placed on 2 by 1 cells, but the forecast has 4 by 2"
  expect_outcome(two_by_one.json(), finer_cloud(), refused(message))
}

test "the size comes after the forecast's mistakes, and before a stop that's outside"
    with scenarios {
  (last_line, message) = each(
    ("end\n", "plan: the stops were placed on 2 by 1 cells, but the forecast has 1 by 2"),
    ("", `forecast, line 4: there's no "end" line, so the forecast may be cut short`),
  )

  sky = "low\n0\n0\nhour 22:00 sun -30 moon -5\n{last_line}"
  expect_outcome(two_by_one.json(), sky, refused(message))
}

test "a grid changes nothing if it's the forecast's size, and is refused if not" with scenarios {
  (columns, rows) = (each(8, 15, 16, 17), each(7, 8, 9, 16))
  two_stops = texts.two_stops(30, 1, [("Grótta", "Þingvellir", 25, "open")])
  plan = each(example_plan, texts.with_two_stops(example_plan, two_stops))
  with_example(() => {
    write_file("plan", plan)
    without_grid = run_command("plan sky")
    expect without_grid.exit_code == 0

    write_file("plan", texts.with_grid(plan, texts.grid(columns, rows)))
    message =
      "plan: the stops were placed on {columns} by {rows} cells, but the forecast has 16 by 8"
    expect run_command("plan sky")
      == if (columns, rows) == (16, 8) { without_grid } else { refused(message) }
  })
}

test "--scores doesn't compare the sizes" with scenarios {
  stdout = "hour 22:00\n{" 90  90  20  20\n".repeat(2)}hour 23:00\n{" 20  20  90  90\n".repeat(2)}"
  expect_outcome(two_by_one.json(), finer_cloud(), CommandResult { stdout }, "plan - --scores")
}

test "a bad grid gives no advice, and no scores" with scenarios {
  plan = texts.with_grid(PlanText {}.json(), "null")
  command = each("plan -", "plan - --scores")
  expect_outcome(plan, swapping_cloud(), refused(`plan: "grid": is null`), command)
}

test "a row that begins with NaN is named by its line" with scenarios {
  sky = "glow\n0 0\n0 0\nhour 22:00 sun -30 moon -5\nlow\n10 20\nNaN 30\nend\n"
  message =
    "forecast, line 7: expected hour, low, middle, high, glow, aurora, end or a row of numbers"
  expect_outcome(PlanText {}.json(), sky, refused(message))
}

test "a number that's out of range is told its true range" with scenarios {
  (from, to, message) = each(
    (`"low": 100`, `"low": 300`, `plan: "weights.low": must be 0 to 100`),
    (`"column": 2`, `"column": -1`, `plan: "stops[1].column": must be at least 1`),
  )

  expect_outcome(PlanText {}.json().replace(from, to), swapping_cloud(), refused(message))
}

test "a pasted name is as clean in the advice as in the table" with scenarios {
  plan = PlanText {
    return_by: "01:00",
    stops: [(`Hvalfjörður\u200e`, 1, 50, "open"), (`\u200fÞingvellir`, 2, 45, "open")],
    links: [("Hvalfjörður", "Þingvellir", 25, "open")],
  }

  stdout = """
    ┌ 22:00 ┐ ┌ 23:00 ┐
    │2A1B   │ │2A1B   │
    └───────┘ └───────┘
    Score  ·· 1-19  ░░ 20-39  ▒▒ 40-59  ▓▓ 60-79  ██ 80-100
    Stops  1 first choice  2 second choice  o other  x road closed
    Trip   A first stop  B second stop

    Stop         21:00  22:00  23:00  00:00  Best visit
    Hvalfjörður   (0)*   90     20     (0)*  66 from 22:00
    Þingvellir    (0)*   20     90     (0)*  66 from 22:30
    ( ) not known to be dark enough   * a cautious value stands in for a missing forecast

    Hvalfjörður, then Þingvellir: 90 from 22:00

    GO
    First choice:  Þingvellir, score 66
      Depart at 21:45, watch from 22:30 to 00:00, and be back at 00:45.
    Second choice: Hvalfjörður, score 66
      Depart at 21:10, watch from 22:00 to 23:30, and be back at 00:20.
    Two stops:     Hvalfjörður, then Þingvellir, score 90
      Depart at 21:10, and watch from 22:00 to 22:35.
      Drive on, watch from 23:00 to 23:55, and be back at 00:40.

    """
  expect_outcome(plan.json(), swapping_cloud(), CommandResult { stdout })
}
