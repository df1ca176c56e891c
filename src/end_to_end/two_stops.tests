// Two-stop trips, and a `two_stops` that's refused.
import server/scenarios { CommandResult, run_command, write_file }
import ../main { example_plan, expect_outcome, refused, with_example }
import ../texts { PlanText, StopText, hvalfjordur, kleifarvatn, low_cloud, thingvellir }

fn drifting_cloud() -> Text {
  low_cloud("0 0 0", [("22:00", "10 90 100"), ("23:00", "80 37 20"), ("00:00", "90 70 100")])
}

test "a trip that gains just enough is offered" with scenarios {
  plan = PlanText {
    min_gain: 15,
    stops: [hvalfjordur, thingvellir, kleifarvatn],
    links: [
      ("þingvellir", "Hvalfjörður ", 25, "open"),
      ("Hvalfjörður", "Kleifarvatn", 20, "closed"),
    ],
  }

  stdout = """
    ┌ 22:00 ┐ ┌ 23:00 ┐ ┌ 00:00 ┐
    │1AB 2  │ │1AB 2  │ │1AB 2  │
    └───────┘ └───────┘ └───────┘
    Score  ·· 1-19  ░░ 20-39  ▒▒ 40-59  ▓▓ 60-79  ██ 80-100
    Stops  1 first choice  2 second choice  o other  x road closed
    Trip   A first stop  B second stop

    Stop         21:00  22:00  23:00  00:00  01:00  Best visit
    Hvalfjörður   (0)*   90     20     10     (0)*  66 from 22:00
    Þingvellir    (0)*   10     63     30     (0)*  52 from 23:00
    Kleifarvatn   (0)*    0     80      0     (0)*  53 from 22:30
    ( ) not known to be dark enough   * a cautious value stands in for a missing forecast

    Hvalfjörður, then Þingvellir: 81 from 22:00
    Hvalfjörður, then Kleifarvatn: road closed

    GO
    First choice:  Hvalfjörður, score 66
      Depart at 21:10, watch from 22:00 to 23:30, and be back at 00:20.
    Second choice: Kleifarvatn, score 53
      Depart at 21:55, watch from 22:30 to 00:00, and be back at 00:35.
    Two stops:     Hvalfjörður, then Þingvellir, score 81
      Depart at 21:10, and watch from 22:00 to 23:00.
      Drive on, watch from 23:25 to 23:55, and be back at 00:40.

    """
  expect_outcome(plan.json(), drifting_cloud(), CommandResult { stdout })
}

test "a trip that gains one point too little isn't" with scenarios {
  plan = PlanText {
    min_gain: 16,
    stops: [hvalfjordur, thingvellir, kleifarvatn],
    links: [
      ("þingvellir", "Hvalfjörður ", 25, "open"),
      ("Hvalfjörður", "Kleifarvatn", 20, "closed"),
    ],
  }

  stdout = """
    ┌ 22:00 ┐ ┌ 23:00 ┐ ┌ 00:00 ┐
    │1 o 2  │ │1 o 2  │ │1 o 2  │
    └───────┘ └───────┘ └───────┘
    Score  ·· 1-19  ░░ 20-39  ▒▒ 40-59  ▓▓ 60-79  ██ 80-100
    Stops  1 first choice  2 second choice  o other  x road closed

    Stop         21:00  22:00  23:00  00:00  01:00  Best visit
    Hvalfjörður   (0)*   90     20     10     (0)*  66 from 22:00
    Þingvellir    (0)*   10     63     30     (0)*  52 from 23:00
    Kleifarvatn   (0)*    0     80      0     (0)*  53 from 22:30
    ( ) not known to be dark enough   * a cautious value stands in for a missing forecast

    Hvalfjörður, then Þingvellir: 81 from 22:00
    Hvalfjörður, then Kleifarvatn: road closed

    GO
    First choice:  Hvalfjörður, score 66
      Depart at 21:10, watch from 22:00 to 23:30, and be back at 00:20.
    Second choice: Kleifarvatn, score 53
      Depart at 21:55, watch from 22:30 to 00:00, and be back at 00:35.
    Two stops:     none, as no move is worth making.

    """
  expect_outcome(plan.json(), drifting_cloud(), CommandResult { stdout })
}

test "a trip may drive through an hour that has no forecast" with scenarios {
  plan = PlanText {
    min_score: 59,
    return_by: "01:10",
    stay_minutes: 80,
    min_stay_minutes: 20,
    links: [("Hvalfjörður", "Þingvellir", 60, "open")],
  }

  sky = low_cloud("0 0", [("22:00", "50 100"), ("00:00", "100 20")])
  stdout = """
    ┌ 22:00 ┐ ┌ 00:00 ┐
    │A B    │ │A B    │
    └───────┘ └───────┘
    Score  ·· 1-19  ░░ 20-39  ▒▒ 40-59  ▓▓ 60-79  ██ 80-100
    Stops  1 first choice  2 second choice  o other  x road closed
    Trip   A first stop  B second stop

    Stop         21:00  22:00  23:00  00:00  01:00  Best visit
    Hvalfjörður   (0)*   50     (0)*    0     (0)*  not dark for long enough
    Þingvellir    (0)*    0     (0)*   80     (0)*  not dark for long enough
    ( ) not known to be dark enough   * a cautious value stands in for a missing forecast

    Hvalfjörður, then Þingvellir: 59 from 22:05

    GO
    First choice:  none, as no single stop will do.
    Second choice: none, as no other stop will do.
    Two stops:     Hvalfjörður, then Þingvellir, score 59
      Depart at 21:15, and watch from 22:05 to 23:00.
      Drive on, watch from 00:00 to 00:25, and be back at 01:10.

    """
  expect_outcome(plan.json(), sky, CommandResult { stdout })
}

test "with no trip and no choice, each link still has its reason" with scenarios {
  plan = PlanText {
    min_score: 50,
    stops: [
      hvalfjordur,
      thingvellir,
      StopText { name: "Grótta", column: 3, drive_minutes: 15 },
      StopText { name: "Háifoss", column: 4, drive_minutes: 130 },
      StopText { name: "Kaldidalur", column: 5, drive_minutes: 95, road: "closed" },
    ],
    links: [
      ("Hvalfjörður", "Háifoss", 1, "open"),
      ("Háifoss", "Þingvellir", 5, "open"),
      ("Grótta", "Hvalfjörður", 40, "open"),
      ("Hvalfjörður", "Kaldidalur", 400, "open"),
      ("Hvalfjörður", "Þingvellir", 25, "open"),
    ],
  }

  sky = low_cloud("0 0 31 0 0", [
    ("21:00", "100 70 0 100 0"),
    ("22:00", "50 70 0 100 0"),
    ("23:00", "100 51 0 100 0"),
    ("00:00", "100 100 0 100 0"),
  ])
  stdout = """
    ┌ 21:00 ───┐ ┌ 22:00 ───┐ ┌ 23:00 ───┐ ┌ 00:00 ───┐
    │o o o o x │ │o o o o x │ │o o o o x │ │o o o o x │
    └──────────┘ └──────────┘ └──────────┘ └──────────┘
    Score  ·· 1-19  ░░ 20-39  ▒▒ 40-59  ▓▓ 60-79  ██ 80-100
    Stops  1 first choice  2 second choice  o other  x road closed

    Stop          21:00   22:00   23:00   00:00  01:00  Best visit
    Hvalfjörður     0      50       0       0     (0)*  33 from 21:50, too low
    Þingvellir     30      30      49       0     (0)*  42 from 22:30, too low
    Grótta       (100)   (100)   (100)   (100)    (0)*  not dark for long enough
    Háifoss         0       0       0       0     (0)*  too far to be back on time
    Kaldidalur    100     100     100     100     (0)*  road closed
    ( ) not known to be dark enough   * a cautious value stands in for a missing forecast

    Hvalfjörður, then Háifoss: too far to be back on time
    Þingvellir, then Háifoss: 20 from 21:45, too low
    Grótta, then Hvalfjörður: not dark for long enough
    Hvalfjörður, then Kaldidalur: road closed
    Hvalfjörður, then Þingvellir: 49 from 22:00, too low

    CANCEL: no stop is open, dark and near enough with a score of 50 or more.

    """
  expect_outcome(plan.json(), sky, CommandResult { stdout })
}

test "tied trips go to the least driving, and their marks give way to the choices'" with scenarios {
  plan = PlanText {
    stay_minutes: 80,
    min_stay_minutes: 20,
    stops: [
      hvalfjordur,
      StopText { ..thingvellir, column: 12 },
      StopText { ..kleifarvatn, column: 11 },
      StopText { name: "Akranes", column: 12, drive_minutes: 40 },
    ],
    links: [
      ("Hvalfjörður", "Þingvellir", 20, "open"),
      ("Akranes", "Hvalfjörður", 20, "open"),
      ("Hvalfjörður", "Kleifarvatn", 25, "open"),
    ],
  }

  sky = low_cloud("0 0 0 0 0 0 0 0 0 0 0 0", [
    ("22:00", "0 0 0 0 0 0 100 100 100 100 100 100"),
    ("23:00", "100 100 100 100 100 100 0 0 0 0 0 0"),
  ])
  stdout = """
    ┌ 22:00 ─────┐
    │A ████    12│
    └────────────┘
    ┌ 23:00 ─────┐
    │A     ████12│
    └────────────┘
    Score  ·· 1-19  ░░ 20-39  ▒▒ 40-59  ▓▓ 60-79  ██ 80-100
    Stops  1 first choice  2 second choice  o other  x road closed
    Trip   A first stop  B second stop
    Each tile is the average of 2 by 2 cells.

    Stop         21:00  22:00  23:00  00:00  01:00  Best visit
    Hvalfjörður   (0)*  100      0     (0)*   (0)*  75 from 22:00
    Þingvellir    (0)*    0    100     (0)*   (0)*  75 from 22:40
    Kleifarvatn   (0)*    0    100     (0)*   (0)*  75 from 22:40
    Akranes       (0)*    0    100     (0)*   (0)*  75 from 22:40
    ( ) not known to be dark enough   * a cautious value stands in for a missing forecast

    Hvalfjörður, then Þingvellir: 100 from 22:00
    Hvalfjörður, then Akranes: 100 from 22:00
    Hvalfjörður, then Kleifarvatn: 100 from 22:00

    GO
    First choice:  Kleifarvatn, score 75
      Depart at 22:05, watch from 22:40 to 00:00, and be back at 00:35.
    Second choice: Akranes, score 75
      Depart at 22:00, watch from 22:40 to 00:00, and be back at 00:40.
    Two stops:     Hvalfjörður, then Akranes, score 100
      Depart at 21:10, and watch from 22:00 to 22:40.
      Drive on, watch from 23:00 to 23:40, and be back at 00:20.

    """
  expect_outcome(plan.json(), sky, CommandResult { stdout }, "plan - --width 20")
}

test "a link to an unknown stop is refused" with scenarios {
  plan = PlanText {
    stops: [hvalfjordur, thingvellir, kleifarvatn],
    links: [("Hvalfjörður", "Thingvellir", 25, "open")],
  }

  message = "plan: \"two_stops.links[0].between\": "
    + "can't link Hvalfjörður and Thingvellir, as Thingvellir isn't a stop"
  expect_outcome(plan.json(), drifting_cloud(), refused(message))
}

test "a pair that's linked again the other way is refused" with scenarios {
  plan = PlanText {
    stops: [hvalfjordur, thingvellir, kleifarvatn],
    links: [
      ("Hvalfjörður", "Þingvellir", 25, "open"),
      ("Hvalfjörður", "Kleifarvatn", 20, "open"),
      ("Kleifarvatn", "Hvalfjörður", 20, "closed"),
    ],
  }

  message = "plan: \"two_stops.links[2].between\": "
    + "can't link Kleifarvatn and Hvalfjörður, as they're already linked"
  expect_outcome(plan.json(), drifting_cloud(), refused(message))
}

test "a shortest stay of over half the stay is refused" with scenarios {
  plan = PlanText {
    stay_minutes: 91,
    min_stay_minutes: 46,
    stops: [hvalfjordur, thingvellir, kleifarvatn],
    links: [("Hvalfjörður", "Þingvellir", 25, "open")],
  }

  message = `plan: "two_stops.min_stay_minutes": must be at most half of stay_minutes`
  expect_outcome(plan.json(), drifting_cloud(), refused(message))
}

test "a bad two_stops gives no advice, and no scores" with scenarios {
  two_stops = texts.two_stops(min_stay_minutes: 46, min_gain: 5, links: [])
  with_example(() => {
    write_file("plan", texts.with_two_stops(example_plan, two_stops))
    expect run_command(each("plan sky", "plan sky --scores"))
      == refused(`plan: "two_stops.min_stay_minutes": must be at most half of stay_minutes`)
  })
}
