// The lines that `extra_minutes` adds, and an `extra_minutes` that's refused.
import server/scenarios { CommandResult, run_command, write_file }
import ../main { example_plan, expect_outcome, refused, with_example }
import ../texts { PlanText, StopText, hvalfjordur, kleifarvatn, low_cloud }

test "staying on ends at a poor hour, or after extra_minutes" with scenarios {
  plan = PlanText { return_by: "04:00", extra_minutes: 45 }

  sky = low_cloud("0 0", [
    ("22:00", "10 30"),
    ("23:00", "20 40"),
    ("00:00", "90 50"),
    ("01:00", "100 100"),
  ])
  stdout = """
    ┌ 22:00 ┐ ┌ 23:00 ┐ ┌ 00:00 ┐ ┌ 01:00 ┐
    │1 2    │ │1 2    │ │1 2    │ │1 2    │
    └───────┘ └───────┘ └───────┘ └───────┘
    Score  ·· 1-19  ░░ 20-39  ▒▒ 40-59  ▓▓ 60-79  ██ 80-100
    Stops  1 first choice  2 second choice  o other  x road closed

    Stop         21:00  22:00  23:00  00:00  01:00  02:00  03:00  Best visit
    Hvalfjörður   (0)*   90     80     10      0     (0)*   (0)*  86 from 22:00
    Þingvellir    (0)*   70     60     50      0     (0)*   (0)*  66 from 22:00
    ( ) not known to be dark enough   * a cautious value stands in for a missing forecast

    GO
    First choice:  Hvalfjörður, score 86
      Depart at 21:10, watch from 22:00 to 23:30, and be back at 00:20.
      If it's lively, stay on until 00:00, and be back at 00:50.
    Second choice: Þingvellir, score 66
      Depart at 21:15, watch from 22:00 to 23:30, and be back at 00:15.
      If it's lively, stay on until 00:15, and be back at 01:00.

    """
  expect_outcome(plan.json(), sky, CommandResult { stdout })
}

test "an hour just at the minimum counts, and a good one after a poor one doesn't" with scenarios {
  plan = PlanText { return_by: "05:00", stay_minutes: 60, extra_minutes: 180 }

  sky = low_cloud("0 0", [
    ("22:00", "10 20"),
    ("23:00", "70 71"),
    ("00:00", "71 30"),
    ("01:00", "15 30"),
  ])
  stdout = """
    ┌ 22:00 ┐ ┌ 23:00 ┐ ┌ 00:00 ┐ ┌ 01:00 ┐
    │1 2    │ │1 2    │ │1 2    │ │1 2    │
    └───────┘ └───────┘ └───────┘ └───────┘
    Score  ·· 1-19  ░░ 20-39  ▒▒ 40-59  ▓▓ 60-79  ██ 80-100
    Stops  1 first choice  2 second choice  o other  x road closed

    Stop         21:00  22:00  23:00  00:00  01:00  02:00  03:00  04:00  Best visit
    Hvalfjörður   (0)*   90     30     29     85     (0)*   (0)*   (0)*  90 from 22:00
    Þingvellir    (0)*   80     29     70     70     (0)*   (0)*   (0)*  80 from 22:00
    ( ) not known to be dark enough   * a cautious value stands in for a missing forecast

    GO
    First choice:  Hvalfjörður, score 90
      Depart at 21:10, watch from 22:00 to 23:00, and be back at 23:50.
      If it's lively, stay on until 00:00, and be back at 00:50.
    Second choice: Þingvellir, score 80
      Depart at 21:15, watch from 22:00 to 23:00, and be back at 23:45.
      Don't stay on.

    """
  expect_outcome(plan.json(), sky, CommandResult { stdout })
}

test "a left-out hour or a missing reading ends staying on" with scenarios {
  plan = PlanText { return_by: "04:00", stay_minutes: 45, extra_minutes: 120 }

  sky = low_cloud("0 0", [("22:00", "10 20"), ("23:00", "40 ?"), ("01:00", "30 30")])
  stdout = """
    ┌ 22:00 ┐ ┌ 23:00 ┐ ┌ 01:00 ┐
    │1 2    │ │1 2    │ │1 2    │
    └───────┘ └───────┘ └───────┘
    Score  ·· 1-19  ░░ 20-39  ▒▒ 40-59  ▓▓ 60-79  ██ 80-100
    Stops  1 first choice  2 second choice  o other  x road closed

    Stop         21:00  22:00  23:00  00:00  01:00  02:00  03:00  Best visit
    Hvalfjörður   (0)*   90     60     (0)*   70     (0)*   (0)*  90 from 22:00
    Þingvellir    (0)*   80      0 *   (0)*   70     (0)*   (0)*  80 from 22:00
    ( ) not known to be dark enough   * a cautious value stands in for a missing forecast

    GO
    First choice:  Hvalfjörður, score 90
      Depart at 21:10, watch from 22:00 to 22:45, and be back at 23:35.
      If it's lively, stay on until 00:00, and be back at 00:50.
    Second choice: Þingvellir, score 80
      Depart at 21:15, watch from 22:00 to 22:45, and be back at 23:30.
      If it's lively, stay on until 23:00, and be back at 23:45.

    """
  expect_outcome(plan.json(), sky, CommandResult { stdout })
}

test "staying on ends in time for the drive home, or at dawn" with scenarios {
  plan = PlanText {
    weights: texts.every_weight.replace(`"twilight": 100`, `"twilight": 0`),
    depart: "01:00",
    return_by: "05:00",
    stay_minutes: 60,
    extra_minutes: 180,
    stops: [
      StopText { name: "Háifoss", column: 1, drive_minutes: 80 },
      StopText { ..kleifarvatn, column: 2 },
    ],
  }

  sky = "glow\n0 0\nmiddle\n0 0\nhigh\n0 0\naurora\n100 100\n"
    + "hour 02:00 sun -16 moon -5\nlow\n10 20\n"
    + "hour 03:00 sun -12 moon -5\nlow\n10 20\n"
    + "hour 04:00 sun -11.99 moon -5\nlow\n0 0\nend\n"
  stdout = """
    ┌ 02:00 ┐ ┌ 03:00 ┐ ┌ 04:00 ┐
    │1 2    │ │1 2    │ │1 2    │
    └───────┘ └───────┘ └───────┘
    Score  ·· 1-19  ░░ 20-39  ▒▒ 40-59  ▓▓ 60-79  ██ 80-100
    Stops  1 first choice  2 second choice  o other  x road closed

    Stop         01:00  02:00  03:00   04:00  Best visit
    Háifoss       (0)*   90     90    (100)   90 from 02:20
    Kleifarvatn   (0)*   80     80    (100)   80 from 02:00
    ( ) not known to be dark enough   * a cautious value stands in for a missing forecast

    GO
    First choice:  Háifoss, score 90
      Depart at 01:00, watch from 02:20 to 03:20, and be back at 04:40.
      If it's lively, stay on until 03:40, and be back at 05:00.
    Second choice: Kleifarvatn, score 80
      Depart at 01:25, watch from 02:00 to 03:00, and be back at 03:35.
      If it's lively, stay on until 04:00, and be back at 04:35.

    """
  expect_outcome(plan.json(), sky, CommandResult { stdout })
}

test "a two-stop trip stays on at its second stop" with scenarios {
  plan = PlanText {
    return_by: "04:00",
    extra_minutes: 60,
    links: [("Þingvellir", "Hvalfjörður", 25, "open")],
  }

  sky = low_cloud("0 0", [
    ("22:00", "10 90"),
    ("23:00", "80 37"),
    ("00:00", "90 70"),
    ("01:00", "100 100"),
  ])
  stdout = """
    ┌ 22:00 ┐ ┌ 23:00 ┐ ┌ 00:00 ┐ ┌ 01:00 ┐
    │1A2B   │ │1A2B   │ │1A2B   │ │1A2B   │
    └───────┘ └───────┘ └───────┘ └───────┘
    Score  ·· 1-19  ░░ 20-39  ▒▒ 40-59  ▓▓ 60-79  ██ 80-100
    Stops  1 first choice  2 second choice  o other  x road closed
    Trip   A first stop  B second stop

    Stop         21:00  22:00  23:00  00:00  01:00  02:00  03:00  Best visit
    Hvalfjörður   (0)*   90     20     10      0     (0)*   (0)*  66 from 22:00
    Þingvellir    (0)*   10     63     30      0     (0)*   (0)*  52 from 23:00
    ( ) not known to be dark enough   * a cautious value stands in for a missing forecast

    Hvalfjörður, then Þingvellir: 81 from 22:00

    GO
    First choice:  Hvalfjörður, score 66
      Depart at 21:10, watch from 22:00 to 23:30, and be back at 00:20.
      Don't stay on.
    Second choice: Þingvellir, score 52
      Depart at 22:15, watch from 23:00 to 00:30, and be back at 01:15.
      If it's lively, stay on until 01:00, and be back at 01:45.
    Two stops:     Hvalfjörður, then Þingvellir, score 81
      Depart at 21:10, and watch from 22:00 to 23:00.
      Drive on, watch from 23:25 to 23:55, and be back at 00:40.
      If it's lively, stay on until 00:55, and be back at 01:40.

    """
  expect_outcome(plan.json(), sky, CommandResult { stdout })
}

test "an offer with no first choice has the only line on staying on" with scenarios {
  plan = PlanText {
    min_score: 70,
    return_by: "04:00",
    stay_minutes: 100,
    extra_minutes: 1,
    stops: [hvalfjordur, StopText { ..kleifarvatn, column: 2 }],
    links: [("Hvalfjörður", "Kleifarvatn", 20, "open")],
  }

  sky = low_cloud("0 0", [("22:00", "10 100"), ("23:00", "100 20"), ("00:00", "100 100")])
  stdout = """
    ┌ 22:00 ┐ ┌ 23:00 ┐ ┌ 00:00 ┐
    │A B    │ │A B    │ │A B    │
    └───────┘ └───────┘ └───────┘
    Score  ·· 1-19  ░░ 20-39  ▒▒ 40-59  ▓▓ 60-79  ██ 80-100
    Stops  1 first choice  2 second choice  o other  x road closed
    Trip   A first stop  B second stop

    Stop         21:00  22:00  23:00  00:00  01:00  02:00  03:00  Best visit
    Hvalfjörður   (0)*   90      0      0     (0)*   (0)*   (0)*  54 from 22:00, too low
    Kleifarvatn   (0)*    0     80      0     (0)*   (0)*   (0)*  48 from 22:20, too low
    ( ) not known to be dark enough   * a cautious value stands in for a missing forecast

    Hvalfjörður, then Kleifarvatn: 86 from 22:00

    GO
    First choice:  none, as no single stop will do.
    Second choice: none, as no other stop will do.
    Two stops:     Hvalfjörður, then Kleifarvatn, score 86
      Depart at 21:10, and watch from 22:00 to 23:00.
      Drive on, watch from 23:20 to 00:00, and be back at 00:35.
      Don't stay on.

    """
  expect_outcome(plan.json(), sky, CommandResult { stdout })
}

test "a second choice or an offer that's none has no line on staying on" with scenarios {
  plan = PlanText {
    return_by: "04:00",
    stay_minutes: 60,
    extra_minutes: 20,
    stops: [hvalfjordur, StopText { ..kleifarvatn, column: 2 }],
    links: [("Hvalfjörður", "Kleifarvatn", 20, "open")],
  }

  sky = low_cloud("0 0", [("22:00", "10 90"), ("23:00", "50 90")])
  stdout = """
    ┌ 22:00 ┐ ┌ 23:00 ┐
    │1 o    │ │1 o    │
    └───────┘ └───────┘
    Score  ·· 1-19  ░░ 20-39  ▒▒ 40-59  ▓▓ 60-79  ██ 80-100
    Stops  1 first choice  2 second choice  o other  x road closed

    Stop         21:00  22:00  23:00  00:00  01:00  02:00  03:00  Best visit
    Hvalfjörður   (0)*   90     50     (0)*   (0)*   (0)*   (0)*  90 from 22:00
    Kleifarvatn   (0)*   10     10     (0)*   (0)*   (0)*   (0)*  10 from 22:00, too low
    ( ) not known to be dark enough   * a cautious value stands in for a missing forecast

    Hvalfjörður, then Kleifarvatn: 50 from 22:00

    GO
    First choice:  Hvalfjörður, score 90
      Depart at 21:10, watch from 22:00 to 23:00, and be back at 23:50.
      If it's lively, stay on until 23:20, and be back at 00:10.
    Second choice: none, as no other stop will do.
    Two stops:     none, as no move is worth making.

    """
  expect_outcome(plan.json(), sky, CommandResult { stdout })
}

test "extra_minutes changes neither CANCEL nor --scores" with scenarios {
  (road, command) = each(("closed", "plan sky"), ("open", "plan sky --scores"))
  plan = example_plan.replace("open", road)
  with_example(() => {
    write_file("plan", plan)
    expected = run_command(command)
    expect expected.exit_code == 0
    write_file("plan", texts.with_extra_minutes(plan, "180"))
    expect run_command(command) == expected
  })
}

test "an extra_minutes that's out of range gives no advice, and no scores" with scenarios {
  plan = PlanText { return_by: "04:00", extra_minutes: each(0, 181) }

  sky = low_cloud("0 0", [
    ("22:00", "10 30"),
    ("23:00", "20 40"),
    ("00:00", "90 50"),
    ("01:00", "100 100"),
  ])
  message = `plan: "tour.extra_minutes": must be 1 to 180`
  expect_outcome(plan.json(), sky, refused(message), each("plan -", "plan - --scores"))
}
