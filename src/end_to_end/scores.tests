// What --scores prints.
import server/scenarios { CommandResult, run_command }
import ../main { expect_outcome, with_example }
import ../texts { four_stops, mixed_sky }

test "--scores prints every cell of every hour" with scenarios {
  sky = "glow\n0 0\n0 50\nmiddle\n0 0\n0 0\nhigh\n0 0\n0 0\naurora\n100 100\n? 100\n"
    + "hour 23:00 sun -30 moon -5\nlow\n0 25\n0 0\nhour 01:00 sun -12 moon -5\nlow\n0 ?\n0 0\nend\n"
  with_example(() => {
    expect run_command("plan - --scores", input: sky)
      == CommandResult { stdout: "hour 23:00\n100  75\n  0  65\nhour 01:00\n 50   0\n  0  33\n" }
  })
}

test "every hindrance counts, in a forecast from Windows too" with scenarios {
  sky = "\u{feff}" + mixed_sky.replace("\n", "\r\n")
  stdout = """
    hour 22:00
     59  54
     61  36
    hour 23:00
     69  11
     73  57
    hour 00:00
     38  69
     78  55

    """
  expect_outcome(four_stops.json(), sky, CommandResult { stdout }, "plan - --scores")
}
