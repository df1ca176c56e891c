// A forecast that's written over while it's read. test/changing_forecast.py tries standard input.
import sim
import server/scenarios { CommandResult, main_host, run_command, write_file }
import ../main { refused, with_example }

// Two hours, with a comment of `gap` bytes between them.
fn two_hours(first_cloud: Int, second_cloud: Int, gap: Size) -> Text {
  "middle\n0\nhigh\n0\nglow\n0\naurora\n100\nhour 22:00 sun -30 moon -5\nlow\n{first_cloud}\n"
    + "#{"-".repeat(gap)}\nhour 23:00 sun -30 moon -5\nlow\n{second_cloud}\nend\n"
}

// Runs the command, and writes over the forecast just before one of its file operations. Returns
// none if it has fewer.
fn run_during_download(command: Str, operation: Int, sky: Str) -> CommandResult? {
  (outcome, download) = sim.pause_at_file_operation(
    operation,
    1m,
    () => run_command(command),
    _ => main_host().edit_disk(disk => disk.write_file("sky", sky)),
  )

  download.map(_ => outcome)
}

test "an old forecast's first hour isn't joined to a new one's second" with scenarios {
  set_time_limit(120s)

  with_example(() => {
    write_file("sky", two_hours(10, 90, 200_000))
    outcome = run_during_download("plan sky --scores", each(1..=20), two_hours(90, 10, 200_000))
    expect outcome?.stdout != "hour 22:00\n 90\nhour 23:00\n 90\n"
  })
}

test "whenever the file changes, the scores are all old, all new or not given" with scenarios {
  set_time_limit(120s)

  // The larger forecast is read in parts. The new one is shorter, as long or longer.
  gap = each(200_000, 2_100_000)
  (before, after) = (two_hours(10, 90, gap), two_hours(90, 10, gap + each(-99, 0, 99)))
  with_example(() => {
    answers = [before, after].map(sky => run_command("plan - --scores", input: sky))
    var operation = 1
    loop {
      write_file("sky", before)
      outcome = run_during_download("plan sky --scores", operation, after) else break
      expect answers.has(outcome) or (outcome.exit_code, outcome.stdout) == (2, "")
      operation += 1
    }

    expect operation > 5
  })
}

test "a change that makes a malformed mixture is refused for that mistake" with scenarios {
  set_time_limit(120s)

  before = two_hours(10, 90, 200_000)
  after = before.replace("22:00", "20:00").replace("23:00", "21:00")
  with_example(() => {
    var outcomes = List<CommandResult>()
    loop {
      write_file("sky", before)
      outcomes.push(run_during_download("plan sky --scores", outcomes.size + 1, after) else break)
    }

    message = "forecast, line 13: 21:00 isn't after 22:00 in a night from noon to noon"
    expect outcomes.has(refused(message))
  })
}
