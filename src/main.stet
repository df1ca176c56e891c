// Reads the plan and the forecast, and prints the advice. Only this module, source.stet and
// those in source/ use files or the terminal.
import cli
import cores
import io
import system
import ./advice
import ./bad_plan { BadPlan }
import ./forecast { Forecast }
import ./forecast_file
import ./listing
import ./maps
import ./placement
import ./plan { Plan }
import ./plan_file
import ./proofs/script
import ./reasons
import ./report
import ./score
import ./source
import ./survey { Request }

// Scores tonight's sky, and says where and when the bus should stop, or advises canceling.
data Options {
  plan: cli.File,            // the weights, limits, tour times and stops, as JSON
  forecast: cli.FileOrDash,  // the hourly grids, or - for standard input
  width: maps.Width = 80,    // fit the maps in N columns
  scores: Bool,              // print every cell's score, in place of the maps and the advice
}

Options is cli.Cli { plan as "PLAN", forecast as "FORECAST" }

// A file that can't be read, or a mistake in the forecast. A mistake in the plan is a BadPlan.
data BadInput { message: Text }

fn read_plan(file: cli.File) -> Plan {
  plan_file.read(io.read(file.path()) catch e { fail BadInput { message: "{e}" } })
}

fn read_forecast(file: cli.FileOrDash, request: Request) -> Forecast {
  claim never uses files except [files.read]
  claim every contents: List<u8> {
    if succeeds and source.is_held_by(file.path(), contents) {
      script.is_read_from(contents, result)
    }
  }

  claim if succeeds { request.is_answered_by(result) }

  source.read(file.path(), request) catch e {
    fail match e {
      io.Error(error) => BadInput { message: "{error}" }
      survey.OutOfOrder(_) => panic("a part that's out of order is read again")
      forecast_file.Invalid(invalid) => BadInput {
        message: "forecast, line {invalid.line}: {invalid.message}",
      }
    }
  }
}

spec fn is_as_read(plan: Plan, tonight: Forecast) -> Bool {
  (last read_plan returned its_plan and identical(its_plan, plan))
    and last read_forecast returned its_forecast
    and identical(its_forecast, tonight)
}

spec fn has_printed_advice() -> Bool {
  (last read_plan returned plan)
    and (last read_forecast returned tonight)
    and io.printed() is some(out)
    and out.ends_with(report.decision(plan, tonight, advice.advise(plan, tonight)))
}

fn run(options: Options) {
  // What's printed is about the plan and the forecast that were read.
  claim before print_scores(given, forecast) { is_as_read(given, forecast) }
  claim before print_advice(given, forecast, _) { is_as_read(given, forecast) }

  // No advice is worked out from a forecast of another size than the plan's grid.
  claim before advice.advise(given, forecast) {
    is_as_read(given, forecast)
      and if given.grid is some(grid) {
        grid.columns == forecast.columns and grid.rows == forecast.rows
      }
  }

  // Unless the scores were asked for, the output ends with the advice.
  claim if succeeds and not options.scores { has_printed_advice() }

  plan = read_plan(options.plan)
  if options.scores {
    // Every score is kept until the forecast is known to be faultless.
    cores.use_huge_pages()

    // With a tile for each cell, the maps are the scores themselves.
    request = Request { weights: plan.weights, places: [], most_tiles: Int.max_value() }
    print_scores(plan, read_forecast(options.forecast, request))
  } else {
    request = Request {
      weights: plan.weights,
      places: plan.stops.map(stop => stop.place()),
      most_tiles: maps.most_tiles(options.width),
    }

    print_advice(plan, read_forecast(options.forecast, request), options.width)
  }
}

fn print_scores(_plan: Plan, tonight: Forecast) {
  // Every cell of every hour has exactly the plain version's score, with the operator's weights.
  proved require tonight.layout.columns == tonight.columns
  proved require every slot in tonight.hours {
    if slot is some(hour) {
      hour.tiles.size == tonight.columns * tonight.rows and every at, points in hour.tiles {
        points == score.cell_score(hour.grids.cell(at), hour.light(), _plan.weights)
      }
    }
  }

  io.with_stdout(add => listing.write(tonight, add))
}

fn print_advice(plan: Plan, tonight: Forecast, width: maps.Width) {
  // The maps use the plan's weights too, and no stop that's on the grid is refused.
  proved require tonight.weights == plan.weights
  proved require every stop in plan.stops {
    stop.is_on(tonight) == (stop.column <= tonight.columns and stop.row <= tonight.rows)
  }

  // The output ends with the advice.
  claim if succeeds {
    io.printed() is some(out)
      and out.ends_with(report.decision(plan, tonight, advice.advise(plan, tonight)))
  }

  placement.check_grid(plan, tonight)
  placement.check_stops(plan, tonight)
  advised = advice.advise(plan, tonight)
  io.with_stdout(add => {
    add(maps.draw(plan, tonight, advised, width))
    add("\n")
    add(reasons.stop_table(plan, tonight, advised))
    add("\n")
    add(reasons.link_lines(plan, advised))
    add(report.decision(plan, tonight, advised))
  })
}

fn refuse(message: Str) -> u8 { io.report(2, "aurora: {system.unquoted_line(message)}") }

fn main() -> u8 {
  // Nothing is printed after the advice.
  claim never uses Stdout except [run, cli.read, cli.report]

  options = cli.read<Options>("aurora") catch e { return cli.report(e) }
  run(options) catch e {
    return match e {
      BadPlan(bad) => refuse("plan: {bad.message()}")
      BadInput(input) => refuse(input.message)
      io.Error(error) => io.report(3, "aurora: the output is incomplete: {error}")
    }
  }

  0
}
