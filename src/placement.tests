import ./plan { Stop }
import ./samples { plan_with, stop }

fn blank_forecast(columns: Size, rows: Size) -> Forecast { samples.evening(columns, [], rows) }

test "stops count from the top left, and have to be on the grid" {
  plan = plan_with([Stop { ..stop(3, 45), name: "Þingvellir", row: 2 }, stop(1, 10)])
  expect plan.stops.map(each_stop => each_stop.cell_index(blank_forecast(5, 2))) == [7, 0]
  expect check_stops(plan, blank_forecast(3, 2)) succeeds
  smaller = each(blank_forecast(2, 2), blank_forecast(3, 1))
  expect check_stops(plan, smaller) fails :outside_the_grid("Þingvellir", _)
}
