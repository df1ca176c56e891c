import ./advice { Choice, Offer }
import ./plan { Stop }
import ./samples { evening, hour, link, plan_with, stop }
import ./trips { Trip }
import ./visits { Visit }

fn drawn(stops: [Stop], tonight: Forecast, width: Width) -> Text {
  plan = plan_with(stops)
  draw(plan, tonight, advice.advise(plan, tonight), width)
}

test "each band of scores has its shade" {
  tonight = evening(11, [hour([0, 1, 19, 20, 39, 40, 59, 60, 79, 80, 100])])
  expect drawn([], tonight, 80).lines()[1] == "│  ····░░░░▒▒▒▒▓▓▓▓████│"
}

test "maps go side by side, and show the stops" {
  stops = [stop(1, 0), stop(2, 0), stop(3, 0), Stop { ..stop(4, 0), road: :closed }]
  tonight = evening(5, List.filled(3, hour([50, 90, 40, 99, 70])))
  expect drawn(stops, tonight, 25) == """
    ┌ 20:00 ───┐ ┌ 21:00 ───┐
    │2 1 o x ▓▓│ │2 1 o x ▓▓│
    └──────────┘ └──────────┘
    ┌ 22:00 ───┐
    │2 1 o x ▓▓│
    └──────────┘
    {legend}
    """
}

test "a wide grid is averaged, and neither choice hides the other" {
  tonight =
    evening(11, List.filled(2, hour([50, 90, 0, 100, 0, 0, 0, 0, 0, 0, 100])), 1, most_tiles(20))
  page = drawn([stop(1, 0), stop(2, 0)], tonight, 20)
  expect page.lines()[1] == "│12▒▒      ██│"
  expect page.ends_with("Each tile is the average of 2 by 2 cells.\n")
}

// The marks when the choices and the trip's stops are in these columns. Each column also has an
// open stop and a closed one.
fn marked(first: Size, second: Size, a: Size, b: Size) -> Text {
  others =
    [1, 2, 3, 4].flat_map(column => [stop(column, 0), Stop { ..stop(column, 0), road: :closed }])
  plan = plan_with([first, second, a, b].map(column => stop(column, 0)) + others)
  visit = Visit { arrive: 0, points: 0 }
  advised = Advice {
    verdicts: [],
    first: Choice { stop: 0, visit },
    second: Choice { stop: 1, visit },
    link_verdicts: [],
    offer: Offer { link: 0, trip: Trip { route: link(2, 3, 0), arrive: 0, leave: 0, points: 0 } },
  }

  draw(plan, evening(4, [hour([0; 4])]), advised, 80).lines()[1]
}

test marked {
  1, 2, 4, 3 => "│1 2 B A │"
  1, 2, 1, 2 => "│1A2Bo o │"
  1, 2, 2, 1 => "│1B2Ao o │"
  1, 2, 3, 3 => "│1 2 ABo │"
  1, 2, 2, 2 => "│1 2Ao o │"
  1, 1, 1, 4 => "│12o o B │"
  2, 2, 2, 2 => "│o 12o o │"
}

test "a map of any shape fits the width" (across: u8, down: u8, spare: u8) {
  (columns, rows, width) = (Int(across) + 1, Int(down) % 40 + 1, Int(spare) + 20)
  slot = hour(List.filled(columns * rows, u8(50)))
  tonight = evening(columns, List.filled(3, slot), rows, most_tiles(width))
  page = drawn([Stop { ..stop(columns, 200), row: rows }], tonight, width)
  expect page.count("o ") == 3 + legend.count("o ")
  for line in page.cut_text(legend).0.lines() { expect line.char_count() <= width }
}

test "there's no largest width" {
  expect drawn([], evening(1, [hour([1]), hour([1])]), Int.max_value()).lines()[1]
    == "│··     │ │··     │"
}
