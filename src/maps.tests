import ./plan { Stop }
import ./samples { evening, hour, plan_with, stop }

fn drawn(stops: [Stop], tonight: Forecast, width: Width) -> Text {
  tour = plan_with(stops)
  draw(tour, tonight, advice.advise(tour, tonight), width)
}

test "each band of scores has its shade" {
  tonight = evening(11, [hour([0, 1, 19, 20, 39, 40, 59, 60, 79, 80, 100])])
  expect drawn([], tonight, 80).lines()[1] == "│  ····░░░░▒▒▒▒▓▓▓▓████│"
}

test "maps go side by side, and show the stops" {
  stops = [stop(1, 0), stop(2, 0), stop(3, 0), Stop { ..stop(4, 0), road: :closed }]
  tonight = evening(5, List.filled(3, hour([50, 90, 40, 99, 70])))
  expect drawn(stops, tonight, 25) == """
    ┌ 20:00 ───┐ ┌ 21:00 ───┐
    │2 1 o x ▓▓│ │2 1 o x ▓▓│
    └──────────┘ └──────────┘
    ┌ 22:00 ───┐
    │2 1 o x ▓▓│
    └──────────┘
    {legend}
    """
}

test "a wide grid is averaged, and neither choice hides the other" {
  tonight =
    evening(11, List.filled(2, hour([50, 90, 0, 100, 0, 0, 0, 0, 0, 0, 100])), 1, most_tiles(20))
  page = drawn([stop(1, 0), stop(2, 0)], tonight, 20)
  expect page.lines()[1] == "│12▒▒      ██│"
  expect page.ends_with("Each tile is the average of 2 by 2 cells.\n")
}

test "a map of any shape fits the width" (across: u8, down: u8, spare: u8) {
  (columns, rows, width) = (Int(across) + 1, Int(down) % 40 + 1, Int(spare) + 20)
  slot = hour(List.filled(columns * rows, u8(50)))
  tonight = evening(columns, List.filled(3, slot), rows, most_tiles(width))
  page = drawn([Stop { ..stop(columns, 200), row: rows }], tonight, width)
  expect page.count("o ") == 3 + legend.count("o ")
  for line in page.cut_text(legend).0.lines() { expect line.char_count() <= width }
}

test "there's no largest width" {
  expect drawn([], evening(1, [hour([1]), hour([1])]), Int.max_value()).lines()[1]
    == "│··     │ │··     │"
}
