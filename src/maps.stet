// Draws each hour's scores as a map.
import ./advice { Advice }
import ./forecast { Forecast, Hour }
import ./night { clock }
import ./plan { Plan, Positive }
import ./score { Percent }

// The width of the terminal, which needs room for one map's frame and title.
pub type Width = Int where it >= 20

const gap = " "
const title_width = 7

const legend = "Score  ·· 1-19  ░░ 20-39  ▒▒ 40-59  ▓▓ 60-79  ██ 80-100\n"
  + "Stops  1 first choice  2 second choice  o other  x road closed\n"

// A tile is two characters wide, so that it looks square.
table shade(points: Int) -> Str {
  0       => "  "
  1..=19  => "··"
  20..=39 => "░░"
  40..=59 => "▒▒"
  60..=79 => "▓▓"
  else    => "██"
}

// A map has `columns` by `rows` tiles, and each stands for a square of `scale` by `scale` cells.
data Layout { scale: Positive, columns: Size, rows: Size }

fn layout_for(forecast: Forecast, width: Width) -> Layout {
  most_tiles = (width - 2) / 2
  scale = max(forecast.columns, forecast.rows).ceil_div(most_tiles)
  Layout { scale, columns: forecast.columns.ceil_div(scale), rows: forecast.rows.ceil_div(scale) }
}

// The characters between the sides of the frame.
fn Layout.inner_width(self) -> Size { max(2 * @columns, title_width) }

// The maps go side by side, as many as fit.
pub fn draw(plan: Plan, forecast: Forecast, advised: Advice, width: Width) -> Text {
  layout = layout_for(forecast, width)
  marks = stop_marks(plan, advised, layout)
  var maps = List<List<Text>>()
  for n, slot in forecast.hours {
    some(hour) = slot else continue
    tiles = averages(hour.scores(plan.weights), forecast, layout)
    maps.push(framed(clock(60 * n), tiles, marks, layout))
  }

  map_width = layout.inner_width() + 2
  var page = ""
  for band in maps.chunks(1 + (width - map_width) / (gap.size + map_width)) {
    for line in 0..layout.rows + 2 { page.add("{band.map(map => map[line]).join(gap)}\n") }
  }

  page.add(legend)
  if layout.scale > 1 {
    page.add("Each tile is the average of {layout.scale} by {layout.scale} cells.\n")
  }

  page
}

// Each tile's average score, rounded down. Tiles at the right and the bottom may have fewer cells.
fn averages(scores: [Percent], forecast: Forecast, layout: Layout) -> List<Int> {
  List.filled_by(layout.columns * layout.rows, tile => {
    left = tile % layout.columns * layout.scale
    top = tile / layout.columns * layout.scale
    right = min(left + layout.scale, forecast.columns)
    bottom = min(top + layout.scale, forecast.rows)
    var total = 0
    for row in top..bottom {
      for points in scores[row * forecast.columns..][left..right] { total += points }
    }

    total / ((right - left) * (bottom - top))
  })
}

// The tiles that have stops. Where stops share a tile, the choices come first, and then open roads.
fn stop_marks(plan: Plan, advised: Advice, layout: Layout) -> Map<Int, Text> {
  var marks = Map<Int, Text>()
  for stop in plan.stops {
    tile = layout.tile_of(stop)
    if stop.road is :open { marks[tile] = "o " } else if not marks.has(tile) { marks[tile] = "x " }
  }

  first = advised.first.map(choice => layout.tile_of(plan.stops[choice.stop]))
  second = advised.second.map(choice => layout.tile_of(plan.stops[choice.stop]))
  if second is some(tile) { marks[tile] = "2 " }
  if first is some(tile) {
    marks[tile] = if first == second { "12" } else { "1 " }
  }

  marks
}

fn Layout.tile_of(self, stop: plan.Stop) -> Int {
  (stop.row - 1) / @scale * @columns + (stop.column - 1) / @scale
}

fn framed(title: Str, tiles: [Int], marks: Map<Int, Text>, layout: Layout) -> List<Text> {
  inner = layout.inner_width()
  var lines: List<Text> = ["┌ {title} {"─".repeat(inner - title_width)}┐"]
  for row in 0..layout.rows {
    var line = "│"
    for tile in row * layout.columns..(row + 1) * layout.columns {
      if marks.get(tile) is some(mark) { line.add(mark) } else { line.add(shade(tiles[tile])) }
    }

    lines.push("{line}{" ".repeat(inner - 2 * layout.columns)}│")
  }

  lines.push("└{"─".repeat(inner)}┘")
  lines
}
