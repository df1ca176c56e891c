// Draws each hour's scores as a map.
import ./advice { Advice }
import ./forecast { Forecast }
import ./night { clock }
import ./plan { Plan }
import ./score { Percent }
import ./tiles { Layout }

// The width of the terminal, which needs room for one map's frame and title.
pub type Width = Int where it >= 20

const gap = " "
const title_width = 7

const legend = "Score  ·· 1-19  ░░ 20-39  ▒▒ 40-59  ▓▓ 60-79  ██ 80-100\n"
  + "Stops  1 first choice  2 second choice  o other  x road closed\n"

// A tile is two characters wide, so that it looks square.
table shade(points: Int) -> Str {
  0       => "  "
  1..=19  => "··"
  20..=39 => "░░"
  40..=59 => "▒▒"
  60..=79 => "▓▓"
  else    => "██"
}

// How many tiles fit across a map, inside its frame.
pub fn most_tiles(width: Width) -> Int { (width - 2) / 2 }

// The characters between the sides of the frame.
fn inner_width(layout: Layout) -> Size { max(2 * layout.columns, title_width) }

// The maps go side by side, as many as fit.
pub fn draw(plan: Plan, forecast: Forecast, advised: Advice, width: Width) -> Text {
  layout = forecast.layout
  marks = stop_marks(plan, advised, layout)
  var maps = List<List<Text>>()
  for n, slot in forecast.hours {
    some(hour) = slot else continue
    maps.push(framed(clock(60 * n), hour.tiles, marks, layout))
  }

  map_width = inner_width(layout) + 2
  var page = ""
  for band in maps.chunks(1 + (width - map_width) / (gap.size + map_width)) {
    for line in 0..layout.rows + 2 { page.add("{band.map(map => map[line]).join(gap)}\n") }
  }

  page.add(legend)
  if layout.scale > 1 {
    page.add("Each tile is the average of {layout.scale} by {layout.scale} cells.\n")
  }

  page
}

// The tiles that have stops. Where stops share a tile, the choices come first, and then open roads.
fn stop_marks(plan: Plan, advised: Advice, layout: Layout) -> Map<Int, Text> {
  var marks = Map<Int, Text>()
  for stop in plan.stops {
    tile = tile_of(layout, stop)
    if stop.road is :open { marks[tile] = "o " } else if not marks.has(tile) { marks[tile] = "x " }
  }

  first = advised.first.map(choice => tile_of(layout, plan.stops[choice.stop]))
  second = advised.second.map(choice => tile_of(layout, plan.stops[choice.stop]))
  if second is some(tile) { marks[tile] = "2 " }
  if first is some(tile) {
    marks[tile] = if first == second { "12" } else { "1 " }
  }

  marks
}

fn tile_of(layout: Layout, stop: plan.Stop) -> Int {
  (stop.row - 1) / layout.scale * layout.columns + (stop.column - 1) / layout.scale
}

fn framed(title: Str, scores: [Percent], marks: Map<Int, Text>, layout: Layout) -> List<Text> {
  inner = inner_width(layout)
  var lines: List<Text> = ["┌ {title} {"─".repeat(inner - title_width)}┐"]
  for row in 0..layout.rows {
    var line = "│"
    for tile in row * layout.columns..(row + 1) * layout.columns {
      if marks.get(tile) is some(mark) { line.add(mark) } else { line.add(shade(scores[tile])) }
    }

    lines.push("{line}{" ".repeat(inner - 2 * layout.columns)}│")
  }

  lines.push("└{"─".repeat(inner)}┘")
  lines
}
