// Draws each hour's scores as a map.
import ./advice { Advice }
import ./forecast { Forecast }
import ./night { clock }
import ./plan { Plan }
import ./score { Percent }
import ./tiles { Layout }

// The width of the terminal, which needs room for one map's frame and title.
pub type Width = Int where it >= 20

const gap = " "
const title_width = 7

const legend = "Score  ·· 1-19  ░░ 20-39  ▒▒ 40-59  ▓▓ 60-79  ██ 80-100\n"
  + "Stops  1 first choice  2 second choice  o other  x road closed\n"

// A tile is two characters wide, so that it looks square.
table shade(points: Int) -> Str {
  0       => "  "
  1..=19  => "··"
  20..=39 => "░░"
  40..=59 => "▒▒"
  60..=79 => "▓▓"
  else    => "██"
}

// How many tiles fit across a map, inside its frame.
pub fn most_tiles(width: Width) -> Int { (width - 2) / 2 }

// The characters between the sides of the frame.
fn inner_width(layout: Layout) -> Size { max(2 * layout.columns, title_width) }

// The maps go side by side, as many as fit.
pub fn draw(plan: Plan, forecast: Forecast, advised: Advice, width: Width) -> Text {
  layout = forecast.layout
  marks = stop_marks(plan, advised, layout)
  var maps = List<HourMap>()
  for n, slot in forecast.hours {
    if slot is some(hour) {
      maps.push(HourMap { title: clock(60 * n), scores: hour.tiles })
    }
  }

  map_width = inner_width(layout) + 2
  var page = ""
  for band in maps.chunks(1 + (width - map_width) / (gap.size + map_width)) {
    add_band(edit page, band, marks, layout)
  }

  page.add(legend)
  if layout.scale > 1 {
    page.add("Each tile is the average of {layout.scale} by {layout.scale} cells.\n")
  }

  page
}

data HourMap { title: Text, scores: [Percent] }

table Mark | text: Str {
  closed   | "x "
  open     | "o "
  second   | "2 "
  first    | "1 "
  both     | "12"
}

// Each tile's mark, if it has stops. Where stops share a tile, the choices come first, and then
// open roads.
fn stop_marks(plan: Plan, advised: Advice, layout: Layout) -> List<Mark?> {
  var marks = List<Mark?>.filled(layout.columns * layout.rows, none)
  for stop in plan.stops {
    edit mark = marks[tile_of(layout, stop)]
    if stop.road is :open { mark = Mark.open } else if mark is none { mark = Mark.closed }
  }

  first = advised.first.map(choice => tile_of(layout, plan.stops[choice.stop]))
  second = advised.second.map(choice => tile_of(layout, plan.stops[choice.stop]))
  if second is some(tile) { marks[tile] = Mark.second }
  if first is some(tile) {
    marks[tile] = if first == second { Mark.both } else { Mark.first }
  }

  marks
}

fn tile_of(layout: Layout, stop: plan.Stop) -> Int {
  (stop.row - 1) / layout.scale * layout.columns + (stop.column - 1) / layout.scale
}

// Adds some maps side by side, each in its frame.
fn add_band(edit page: Text, band: [HourMap], marks: [Mark?], layout: Layout) {
  inner = inner_width(layout)
  page.add("{band.map(map => "┌ {map.title} {"─".repeat(inner - title_width)}┐").join(gap)}\n")
  padding = " ".repeat(inner - 2 * layout.columns)
  for row in 0..layout.rows {
    for index, map in band {
      if index > 0 { page.add(gap) }
      page.add("│")
      for tile in row * layout.columns..(row + 1) * layout.columns {
        page.add(if marks[tile] is some(mark) { mark.text } else { shade(map.scores[tile]) })
      }

      page.add("{padding}│")
    }

    page.add("\n")
  }

  page.add("{band.map(_ => "└{"─".repeat(inner)}┘").join(gap)}\n")
}
