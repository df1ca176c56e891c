// Draws each hour's scores as a map.
import ./advice { Advice }
import ./forecast { Forecast }
import ./night { clock }
import ./plan { Plan }
import ./score { Percent }
import ./tiles { Layout }

// The width of the terminal, which needs room for one map's frame and title.
pub type Width = Int where it >= 20

const gap = " "
const title_width = 7

const legend = "Score  ·· 1-19  ░░ 20-39  ▒▒ 40-59  ▓▓ 60-79  ██ 80-100\n"
  + "Stops  1 first choice  2 second choice  o other  x road closed\n"

const trip_legend = "Trip   A first stop  B second stop\n"

// A tile is two characters wide, so that it looks square.
table shade(points: Int) -> Str {
  0       => "  "
  1..=19  => "··"
  20..=39 => "░░"
  40..=59 => "▒▒"
  60..=79 => "▓▓"
  else    => "██"
}

// How many tiles fit across a map, inside its frame.
pub fn most_tiles(width: Width) -> Int { (width - 2) / 2 }

// The characters between the sides of the frame.
fn inner_width(layout: Layout) -> Size { max(2 * layout.columns, title_width) }

// The maps go side by side, as many as fit.
pub fn draw(plan: Plan, forecast: Forecast, advised: Advice, width: Width) -> Text {
  layout = forecast.layout
  marks = stop_marks(plan, advised, layout)
  var maps = List<HourMap>()
  for n, slot in forecast.hours {
    if slot is some(hour) {
      maps.push(HourMap { title: clock(60 * n), scores: hour.tiles })
    }
  }

  map_width = inner_width(layout) + 2
  var page = ""
  for band in maps.chunks(1 + (width - map_width) / (gap.size + map_width)) {
    add_band(edit page, band, marks, layout)
  }

  page.add(legend)
  if advised.offer is not none { page.add(trip_legend) }
  if layout.scale > 1 {
    page.add("Each tile is the average of {layout.scale} by {layout.scale} cells.\n")
  }

  page
}

data HourMap { title: Text, scores: [Percent] }

table Sign   | text: Str {
  blank      | " "
  closed     | "x"
  open       | "o"
  first      | "1"
  second     | "2"
  trip_start | "A"
  trip_end   | "B"
}

// The two signs that are drawn on a tile that has stops.
data Mark { left: Sign, right: Sign = :blank }

// Each tile's mark, if it has stops. Where stops share a tile, it shows the first two of 1, 2, A
// and B, or else an open road before a closed one.
fn stop_marks(plan: Plan, advised: Advice, layout: Layout) -> List<Mark?> {
  var marks = List<Mark?>.filled(layout.columns * layout.rows, none)
  for stop in plan.stops {
    edit mark = marks[tile_of(layout, stop)]
    if stop.road is :open {
      mark = Mark { left: :open }
    } else if mark is none {
      mark = Mark { left: :closed }
    }
  }

  route = advised.offer?.trip.route
  advised_stops = [
    (Sign.first, advised.first?.stop),
    (Sign.second, advised.second?.stop),
    (Sign.trip_start, route?.from),
    (Sign.trip_end, route?.to),
  ]

  for (sign, index) in advised_stops {
    edit mark = marks[tile_of(layout, plan.stops[index else continue])]
    match mark {
      none | some(Mark { left: :open | :closed, .. }) => mark = Mark { left: sign }
      some(Mark { left, right: :blank }) => mark = Mark { left, right: sign }
      else => {}
    }
  }

  marks
}

fn tile_of(layout: Layout, stop: plan.Stop) -> Int {
  (stop.row - 1) / layout.scale * layout.columns + (stop.column - 1) / layout.scale
}

// Adds some maps side by side, each in its frame.
fn add_band(edit page: Text, band: [HourMap], marks: [Mark?], layout: Layout) {
  inner = inner_width(layout)
  page.add("{band.map(map => "┌ {map.title} {"─".repeat(inner - title_width)}┐").join(gap)}\n")
  padding = " ".repeat(inner - 2 * layout.columns)
  for row in 0..layout.rows {
    for index, map in band {
      if index > 0 { page.add(gap) }
      page.add("│")
      for tile in row * layout.columns..(row + 1) * layout.columns {
        if marks[tile] is some(mark) {
          page.add(mark.left.text)
          page.add(mark.right.text)
        } else {
          page.add(shade(map.scores[tile]))
        }
      }

      page.add("{padding}│")
    }

    page.add("\n")
  }

  page.add("{band.map(_ => "└{"─".repeat(inner)}┘").join(gap)}\n")
}
