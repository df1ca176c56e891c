import random
import ./forecast_file { Reader }
import ./generated
import ./plan { Stop }
import ./samples { evening, hour, link, linked, plan_with, stop }
import ./score { Weights }
import ./survey { Request }

test "the table gives each stop's scores and verdict" {
  plan = plan_with([
    stop(1, 10),
    stop(2, 10),
    stop(1, 125),
    stop(1, 200),
    Stop { ..stop(1, 10), name: "Þórsmörk", road: :closed },
  ])
  tonight =
    evening(2, [hour([5, 5], sun: -3), hour([100, 20]), hour([41, 255]), none, hour([7, 7])])
  expect stop_table(plan, tonight, advice.advise(plan, tonight)) == """
    Stop      20:00  21:00  22:00  23:00  00:00  01:00  Best visit
    Stop 1     (5)   100     41     (0)*    7     (0)*  80 from 21:00
    Stop 2     (5)    20      0 *   (0)*    7     (0)*  13 from 21:00, too low
    Stop 1     (5)   100     41     (0)*    7     (0)*  not dark for long enough
    Stop 1     (5)   100     41     (0)*    7     (0)*  too far to be back on time
    Þórsmörk   (5)   100     41     (0)*    7     (0)*  road closed
    ( ) not known to be dark enough   * a cautious value stands in for a missing forecast

    """
}

fn lines_for(plan: Plan) -> Text {
  link_lines(plan, advice.advise(plan, evening(3, [none, hour([90, 0, 0]), hour([0, 60, 0])])))
}

test "each link has a line, with its stops as visited, or else as listed" {
  stops = [
    stop(1, 10),
    stop(2, 20),
    stop(3, 30),
    Stop { ..stop(3, 0), name: "a\nb", road: :closed },
  ]
  links = [link(1, 0, 15), link(2, 1, 0), link(2, 0, 31), link(3, 0, 0)]
  var plan = linked(stops, links)
  plan.limits.min_score = 41
  expect lines_for(plan) == """
    Stop 1, then Stop 2: 80 from 21:00
    Stop 3, then Stop 2: 40 from 21:30, too low
    Stop 3, then Stop 1: not dark for long enough
    a\u{fffd}b, then Stop 1: road closed


    """
  expect lines_for(linked(stops, [link(1, 0, 241)]))
    == "Stop 2, then Stop 1: too far to be back on time\n\n"
}

test "with no links, there are no lines for them" {
  expect lines_for(each(plan_with([stop(1, 10)]), linked([stop(1, 10)], []))) == ""
}

// What the table says of a forecast that has one hour and one cell: its score, and if it's marked.
fn entry_for(figures: [Text], weights: Weights) -> (Text, Bool) {
  var text = "hour 20:00 sun {figures[0]} moon {figures[1]} lit {figures[2]}\n"
  for at, name in ["low", "middle", "high", "glow", "aurora"] {
    text.add("{name}\n{figures[3 + at]}\n")
  }

  plan = Plan { ..plan_with([Stop { ..stop(1, 10), name: "A" }]), weights }
  var reader = Reader.new(Request { weights, places: [plan.stops[0].place()], most_tiles: 1 })
  reader.add_lines(text + "end")
  tonight = reader.finish()
  table = stop_table(plan, tonight, advice.advise(plan, tonight))
  entry = table.lines()[1][1..].trim().cut_text("  ").0
  (entry.trim_chars(ascii_set("()* ")), entry.has('*'))
}

test "any gap that changes a score is marked, and a whole forecast isn't" (seed: u32) {
  var rng = random.new(seed)
  weights = generated.request(edit rng).weights
  real = ["{-rng.below(30)}", "{rng.below(50) - 10}"] + List.filled_by(6, _ => "{rng.below(101)}")
  (real_score, is_real_marked) = entry_for(real, weights)
  expect not is_real_marked

  for at in 0..real.size {
    var gappy = copy real
    gappy[at] = "?"
    (cautious_score, is_marked) = entry_for(gappy, weights)
    expect is_marked or cautious_score == real_score
  }
}

test "a moon that's down needs no `lit`" {
  moon = each("-5", "0", "0.01")
  figures: List<Text> = ["-30", moon, "?", "0", "0", "0", "0", "100"]
  expect entry_for(figures, plan_with([]).weights) == ("100", moon == "0.01")
}
