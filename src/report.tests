import random
import ./forecast_file { Reader }
import ./generated
import ./plan { Stop }
import ./samples { evening, hour, link, linked, plan_with, stop, with_extra }
import ./score { Weights }
import ./survey { Request }

fn advice_in_words(plan: Plan, tonight: Forecast) -> Text {
  decision(plan, tonight, advice.advise(plan, tonight))
}

fn decision_for(stops: [Stop], scores: [u8]) -> Text {
  advice_in_words(plan_with(stops), evening(scores.size, List.filled(6, hour(scores))))
}

test "both choices come with their times" {
  expect decision_for([stop(1, 10), stop(2, 135)], [40, 50]) == """
    GO
    First choice:  Stop 2, score 50
      Depart at 20:00, watch from 22:15 to 23:45, and be back at 02:00.
    Second choice: Stop 1, score 40
      Depart at 20:00, watch from 20:10 to 21:40, and be back at 21:50.

    """
}

expect decision_for([stop(1, 10)], [40])
  .ends_with("Second choice: none, as no other stop will do.\n")

expect decision_for([stop(1, 10)], [29])
  == "CANCEL: no stop is open, dark and near enough with a score of 30 or more.\n"

test "a name can't add a line of its own" {
  expect decision_for([Stop { ..stop(1, 10), name: "a\nCANCEL" }], [40]).lines().size == 4
}

// The decision when the clear sky, which scores `clear`, moves to the second stop at 22:00.
fn drifting(plan: Plan, clear: u8) -> Text {
  advice_in_words(plan, evening(2, [none, hour([clear, 0]), hour([0, clear])]))
}

fn two_stops(min_gain: u8 = 5) -> Plan {
  linked([stop(1, 10), stop(2, 20)], [link(1, 0, 15)], min_gain)
}

test "an offer comes after the choices, with its times" {
  expect drifting(two_stops(), 90) == """
    GO
    First choice:  Stop 1, score 60
      Depart at 20:50, watch from 21:00 to 22:30, and be back at 22:40.
    Second choice: Stop 2, score 60
      Depart at 21:10, watch from 21:30 to 23:00, and be back at 23:20.
    Two stops:     Stop 1, then Stop 2, score 90
      Depart at 20:50, and watch from 21:00 to 21:45.
      Drive on, watch from 22:00 to 22:45, and be back at 23:05.

    """
}

test "an offer is GO even if no single stop will do" {
  expect drifting(two_stops(), 30).starts_with("""
    GO
    First choice:  none, as no single stop will do.
    Second choice: none, as no other stop will do.
    Two stops:     Stop 1, then Stop 2, score 30

    """)
}

test "with no offer, GO says so, and CANCEL doesn't" {
  plan = each(two_stops(min_gain: 31), linked(two_stops().stops, []))
  unlinked = Plan { ..plan, two_stops: none }
  expect drifting(plan, 90)
    == drifting(unlinked, 90) + "Two stops:     none, as no move is worth making.\n"
  expect drifting(plan, 29) == drifting(unlinked, 29)
}

test "a name in an offer can't add a line of its own" {
  var plan = two_stops()
  plan.stops[each(0, 1)].name = "a\nCANCEL"
  expect drifting(plan, 90).lines().size == 8
}

test "each choice and the offer say how long to stay on, where their watching ends" {
  expect drifting(with_extra(two_stops(), 60), 90) == """
    GO
    First choice:  Stop 1, score 60
      Depart at 20:50, watch from 21:00 to 22:30, and be back at 22:40.
      Don't stay on.
    Second choice: Stop 2, score 60
      Depart at 21:10, watch from 21:30 to 23:00, and be back at 23:20.
      Don't stay on.
    Two stops:     Stop 1, then Stop 2, score 90
      Depart at 20:50, and watch from 21:00 to 21:45.
      Drive on, watch from 22:00 to 22:45, and be back at 23:05.
      If it's lively, stay on until 23:00, and be back at 23:20.

    """
}

test "a clear sky doesn't keep the bus out after return_by" {
  plan = with_extra(plan_with([stop(1, 100), stop(2, 135)]), 180)
  expect advice_in_words(plan, evening(2, List.filled(9, hour([40, 50])))) == """
    GO
    First choice:  Stop 2, score 50
      Depart at 20:00, watch from 22:15 to 23:45, and be back at 02:00.
      Don't stay on.
    Second choice: Stop 1, score 40
      Depart at 20:00, watch from 21:40 to 23:10, and be back at 00:50.
      If it's lively, stay on until 00:20, and be back at 02:00.

    """
}

test "extra_minutes adds a line for each choice and offer, and changes no other" (seed: u32) {
  var rng = random.new(seed)
  (plan, sky) = generated.linked_night(edit rng)
  tonight = samples.forecast_for(plan, sky)
  longer = with_extra(plan, 1 + rng.below(180))
  expect advice.advise(longer, tonight) == advice.advise(plan, tonight)

  var expected = List<Text>()
  for line in advice_in_words(plan, tonight).lines() {
    expected.push(line)
    if line.contains("be back at") { expected.push("added") }
  }

  expect advice_in_words(longer, tonight)
      .lines()
      .map(line => if line.contains("stay on") { "added" } else { "{line}" })
    == expected
}

test "the table gives each stop's scores and verdict" {
  plan = plan_with([
    stop(1, 10),
    stop(2, 10),
    stop(1, 125),
    stop(1, 200),
    Stop { ..stop(1, 10), name: "Þórsmörk", road: :closed },
  ])
  tonight =
    evening(2, [hour([5, 5], sun: -3), hour([100, 20]), hour([41, 255]), none, hour([7, 7])])
  expect stop_table(plan, tonight, advice.advise(plan, tonight)) == """
    Stop      20:00  21:00  22:00  23:00  00:00  01:00  Best visit
    Stop 1     (5)   100     41     (0)*    7     (0)*  80 from 21:00
    Stop 2     (5)    20      0 *   (0)*    7     (0)*  13 from 21:00, too low
    Stop 1     (5)   100     41     (0)*    7     (0)*  not dark for long enough
    Stop 1     (5)   100     41     (0)*    7     (0)*  too far to be back on time
    Þórsmörk   (5)   100     41     (0)*    7     (0)*  road closed
    ( ) not known to be dark enough   * a cautious value stands in for a missing forecast

    """
}

fn lines_for(plan: Plan) -> Text {
  link_lines(plan, advice.advise(plan, evening(3, [none, hour([90, 0, 0]), hour([0, 60, 0])])))
}

test "each link has a line, with its stops as visited, or else as listed" {
  stops = [
    stop(1, 10),
    stop(2, 20),
    stop(3, 30),
    Stop { ..stop(3, 0), name: "a\nb", road: :closed },
  ]
  links = [link(1, 0, 15), link(2, 1, 0), link(2, 0, 31), link(3, 0, 0)]
  var plan = linked(stops, links)
  plan.limits.min_score = 41
  expect lines_for(plan) == """
    Stop 1, then Stop 2: 80 from 21:00
    Stop 3, then Stop 2: 40 from 21:30, too low
    Stop 3, then Stop 1: not dark for long enough
    a\u{fffd}b, then Stop 1: road closed


    """
  expect lines_for(linked(stops, [link(1, 0, 241)]))
    == "Stop 2, then Stop 1: too far to be back on time\n\n"
}

// Direction marks, overrides and isolates, controls, spaces, and others that can't be seen.
const odd_chars: Str = "\u{200e}\u{200f}\u{61c}\u{202e}\u{2066}\n\r\t\u{1b}\u{7f}\u{85}\u{2028}"
  + " \u{a0}\u{ad}\u{200b}\u{200d}\u{feff}\u{308}\u{fffd}"

// All that follows the table, with a link for each verdict, two choices and an offer.
fn lines_after_table(names: [Text]) -> Text {
  var plan = linked(
    [stop(1, 10), stop(2, 20), stop(1, 300), Stop { ..stop(1, 10), road: :closed }, stop(1, 30)],
    [link(1, 0, 15), link(0, 2, 0), link(3, 1, 0), link(4, 1, 31)],
  )

  for at, name in names { plan.stops[at].name = name }
  tonight = evening(2, [none, hour([90, 0]), hour([0, 90])])
  advised = advice.advise(plan, tonight)
  link_lines(plan, advised) + decision(plan, tonight, advised)
}

fn name_in_table(name: Str) -> Text {
  plan = plan_with([Stop { ..stop(1, 10), name }])
  tonight = evening(1, [hour([90])])
  line = stop_table(plan, tonight, advice.advise(plan, tonight)).lines()[1]
  line.cut_text("   90 ").0
}

test "any name is printed everywhere as it is in the table" (any_char: Char, seed: u32) {
  var rng = random.new(seed)
  chars = odd_chars.char_list() + [any_char]
  pasted = List.filled_by(6, _ => chars[rng.below(chars.size)])
  names = List.filled_by(2, n => "{pasted[3 * n]}Vík{pasted[3 * n + 1]}{n}{pasted[3 * n + 2]}")
  expect lines_after_table(names)
    == lines_after_table(["<A>", "<B>"])
      .replace("<A>", name_in_table(names[0]))
      .replace("<B>", name_in_table(names[1]))
}

test "with no links, there are no lines for them" {
  expect lines_for(each(plan_with([stop(1, 10)]), linked([stop(1, 10)], []))) == ""
}

// What the table says of a forecast that has one hour and one cell: its score, and if it's marked.
fn entry_for(figures: [Text], weights: Weights) -> (Text, Bool) {
  var text = "hour 20:00 sun {figures[0]} moon {figures[1]} lit {figures[2]}\n"
  for at, name in ["low", "middle", "high", "glow", "aurora"] {
    text.add("{name}\n{figures[3 + at]}\n")
  }

  plan = Plan { ..plan_with([Stop { ..stop(1, 10), name: "A" }]), weights }
  var reader = Reader.new(Request { weights, places: [plan.stops[0].place()], most_tiles: 1 })
  reader.add_lines(text + "end")
  tonight = reader.finish()
  table = stop_table(plan, tonight, advice.advise(plan, tonight))
  entry = table.lines()[1][1..].trim().cut_text("  ").0
  (entry.trim_chars(ascii_set("()* ")), entry.has('*'))
}

test "any gap that changes a score is marked, and a whole forecast isn't" (seed: u32) {
  var rng = random.new(seed)
  weights = generated.request(edit rng).weights
  real = ["{-rng.below(30)}", "{rng.below(50) - 10}"] + List.filled_by(6, _ => "{rng.below(101)}")
  (real_score, is_real_marked) = entry_for(real, weights)
  expect not is_real_marked

  for at in 0..real.size {
    var gappy = copy real
    gappy[at] = "?"
    (cautious_score, is_marked) = entry_for(gappy, weights)
    expect is_marked or cautious_score == real_score
  }
}

test "a moon that's down needs no `lit`" {
  moon = each("-5", "0", "0.01")
  figures: List<Text> = ["-30", moon, "?", "0", "0", "0", "0", "100"]
  expect entry_for(figures, plan_with([]).weights) == ("100", moon == "0.01")
}
