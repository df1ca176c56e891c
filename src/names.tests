import random
import ./advice
import ./plan { Stop }
import ./reasons { link_lines, stop_table }
import ./report { decision }
import ./samples { evening, hour, link, linked, plan_with, stop }

// Direction marks, overrides and isolates, controls, spaces, and others that can't be seen.
const odd_chars: Str = "\u{200e}\u{200f}\u{61c}\u{202e}\u{2066}\n\r\t\u{1b}\u{7f}\u{85}\u{2028}"
  + " \u{a0}\u{ad}\u{200b}\u{200d}\u{feff}\u{308}\u{fffd}"

// All that follows the table, with a link for each verdict, two choices and an offer.
fn lines_after_table(names: [Text]) -> Text {
  var plan = linked(
    [stop(1, 10), stop(2, 20), stop(1, 300), Stop { ..stop(1, 10), road: :closed }, stop(1, 30)],
    [link(1, 0, 15), link(0, 2, 0), link(3, 1, 0), link(4, 1, 31)],
  )

  for at, name in names { plan.stops[at].name = name }
  tonight = evening(2, [none, hour([90, 0]), hour([0, 90])])
  advised = advice.advise(plan, tonight)
  link_lines(plan, advised) + decision(plan, tonight, advised)
}

fn name_in_table(name: Str) -> Text {
  plan = plan_with([Stop { ..stop(1, 10), name }])
  tonight = evening(1, [hour([90])])
  line = stop_table(plan, tonight, advice.advise(plan, tonight)).lines()[1]
  line.cut_text("   90 ").0
}

test "any name is printed everywhere as it is in the table" (any_char: Char, seed: u32) {
  var rng = random.new(seed)
  chars = odd_chars.char_list() + [any_char]
  pasted = List.filled_by(6, _ => chars[rng.below(chars.size)])
  names = List.filled_by(2, n => "{pasted[3 * n]}Vík{pasted[3 * n + 1]}{n}{pasted[3 * n + 2]}")
  expect lines_after_table(names)
    == lines_after_table(["<A>", "<B>"])
      .replace("<A>", name_in_table(names[0]))
      .replace("<B>", name_in_table(names[1]))
}
