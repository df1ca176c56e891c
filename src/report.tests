import random
import ./generated
import ./plan { Stop }
import ./samples { evening, hour, link, linked, plan_with, stop, with_extra }

fn advice_in_words(plan: Plan, tonight: Forecast) -> Text {
  decision(plan, tonight, advice.advise(plan, tonight))
}

fn decision_for(stops: [Stop], scores: [u8]) -> Text {
  advice_in_words(plan_with(stops), evening(scores.size, List.filled(6, hour(scores))))
}

test "both choices come with their times" {
  expect decision_for([stop(1, 10), stop(2, 135)], [40, 50]) == """
    GO
    First choice:  Stop 2, score 50
      Depart at 20:00, watch from 22:15 to 23:45, and be back at 02:00.
    Second choice: Stop 1, score 40
      Depart at 20:00, watch from 20:10 to 21:40, and be back at 21:50.

    """
}

expect decision_for([stop(1, 10)], [40])
  .ends_with("Second choice: none, as no other stop will do.\n")

expect decision_for([stop(1, 10)], [29])
  == "CANCEL: no stop is open, dark and near enough with a score of 30 or more.\n"

test "a name can't add a line of its own" {
  expect decision_for([Stop { ..stop(1, 10), name: "a\nCANCEL" }], [40]).lines().size == 4
}

// The decision when the clear sky, which scores `clear`, moves to the second stop at 22:00.
fn drifting(plan: Plan, clear: u8) -> Text {
  advice_in_words(plan, evening(2, [none, hour([clear, 0]), hour([0, clear])]))
}

fn two_stops(min_gain: u8 = 5) -> Plan {
  linked([stop(1, 10), stop(2, 20)], [link(1, 0, 15)], min_gain)
}

test "an offer comes after the choices, with its times" {
  expect drifting(two_stops(), 90) == """
    GO
    First choice:  Stop 1, score 60
      Depart at 20:50, watch from 21:00 to 22:30, and be back at 22:40.
    Second choice: Stop 2, score 60
      Depart at 21:10, watch from 21:30 to 23:00, and be back at 23:20.
    Two stops:     Stop 1, then Stop 2, score 90
      Depart at 20:50, and watch from 21:00 to 21:45.
      Drive on, watch from 22:00 to 22:45, and be back at 23:05.

    """
}

test "an offer is GO even if no single stop will do" {
  expect drifting(two_stops(), 30).starts_with("""
    GO
    First choice:  none, as no single stop will do.
    Second choice: none, as no other stop will do.
    Two stops:     Stop 1, then Stop 2, score 30

    """)
}

test "with no offer, GO says so, and CANCEL doesn't" {
  plan = each(two_stops(min_gain: 31), linked(two_stops().stops, []))
  unlinked = Plan { ..plan, two_stops: none }
  expect drifting(plan, 90)
    == drifting(unlinked, 90) + "Two stops:     none, as no move is worth making.\n"
  expect drifting(plan, 29) == drifting(unlinked, 29)
}

test "a name in an offer can't add a line of its own" {
  var plan = two_stops()
  plan.stops[each(0, 1)].name = "a\nCANCEL"
  expect drifting(plan, 90).lines().size == 8
}

test "each choice and the offer say how long to stay on, where their watching ends" {
  expect drifting(with_extra(two_stops(), 60), 90) == """
    GO
    First choice:  Stop 1, score 60
      Depart at 20:50, watch from 21:00 to 22:30, and be back at 22:40.
      Don't stay on.
    Second choice: Stop 2, score 60
      Depart at 21:10, watch from 21:30 to 23:00, and be back at 23:20.
      Don't stay on.
    Two stops:     Stop 1, then Stop 2, score 90
      Depart at 20:50, and watch from 21:00 to 21:45.
      Drive on, watch from 22:00 to 22:45, and be back at 23:05.
      If it's lively, stay on until 23:00, and be back at 23:20.

    """
}

test "a clear sky doesn't keep the bus out after return_by" {
  plan = with_extra(plan_with([stop(1, 100), stop(2, 135)]), 180)
  expect advice_in_words(plan, evening(2, List.filled(9, hour([40, 50])))) == """
    GO
    First choice:  Stop 2, score 50
      Depart at 20:00, watch from 22:15 to 23:45, and be back at 02:00.
      Don't stay on.
    Second choice: Stop 1, score 40
      Depart at 20:00, watch from 21:40 to 23:10, and be back at 00:50.
      If it's lively, stay on until 00:20, and be back at 02:00.

    """
}

test "extra_minutes adds a line for each choice and offer, and changes no other" (seed: u32) {
  var rng = random.new(seed)
  (plan, sky) = generated.linked_night(edit rng)
  tonight = samples.forecast_for(plan, sky)
  longer = with_extra(plan, 1 + rng.below(180))
  expect advice.advise(longer, tonight) == advice.advise(plan, tonight)

  var expected = List<Text>()
  for line in advice_in_words(plan, tonight).lines() {
    expected.push(line)
    if line.contains("be back at") { expected.push("added") }
  }

  expect advice_in_words(longer, tonight)
      .lines()
      .map(line => if line.contains("stay on") { "added" } else { "{line}" })
    == expected
}
