import ./plan { Stop }
import ./samples { evening, hour, plan_with, stop }

fn decision_for(stops: [Stop], scores: [u8]) -> Text {
  tour = plan_with(stops)
  decision(tour, advice.advise(tour, evening(scores.size, List.filled(6, hour(scores)))))
}

test "both choices come with their times" {
  expect decision_for([stop(1, 10), stop(2, 135)], [40, 50]) == """
    GO
    First choice:  Stop 2, score 50
      Depart at 20:00, watch from 22:15 to 23:45, and be back at 02:00.
    Second choice: Stop 1, score 40
      Depart at 20:00, watch from 20:10 to 21:40, and be back at 21:50.

    """
}

expect decision_for([stop(1, 10)], [40])
  .ends_with("Second choice: none, as no other stop will do.\n")

expect decision_for([stop(1, 10)], [29])
  == "CANCEL: no stop is open, dark and near enough with a score of 30 or more.\n"

test "a name can't add a line of its own" {
  expect decision_for([Stop { ..stop(1, 10), name: "a\nCANCEL" }], [40]).lines().size == 4
}

test "the table gives each stop's scores and verdict" {
  tour = plan_with([
    stop(1, 10),
    stop(2, 10),
    stop(1, 125),
    stop(1, 200),
    Stop { ..stop(1, 10), name: "Þórsmörk", road: :closed },
  ])
  tonight =
    evening(2, [hour([5, 5], sun: -3), hour([100, 20]), hour([41, 255]), none, hour([7, 7])])
  expect stop_table(tour, tonight, advice.advise(tour, tonight)) == """
    Stop      20:00  21:00  22:00  23:00  00:00  01:00  Best visit
    Stop 1     (5)   100     41     (0)*    7     (0)*  80 from 21:00
    Stop 2     (5)    20      0 *   (0)*    7     (0)*  13 from 21:00, too low
    Stop 1     (5)   100     41     (0)*    7     (0)*  not dark for long enough
    Stop 1     (5)   100     41     (0)*    7     (0)*  too far to be back on time
    Þórsmörk   (5)   100     41     (0)*    7     (0)*  road closed
    ( ) not known to be dark enough   * a cautious value stands in for a missing forecast

    """
}
