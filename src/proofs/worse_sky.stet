// Neither more cloud nor a gap in the forecast can make a visit, a trip or the advice better.
import ../advice { Advice, advise }
import ../forecast { Forecast }
import ../night
import ../plan { Link, Plan, Stop }
import ../score
import ../trips
import ../visits { is_allowed, is_dark_at, points_until, score_at, worth }

// Whether the forecasts are the same, except that any of the cloud readings may be higher.
pub spec fn has_more_cloud(cloudier: Forecast, clearer: Forecast) -> Bool {
  cloudier.columns == clearer.columns and every n, slot in cloudier.hours {
    match (slot, clearer.hours[n]) {
      (some(worse), some(better)) => (worse.sun, worse.moon, worse.lit)
          == (better.sun, better.moon, better.lit)
        and worse.grids.glow == better.grids.glow
        and worse.grids.aurora == better.grids.aurora
        and is_no_lower(worse.grids.low, better.grids.low)
        and is_no_lower(worse.grids.middle, better.grids.middle)
        and is_no_lower(worse.grids.high, better.grids.high)
      (none, none) => true
      else => false
    }
  }
}

spec fn is_no_lower(more: [u8], less: [u8]) -> Bool {
  more.size == less.size and every at, reading in more { reading >= less[at] }
}

// Whether the forecasts are the same, except that any hour, height, `lit` or reading may be
// missing.
pub spec fn has_more_gaps(gappy: Forecast, real: Forecast) -> Bool {
  gappy.columns == real.columns and every n, slot in gappy.hours {
    if slot is some(worse) {
      real.hours[n] is some(better)
        and (worse.sun is none or worse.sun == better.sun)
        and (worse.moon is none or worse.moon == better.moon)
        and (worse.lit is none or worse.lit == better.lit)
        and is_same_or_missing(worse.grids.low, better.grids.low)
        and is_same_or_missing(worse.grids.middle, better.grids.middle)
        and is_same_or_missing(worse.grids.high, better.grids.high)
        and is_same_or_missing(worse.grids.glow, better.grids.glow)
        and is_same_or_missing(worse.grids.aurora, better.grids.aurora)
    }
  }
}

spec fn is_same_or_missing(gappy: [u8], real: [u8]) -> Bool {
  gappy.size == real.size
    and every at, reading in gappy { reading == score.missing or reading == real[at] }
}

// Any visit that the worse forecast allows, the better one does too, and it's worth as much.
pub spec fn no_visit_is_better(plan: Plan, worse: Forecast, better: Forecast) -> Bool {
  every stop in plan.stops {
    every arrive: Int {
      if is_allowed(plan, worse, stop, arrive) {
        is_allowed(plan, better, stop, arrive)
          and worth(plan, worse, stop, arrive) <= worth(plan, better, stop, arrive)
      }
    }
  }
}

// The same goes for any two-stop trip.
pub spec fn no_trip_is_better(plan: Plan, worse: Forecast, better: Forecast) -> Bool {
  every route: Link, arrive: Int, leave: Int {
    if trips.is_allowed(plan, worse, route, arrive, leave) {
      trips.is_allowed(plan, better, route, arrive, leave)
        and trips.worth(plan, worse, route, arrive, leave)
          <= trips.worth(plan, better, route, arrive, leave)
    }
  }
}

// No link's best trip scores more, and an offer doesn't turn CANCEL into GO. One may appear beside
// a first choice, if that loses more than the trip does.
pub spec fn has_no_better_trips(worse: Advice, better: Advice) -> Bool {
  worse.link_verdicts.size == better.link_verdicts.size
    and (every index, verdict in worse.link_verdicts {
      scores_no_more(verdict, better.link_verdicts[index])
    })
    and if worse.offer is some(offer) {
      if better.offer is some(rival) {
        offer.trip.points <= rival.trip.points
      } else {
        better.first is not none
      }
    }
}

pub spec fn scores_no_more(worse: trips.Verdict, better: trips.Verdict) -> Bool {
  if worse is :trip(trip) { better is :trip(rival) and trip.points <= rival.points }
}

// No first or second choice appears, and neither scores more.
pub spec fn is_no_better(worse: Advice, better: Advice) -> Bool {
  (if worse.first is some(choice) {
    better.first is some(rival) and choice.visit.points <= rival.visit.points
  })
    and if worse.second is some(choice) {
      better.second is some(rival) and choice.visit.points <= rival.visit.points
    }
}

pub proof fn more_cloud_never_improves_the_advice(
  plan: Plan,
  cloudier: Forecast,
  clearer: Forecast,
) {
  require has_more_cloud(cloudier, clearer)
  require every stop in plan.stops { stop.is_on(cloudier) and stop.is_on(clearer) }
  claim no_visit_is_better(plan, cloudier, clearer)
  claim is_no_better(advise(plan, cloudier), advise(plan, clearer))
  claim no_trip_is_better(plan, cloudier, clearer)
  claim has_no_better_trips(advise(plan, cloudier), advise(plan, clearer))

  prove every stop in plan.stops { no_minute_is_better(plan, cloudier, clearer, stop) } by {
    cloud_by_the_minute(plan, cloudier, clearer, stop)
  }

  advice_follows_the_minutes(plan, cloudier, clearer)
  trips_follow_the_minutes(plan, cloudier, clearer)
}

pub proof fn a_gap_never_improves_the_advice(plan: Plan, gappy: Forecast, real: Forecast) {
  require has_more_gaps(gappy, real)
  require every stop in plan.stops { stop.is_on(gappy) and stop.is_on(real) }
  claim no_visit_is_better(plan, gappy, real)
  claim is_no_better(advise(plan, gappy), advise(plan, real))
  claim no_trip_is_better(plan, gappy, real)
  claim has_no_better_trips(advise(plan, gappy), advise(plan, real))

  prove every stop in plan.stops { no_minute_is_better(plan, gappy, real, stop) } by {
    gaps_by_the_minute(plan, gappy, real, stop)
  }

  advice_follows_the_minutes(plan, gappy, real)
  trips_follow_the_minutes(plan, gappy, real)
}

spec fn no_minute_is_better(plan: Plan, worse: Forecast, better: Forecast, stop: Stop) -> Bool {
  every minute in 0..60 * night.hours { is_no_better_at(plan, worse, better, stop, minute) }
}

spec fn is_no_better_at(
  plan: Plan,
  worse: Forecast,
  better: Forecast,
  stop: Stop,
  minute: Int,
) -> Bool {
  score_at(plan, worse, stop, minute) <= score_at(plan, better, stop, minute)
    and if is_dark_at(plan, worse, stop, minute) { is_dark_at(plan, better, stop, minute) }
}

proof fn cloud_by_the_minute(plan: Plan, cloudier: Forecast, clearer: Forecast, stop: Stop) {
  require has_more_cloud(cloudier, clearer)
  claim no_minute_is_better(plan, cloudier, clearer, stop)

  at = visits.offset_of(clearer, stop)
  prove every minute in 0..60 * night.hours {
    is_no_better_at(plan, cloudier, clearer, stop, minute)
  } by {
    if cloudier.hours[minute / 60] is some(worse) and clearer.hours[minute / 60] is some(better) {
      score.more_cloud_never_improves_a_score(
        better.grids.cell(at),
        worse.grids.cell(at),
        better.light(),
        plan.weights,
      )
    }
  }
}

proof fn gaps_by_the_minute(plan: Plan, gappy: Forecast, real: Forecast, stop: Stop) {
  require has_more_gaps(gappy, real)
  claim no_minute_is_better(plan, gappy, real, stop)

  at = visits.offset_of(real, stop)
  prove every minute in 0..60 * night.hours {
    is_no_better_at(plan, gappy, real, stop, minute)
  } by {
    if gappy.hours[minute / 60] is some(worse) and real.hours[minute / 60] is some(better) {
      forecast.a_missing_height_is_the_brightest(better.sun, better.moon, worse.lit)
      forecast.a_missing_share_is_the_brightest(better.sun, better.moon, better.lit)
      score.a_gap_never_improves_a_score(
        better.grids.cell(at),
        worse.grids.cell(at),
        worse.light(),
        plan.weights,
      )
      score.more_light_never_improves_a_score(
        better.grids.cell(at),
        better.light(),
        worse.light(),
        plan.weights,
      )
    }
  }
}

proof fn advice_follows_the_minutes(plan: Plan, worse: Forecast, better: Forecast) {
  require every stop in plan.stops { stop.is_on(worse) and stop.is_on(better) }
  require every stop in plan.stops { no_minute_is_better(plan, worse, better, stop) }
  claim no_visit_is_better(plan, worse, better)
  claim is_no_better(advise(plan, worse), advise(plan, better))

  prove every stop in plan.stops {
    every arrive: Int {
      if is_allowed(plan, worse, stop, arrive) {
        is_allowed(plan, better, stop, arrive)
          and worth(plan, worse, stop, arrive) <= worth(plan, better, stop, arrive)
      }
    }
  }
}

proof fn trips_follow_the_minutes(plan: Plan, worse: Forecast, better: Forecast) {
  require every stop in plan.stops { stop.is_on(worse) and stop.is_on(better) }
  require every stop in plan.stops { no_minute_is_better(plan, worse, better, stop) }
  claim no_trip_is_better(plan, worse, better)
  claim has_no_better_trips(advise(plan, worse), advise(plan, better))

  prove every route: Link, arrive: Int, leave: Int {
    if trips.is_allowed(plan, worse, route, arrive, leave) {
      trips.is_allowed(plan, better, route, arrive, leave)
        and trips.worth(plan, worse, route, arrive, leave)
          <= trips.worth(plan, better, route, arrive, leave)
    }
  } by {
    spec finish = arrive + plan.tour.stay_minutes + route.drive_minutes
    no_stay_is_better(plan, worse, better, plan.stops[route.from], arrive, leave)
    no_stay_is_better(
      plan,
      worse,
      better,
      plan.stops[route.to],
      leave + route.drive_minutes,
      finish,
    )
  }

  if plan.two_stops is some(rules)
      and advise(plan, worse) returns low
      and advise(plan, better) returns high {
    prove every index, verdict in low.link_verdicts {
      scores_no_more(verdict, high.link_verdicts[index])
    } by {
      links_follow_the_trips(
        plan,
        worse,
        better,
        rules.links[index],
        verdict,
        high.link_verdicts[index],
      )
    }

    if low.offer is some(offer) {
      spec trip = offer.trip
      prove trips.follows(trip.route, rules.links[offer.link])
      prove trips.is_allowed(plan, better, trip.route, trip.arrive, trip.leave)
      spec points = trips.worth(plan, better, trip.route, trip.arrive, trip.leave)
      prove trip.points <= points
      prove if high.offer is some(rival) { points <= rival.trip.points }
      prove points / plan.tour.stay_minutes >= plan.limits.min_score
      prove high.offer is not none or high.first is not none
    }
  }
}

proof fn links_follow_the_trips(
  plan: Plan,
  worse: Forecast,
  better: Forecast,
  link: Link,
  low: trips.Verdict,
  high: trips.Verdict,
) {
  require no_trip_is_better(plan, worse, better)
  require trips.is_best_along(plan, worse, link, low), trips.is_best_along(plan, better, link, high)
  claim scores_no_more(low, high)
}

proof fn no_stay_is_better(
  plan: Plan,
  worse: Forecast,
  better: Forecast,
  stop: Stop,
  start: Int,
  end: Int,
) {
  require no_minute_is_better(plan, worse, better, stop), 0 <= start <= end <= 60 * night.hours
  claim points_until(plan, worse, stop, end) - points_until(plan, worse, stop, start)
    <= points_until(plan, better, stop, end) - points_until(plan, better, stop, start)
  decreases end - start

  if start < end { no_stay_is_better(plan, worse, better, stop, start, end - 1) }
}
