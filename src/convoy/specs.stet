// The words in which the claims say what a change does, and what it leaves alone. No code calls
// these.
part of convoy

spec fn rescued(convoy: Convoy) -> Int { convoy.rescues.sum(rescue => Int(rescue.fans)) }

spec fn waiting(convoy: Convoy, stranded: Str) -> Int {
  convoy.breakdowns.get(stranded)?.report.waiting else 0
}

spec fn load_of(convoy: Convoy, driver: Str) -> (Int, Int) {
  car = convoy.cars.get(driver) else return (0, 0)
  (car.load.passengers, car.load.empty_seats)
}

// Nobody else's car has come, gone or changed.
spec fn keeps_other_cars(was: Convoy, now: Convoy, driver: Str) -> Bool {
  every other: Text {
    other == driver or now.cars.get(other) == was.cars.get(other)
  }
}

// Nobody else's breakdown has begun, ended or changed.
spec fn keeps_other_groups(was: Convoy, now: Convoy, driver: Str) -> Bool {
  every other: Text {
    other == driver or now.breakdowns.get(other) == was.breakdowns.get(other)
  }
}

// Every other car, every breakdown and every promise is as it was.
spec fn changes_only_car(was: Convoy, now: Convoy, driver: Str) -> Bool {
  keeps_other_cars(was, now, driver)
    and identical(now.breakdowns, was.breakdowns)
    and now.pickups == was.pickups
}

// The rules on saves let this driver make the change, and any organizer. Each method says so, and
// the proof for each route builds on that.
spec fn is_open_to(was: Convoy, now: Convoy, driver: Str) -> Bool {
  convoy_rules.is_fair(was, now, driver, false)
    and (every organizer: Text { convoy_rules.is_fair(was, now, organizer, true) })
}

// Whether this driver has a car that's running, and has no check-in beyond that position.
spec fn is_still_to_come(convoy: Convoy, driver: Str, position: Int) -> Bool {
  convoy.cars.get(driver) is some(car)
    and not convoy.breakdowns.has(driver)
    and (every check_in in car.check_ins { check_in.position <= position })
}

// Nothing that's known of this car puts it beyond that spot.
pub spec fn is_short_of(car: Car, spot: Spot) -> Bool {
  (every check_in in car.check_ins { check_in.position <= spot.position })
    and (if car.sighting is some(seen) { steps_to(seen.spot) <= steps_to(spot) } else { true })
}

// Whether this driver has a car that's running, and is short of that spot.
spec fn can_get_to(convoy: Convoy, driver: Str, spot: Spot) -> Bool {
  convoy.cars.get(driver) is some(car)
    and not convoy.breakdowns.has(driver)
    and is_short_of(car, spot)
}

// No fewer seats are promised between these two, unless that pickup can't happen any more.
spec fn keeps_promise(was: Convoy, now: Convoy, rescuer: Str, stranded: Str) -> Bool {
  promised_between(now.pickups, rescuer, stranded)
      >= promised_between(was.pickups, rescuer, stranded)
    or not now.breakdowns.has(stranded)
    or not can_get_to(now, rescuer, spot_of_group(now, stranded))
}

spec fn keeps_other_promises(was: Convoy, now: Convoy, rescuer: Str, stranded: Str) -> Bool {
  every driver: Text, group: Text {
    (driver == rescuer and group == stranded) or keeps_promise(was, now, driver, group)
  }
}

spec fn spot_of_group(convoy: Convoy, stranded: Str) -> Spot {
  convoy.breakdowns.get(stranded)?.report.spot else Spot { position: 0, is_on_road: false }
}

// How far up the route a spot is, counting each stop and each stretch of road.
spec fn steps_to(spot: Spot) -> Int {
  2 * spot.position + if spot.is_on_road { 1 } else { 0 }
}

// The car has passed every spot before this one, whether or not a group is there yet.
spec fn has_left_behind(convoy: Convoy, driver: Str, reached: Spot) -> Bool {
  convoy.cars.get(driver) is some(car)
    and (every spot: Spot { steps_to(spot) >= steps_to(reached) or car.has_passed(spot) })
}

// The car was seen where this group is and has checked in that far, and none of its check-ins can
// be taken back.
spec fn is_seen_at(
  was: Convoy,
  now: Convoy,
  driver: Str,
  plan: Plan,
  group: Report,
  at: Moment,
) -> Bool {
  spot = group.spot
  was.cars.get(driver) is some(before)
    and now.cars.get(driver) is some(car)
    and car.settled == car.check_ins.size
    and car.heard_at == at
    and car.sighting == Sighting { spot, at, minutes_past: group.minutes_along(plan) }
    and car.details == before.details
    and if before.position() >= spot.position {
      car.check_ins == before.check_ins
    } else {
      car.check_ins == before.check_ins + [CheckIn { position: spot.position, at }]
    }
}

// The car was heard from, and this group has its word that it's still coming. Nothing else about
// either has changed.
spec fn is_heard_coming(was: Convoy, now: Convoy, rescuer: Str, stranded: Str, at: Moment) -> Bool {
  was.cars.get(rescuer) is some(car)
    and now.cars.get(rescuer) == Car { ..car, heard_at: at }
    and was.breakdowns.get(stranded) is some(before)
    and now.breakdowns.get(stranded) is some(after)
    and after == Breakdown { ..before, still_coming: after.still_coming }
    and (every driver: Text {
      after.still_coming.get(driver)
        == if driver == rescuer { some(at) } else { before.still_coming.get(driver) }
    })
}

// This car has no promise to a group that's further back than this one.
spec fn is_next_pickup(convoy: Convoy, rescuer: Str, stranded: Str) -> Bool {
  every it in convoy.pickups {
    it.rescuer != rescuer
      or steps_to(spot_of_group(convoy, it.stranded)) >= steps_to(spot_of_group(convoy, stranded))
  }
}

// Adding up the promises group by group gives the same total as adding them all up.
proof fn each_promise_counts_once(groups: [Text], pickups: [Pickup]) {
  require groups.all_distinct(driver => driver)
  require every pickup in pickups { groups.has(pickup.stranded) }
  claim groups.sum(driver => promised_to(pickups, driver))
    == pickups.sum(pickup => Int(pickup.fans))

  if pickups.last() is some(last) and groups.find(last.stranded) is some(at) {
    rest = pickups[..pickups.size - 1]
    each_promise_counts_once(groups, rest)
    sum_differs_at(
      groups,
      at,
      driver => promised_to(pickups, driver),
      driver => promised_to(rest, driver),
    )
  }
}

proof fn sum_of_differences(drivers: [Text], f: fn(Text) -> Int, g: fn(Text) -> Int) {
  claim drivers.sum(it => f(it) - g(it)) == drivers.sum(f) - drivers.sum(g)
}
