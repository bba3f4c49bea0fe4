// Breaking down, and getting going again.
part of convoy

// Any fans that this car was going to fetch need a ride again.
pub fn Convoy.break_down(edit self, driver: Str, id: Str, report: Report, now: Moment) {
  if @breakdowns.has(driver) {
    fail calls.invalid("This breakdown has already been reported.")
  }

  check_spot(@car(driver), report.spot)
  prove promised_to(@pickups, driver) == 0
  @breakdowns[driver] = Breakdown { id, report, reported_at: now }
  @pickups = still_possible(@pickups, @cars, @breakdowns)
}

// For a group that has moved, or has grown or shrunk.
pub fn Convoy.change_report(edit self, driver: Str, report: Report) {
  var breakdown = @breakdown(driver)
  check_spot(@car(driver), report.spot)
  promised = promised_to(@pickups, driver)
  if report.waiting < promised {
    fail calls.invalid(
      "Cars are already coming for {promised} of you. Call a pickup off before you lower the number."
    )
  }

  // A driver who couldn't help at the old spot may be able to at the new one.
  if report.spot != breakdown.report.spot { breakdown.declined.clear() }
  @breakdowns[driver] = Breakdown { ..breakdown, report }
  @pickups = still_possible(@pickups, @cars, @breakdowns)
}

fn check_spot(car: Car, spot: Spot) {
  if car.has_passed(spot) {
    fail calls.invalid("This car has already checked in beyond that place.")
  }
}

// The fans who are still waiting get back in, so the cars that were coming for them needn't stop.
pub fn Convoy.resume(edit self, driver: Str, load: Load, now: Moment) {
  claim if succeeds {
    (old @breakdowns).get(driver) is some(breakdown)
      and is_seen_at(old self, self, driver, breakdown.report.spot.position, now)
  }

  spot = @breakdown(driver).report.spot
  var car = @car(driver)
  car.seen_at(spot.position, now)
  @cars[driver] = Car { ..car, load }
  @breakdowns.retain((id, _) => id != driver)
  @pickups = still_possible(@pickups, @cars, @breakdowns)
}
