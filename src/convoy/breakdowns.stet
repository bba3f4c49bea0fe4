// Breaking down, and getting going again.
part of convoy

// Any fans that this car was going to fetch need a ride again.
pub fn Convoy.break_down(edit self, driver: Str, id: Str, report: Report, now: Moment) {
  claim succeeds == is_still_to_come(old self, driver, report.spot.position)
  claim if succeeds {
    @breakdowns.get(driver) == Breakdown { id, report, reported_at: now }
      and @pickups == (old @pickups).filter(it => it.rescuer != driver)
  }

  claim identical(@cars, old @cars) and keeps_other_groups(old self, self, driver)
  claim is_open_to(old self, self, driver)

  if @breakdowns.has(driver) {
    fail calls.invalid("This breakdown has already been reported.")
  }

  check_spot(@car(driver), report.spot)
  prove promised_to(@pickups, driver) == 0
  @breakdowns[driver] = Breakdown { id, report, reported_at: now }
  @pickups = still_possible(@pickups, @cars, @breakdowns)
}

// For a group that has moved, or has grown or shrunk. Whoever enters it has said that none of the
// fans left with the drivers in `ruled_out`.
pub fn Convoy.change_report(edit self, driver: Str, report: Report, ruled_out: [Text] = []) {
  // Nobody is taken off who may be in a promised car, since confirming would take them off again.
  claim every it in old @pickups {
    waiting(self, it.stranded) >= waiting(old self, it.stranded) or ruled_out.has(it.rescuer)
  }

  claim succeeds
    == old (@breakdowns.has(driver)
      and @cars.get(driver) is some(car)
      and car.position() <= report.spot.position
      and promised_to(@pickups, driver) <= report.waiting
      and (report.waiting >= waiting(self, driver)
        or (every it in @pickups { it.stranded != driver or ruled_out.has(it.rescuer) })))
  claim if succeeds {
    (old @breakdowns).get(driver) is some(was)
      and @breakdowns.get(driver) is some(changed)
      and changed == Breakdown {
        ..was,
        report,
        declined: changed.declined,
        still_coming: changed.still_coming,
      }
      and if report.spot == was.report.spot {
        changed.declined == was.declined and changed.still_coming == was.still_coming
      } else {
        changed.declined.is_empty() and changed.still_coming.is_empty()
      }
  }

  // It only loses the cars that have passed its new spot.
  claim if succeeds {
    @pickups == (old @pickups).filter(
      it => it.stranded != driver or can_get_to(old self, it.rescuer, report.spot)
    )
  }

  claim identical(@cars, old @cars) and keeps_other_groups(old self, self, driver)
  claim is_open_to(old self, self, driver)

  var breakdown = @breakdown(driver)
  check_spot(@car(driver), report.spot)
  promised = promised_to(@pickups, driver)
  if report.waiting < promised {
    fail calls.invalid(
      "Cars are already coming for {promised} of you. Call a pickup off before you lower the number."
    )
  }

  if report.waiting < breakdown.report.waiting
      and @pickups.any(it => it.stranded == driver and not ruled_out.has(it.rescuer)) {
    fail calls.invalid(
      "That isn't saved yet. First say whether any of those fans left in a promised car."
    ).with_code(ask_about_promises)
  }

  // What drivers said of the old spot may not be true of the new one.
  if report.spot != breakdown.report.spot {
    breakdown.declined.clear()
    breakdown.still_coming.clear()
  }

  @breakdowns[driver] = Breakdown { ..breakdown, report }
  @pickups = still_possible(@pickups, @cars, @breakdowns)
}

// A group on the road may walk back to the stop before it, so this only goes by check-ins.
fn check_spot(car: Car, spot: Spot) {
  if car.position() > spot.position {
    fail calls.invalid("This car has already checked in beyond that place.")
  }
}

// The fans who are still waiting get back in, so the cars that were coming for them needn't stop.
pub fn Convoy.resume(edit self, plan: Plan, driver: Str, load: Load, now: Moment) {
  claim succeeds == (old @breakdowns).has(driver)
  claim if succeeds {
    (old @breakdowns).get(driver) is some(breakdown)
      and is_seen_at(old self, self, driver, plan, breakdown.report, now)
      and @cars.get(driver)?.load == load
      and not @breakdowns.has(driver)
      and @pickups == (old @pickups).filter(it => it.stranded != driver)
  }

  // It has passed every group that's behind where it stood.
  claim if succeeds {
    has_left_behind(self, driver, spot_of_group(old self, driver))
  }

  claim keeps_other_cars(old self, self, driver) and keeps_other_groups(old self, self, driver)
  claim is_open_to(old self, self, driver)

  report = @breakdown(driver).report
  var car = @car(driver)
  car.seen_at(report.spot, report.minutes_along(plan), now)
  @cars[driver] = Car { ..car, load }
  @breakdowns.retain((id, _) => id != driver)
  prove every it in @pickups {
    can_reach(@cars, @breakdowns, it.rescuer, it.stranded) == (it.stranded != driver)
  }

  proof filter_same(
    @pickups,
    it => can_reach(@cars, @breakdowns, it.rescuer, it.stranded),
    it => it.stranded != driver,
  )
  @pickups = still_possible(@pickups, @cars, @breakdowns)
}
